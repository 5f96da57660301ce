// The keyboard, played with a mouse, with fingers or from the computer's keys.
import ./fingers { Finger }
import ./keys { Key }
import ./notes { Pitch }
import ./recital
import ./session
import ./stage

live lit: List<Pitch> = match recital.pitch {
  some(pitch) => [keys.nearest(pitch)]
  none => stage.sounding.map(keys.nearest)
}

fn put_down(finger: Finger, pitch: Pitch) {
  if fingers.is_on(finger, pitch) { return }
  session.give_way_to_player()
  fingers.put_down(finger, pitch)
}

// A finger that has been lifted, even by an interruption, plays nothing until it's put down again.
fn slide(finger: Finger, to: Pitch?) {
  if not fingers.is_down(finger) { return }
  if to is some(pitch) { put_down(finger, pitch) } else { fingers.slide_off(finger) }
}

pub fn key_down(event: KeyEvent) {
  // A Mac doesn't report keys that are let go while Command is down.
  if event.meta { fingers.lift_all() }
  if event.ctrl or event.alt or event.meta or event.in_text_field { return }
  pitch = keys.with_code(event.code) else return
  event.prevent_default()
  if not event.repeat { put_down(:typing(event.code), pitch) }
}

pub fn key_up(event: KeyEvent) { fingers.lift(:typing(event.code)) }

// Enter or a screen reader's click has no length of its own, so it plays a note of a middling one.
action strike(pitch: Pitch) {
  restart if running

  fingers.lift(:button)
  put_down(:button, pitch)
  await sleep(500ms)
  fingers.lift(:button)
}

fn key_under(event: PointerEvent) -> Pitch? {
  keys.at(event.x * 100.0 / event.width, event.y * 100.0 / event.height)
}

pub view Keyboard() {
  <div
    class="keyboard"
    role="group"
    aria-label="Keyboard"
    on.pointerdown={
      if event.button != 0 { return }
      if key_under(event) is some(pitch) { put_down(:pointer(event.id), pitch) }
    }
    on.pointermove={slide(:pointer(event.id), key_under(event))}
    on.pointerup={fingers.lift(:pointer(event.id))}
    on.pointercancel={fingers.lift(:pointer(event.id))}
    on.contextmenu={event.prevent_default()}
  >
    for key in keys.all { <PianoKey piano_key={key}/> }
  </div>
}

view PianoKey(piano_key: Key) {
  live note = notes.note_of(piano_key.pitch)
  live step = stage.ruling_scale?.step(piano_key.pitch)

  <button
    class="key plain note-{@note}"
    class.black={piano_key.is_black}
    class.down={@lit.has(piano_key.pitch)}
    class.home={stage.court.ruler() == @note}
    style.left="{piano_key.left}%"
    style.width="{piano_key.width}%"
    style.height="{if piano_key.is_black { keys.black_height } else { 100.0 }}%"
    aria-label="{notes.name(@note)}{piano_key.pitch / 12 - 1}"
    aria-description={@step.map(step => "step {step}")}
    on.click={if event.click_count == 0 { strike(piano_key.pitch) }}
  >
    <b>{notes.name(@note)}</b>
    <span class="marks">
      <small>{piano_key.letter}</small>
      if @step is some(step) { <span class="step">"{step}"</span> }
    </span>
  </button>
}
