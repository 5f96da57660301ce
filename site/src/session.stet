// What's being played now, and the clock that drives the court.
import ./challenges { ChallengeInKey }
import ./hearing { Hearing }
import ./notes { Pitch }
import ./own
import ./performance { Event }
import ./scale { Recital }
import ./script
import ./speaker { Speaker }
import ./stage { ChallengeScene, Replay }
import ./tunes { Tune }

// A coronation rings the new ruler's note, in the octave that starts here.
const bell_c = 72

// Whatever is holding a key down. Several may hold the same one.
pub type Finger = typing(code: Text) | pointer(id: Int) | button

// The fingers that are down, and their keys. One that has slid off the keyboard has none.
var fingers = Map<Finger, Pitch?>()

// The scale is kept apart from the script, since no court may hear it.
var recital: Recital? = none

pub live recited_pitch: Pitch? = @recital?.pitch()
pub live is_reciting = @recital is not none

pub live can_recite =
  stage.ruling_scale is not none and stage.sounding.is_empty() and not script.is_playing

// The scale that's playing is the one on the keys, and no key or script plays along with it.
tested claim if @recital is some(playing) { stage.ruling_scale == playing.scale and @can_recite }

// Every change to the recital comes through here, so that no note of it is left sounding.
fn change_recital(next: Recital?) {
  claim never uses Hearing.hear

  last = @recited_pitch
  @recital = next
  if @recited_pitch == last { return }
  if last is some(pitch) { Speaker.release(pitch) }
  if @recited_pitch is some(pitch) { Speaker.press(pitch) }
}

pub fn toggle_recital() {
  claim never uses Hearing.hear

  if @is_reciting {
    change_recital(none)
  } else if @can_recite {
    change_recital(stage.ruling_scale.map(shown => Recital(shown)))
  }
}

fn happen(event: Event, is_by_player: Bool = false) {
  match event {
    :press(pitch) => Speaker.press(pitch)
    :release(pitch) => Speaker.release(pitch)
    :tick => {}
  }

  last_ruler = stage.court.ruler()
  stage.hear(event, is_by_player)
  if @recital is some(playing) and stage.ruling_scale != playing.scale { change_recital(none) }
  if stage.court.ruler() != last_ruler and stage.court.ruler() is some(ruler) {
    Speaker.ring(bell_c + ruler)
  }
}

// A finger that was on another key lets go of that first.
pub fn put_down(finger: Finger, pitch: Pitch) {
  if @fingers.get(finger) is some(held) and held == pitch { return }
  give_way()
  lift(finger)
  @fingers[finger] = pitch
  if not stage.sounding.has(pitch) { happen(:press(pitch), is_by_player: true) }
}

// A finger that has been lifted, even by an interruption, plays nothing until it's put down again.
pub fn slide(finger: Finger, to: Pitch?) {
  if not @fingers.has(finger) { return }
  if to is some(pitch) {
    put_down(finger, pitch)
  } else {
    lift(finger)
    @fingers[finger] = none
  }
}

// The page stops playing as soon as the player starts, and no half-played opening is left behind.
fn give_way() {
  change_recital(none)
  match stage.scene {
    :free => if script.is_playing { stop_playback() }
    :past(_) | :replay(_) => play_freely()
    :challenge(shown) => if script.is_playing or shown.is_demonstration {
      try_again(copy shown.in_key)
    }
  }
}

pub fn lift(finger: Finger) {
  some(some(pitch)) = @fingers.swap_remove(finger) else return
  if not @fingers.any((_, other) => other == pitch) { happen(:release(pitch)) }
}

pub fn lift_all() {
  for finger in @fingers.keys() { lift(finger) }
}

// A past moment has to stay as it was, so its keys only fall silent.
pub fn stop_playback() {
  change_recital(none)
  for pitch in copy stage.sounding {
    if stage.is_looking_back { Speaker.release(pitch) } else { happen(:release(pitch)) }
  }

  script.clear()
  @fingers = Map()
}

pub fn play_freely() {
  stop_playback()
  stage.show(:free)
}

pub fn start_over() {
  play_freely()
  own.start_over()
}

pub fn bring_back(position: Int) {
  play_freely()
  own.bring_back(position)
}

pub fn look_at_note(note: Int) {
  stop_playback()
  stage.show(:past(own.takes.current.hearing.until_note(note)))
}

pub fn look_at_coronation(position: Int) {
  stop_playback()
  stage.show(:past(own.takes.current.hearing.until_coronation(position)))
}

pub fn listen_from_here() {
  moment = stage.earlier_moment else return
  stop_playback()
  for pitch in stage.court.memory.keys_down { Speaker.press(pitch) }

  start_playback(own.takes.current.hearing.events[moment..])
}

pub fn play_on_from_here() {
  moment = stage.earlier_moment else return
  play_freely()
  own.cut(moment)
}

pub fn start_replay(semitones: Int) {
  play_freely()

  // A challenger or a mode that's waiting is seen through first, so that the two end alike.
  own.settle()

  stage.show(:replay(Replay { semitones, hearing: Hearing() }))
  start_playback(performance.transposed(own.takes.current.hearing.events, semitones))
}

pub fn play_tune(tune: Tune) {
  start_over()
  start_playback(tune.events(), tune: tune)
}

pub fn begin(in_key: ChallengeInKey) {
  stop_playback()
  stage.show(:challenge(ChallengeScene { in_key, attempt: in_key.attempt() }))
  start_playback(in_key.opening())
}

// Nobody needs to hear the opening twice.
pub fn try_again(in_key: ChallengeInKey) {
  stop_playback()
  stage.show(:challenge(ChallengeScene { in_key, attempt: in_key.after_opening() }))
}

pub fn demonstrate(in_key: ChallengeInKey) {
  stop_playback()
  stage.show(:challenge(ChallengeScene {
    in_key,
    attempt: in_key.after_opening(),
    is_demonstration: true,
  }))

  start_playback(in_key.solution())
}

fn start_playback(events: [Event], tune: Tune? = none) {
  script.load(events, tune)
  play_due_events()
}

// Plays the script as far as its next tick.
fn play_due_events() {
  while script.take_next_if_due() is some(event) { happen(event) }
}

fn tick() {
  // Listening may reach the end partway through a frame.
  if stage.is_standing_still { return }

  // A script has its own ticks, and has been played as far as the next of them.
  happen(script.take_next() else :tick)
  play_due_events()
}

// A key that's let go elsewhere is never reported. A page can be left without losing the focus.
task lift_on_leaving {
  loop {
    await Window.wait_for(["blur", "pagehide", "visibilitychange"])
    lift_all()
  }
}

pub var is_tab_visible = true

task follow_tab {
  loop {
    await Window.wait_for(["visibilitychange"])
    @is_tab_visible = Window.is_visible()
  }
}

// A computer that stalls or sleeps gives no frames, so a long gap counts as a short one.
const longest_frame_ms = 250.0

fn keep_pace(on_tick: fn()) {
  var last_frame = await Window.next_frame(), owed_ms = 0.0
  loop {
    now = await Window.next_frame()
    owed_ms += min(now - last_frame, longest_frame_ms)
    last_frame = now
    while owed_ms >= F64(performance.tick_ms) {
      owed_ms -= F64(performance.tick_ms)
      on_tick()
    }
  }
}

// The clock stops once the court has settled, since ticks would change nothing.
task keep_time {
  run while @is_tab_visible
    and not stage.is_standing_still
    and (script.is_playing or not stage.court.is_settled())

  await keep_pace(() => tick())
}

// The scale has a clock of its own, so that the court's starts and stops just as in a silence.
task keep_recital_time {
  run while @is_tab_visible and @is_reciting

  await keep_pace(() => change_recital(@recital?.after_tick()))
}
