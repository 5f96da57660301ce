// Plays events to the speaker and to the court on show, whether they're the player's or a script's.
import ./notes { Note }
import ./performance { Event }
import ./recital
import ./script
import ./speaker { Speaker }
import ./stage
import ./tunes { Tune }

// A coronation rings the new ruler's note, in the octave that starts here.
const bell_c = 72

pub fn play(event: Event, is_by_player: Bool = false) {
  last_ruler = stage.court.ruler()
  sound(event)
  stage.hear(event, is_by_player)

  // These can't be tasks that watch the court. A frame may bring several ticks before a task looks,
  // and the ruler on show also changes with the scene, which rings no bell.
  recital.stop_if_keys_are_renumbered()
  ring_for_a_new_ruler(last_ruler)
}

fn sound(event: Event) {
  match event {
    :press(pitch) => Speaker.press(pitch)
    :release(pitch) => Speaker.release(pitch)
    :tick => {}
  }
}

fn ring_for_a_new_ruler(last_ruler: Note?) {
  if stage.court.ruler() is some(ruler) and last_ruler != ruler { Speaker.ring(bell_c + ruler) }
}

// A past moment has to stay as it was, so its keys only fall silent.
pub fn release_every_key() {
  for pitch in copy stage.sounding {
    if stage.is_looking_back { sound(:release(pitch)) } else { play(:release(pitch)) }
  }
}

pub fn start_script(events: [Event], tune: Tune? = none) {
  script.load(events, tune)
  play_due_events()
}

// Plays the script as far as its next tick.
fn play_due_events() {
  while script.take_next_if_due() is some(event) { play(event) }
}

pub fn tick() {
  // Listening may reach the end partway through a frame.
  if stage.is_standing_still { return }

  // A script has its own ticks, and has been played as far as the next of them.
  play(script.take_next() else :tick)
  play_due_events()
}
