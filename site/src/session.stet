// The ways from one scene to another. Each first stops whatever the last was playing.
import ./challenges { ChallengeInKey }
import ./fingers
import ./hearing { Hearing }
import ./own
import ./performance { Event }
import ./performer
import ./recital
import ./script
import ./speaker { Speaker }
import ./stage { ChallengeScene, Replay }
import ./tunes { Tune }

// Afterwards no key is sounding, and a finger that's still down plays nothing until it's put down
// again.
pub fn stop_everything() {
  recital.stop()
  performer.release_every_key()
  script.clear()
  fingers.forget_all()
}

pub fn play_freely() {
  stop_everything()
  stage.show(:free)
}

pub fn start_over() {
  play_freely()
  own.start_over()
}

pub fn bring_back(position: Int) {
  play_freely()
  own.bring_back(position)
}

pub fn look_at_note(note: Int) {
  stop_everything()
  stage.show(:past(own.takes.current.hearing.until_note(note)))
}

pub fn look_at_coronation(position: Int) {
  stop_everything()
  stage.show(:past(own.takes.current.hearing.until_coronation(position)))
}

pub fn listen_from_here() {
  moment = stage.earlier_moment else return
  stop_everything()
  for pitch in stage.court.memory.keys_down { Speaker.press(pitch) }

  performer.start_script(own.takes.current.hearing.events[moment..])
}

pub fn play_on_from_here() {
  moment = stage.earlier_moment else return
  play_freely()
  own.cut(moment)
}

pub fn start_replay(semitones: Int) {
  play_freely()

  // A challenger or a mode that's waiting is seen through first, so that the two end alike.
  own.settle()

  stage.show(:replay(Replay { semitones, hearing: Hearing() }))
  performer.start_script(performance.transposed(own.takes.current.hearing.events, semitones))
}

pub fn play_tune(tune: Tune) {
  start_over()
  performer.start_script(tune.events(), tune: tune)
}

// Nobody needs to hear the opening twice, so a retry and a demonstration begin at its end.
pub type ChallengeStart = opening | retry | demonstration

pub fn start_challenge(in_key: ChallengeInKey, start: ChallengeStart = :opening) {
  (attempt, events) = match start {
    :opening => (in_key.attempt(), in_key.opening())
    :retry => (in_key.after_opening(), List<Event>())
    :demonstration => (in_key.after_opening(), in_key.solution())
  }

  is_demonstration = start == :demonstration
  stop_everything()
  stage.show(:challenge(ChallengeScene { in_key, attempt, is_demonstration }))
  performer.start_script(events)
}

// The page stops playing as soon as the player starts, and no half-played opening is left behind.
pub fn give_way_to_player() {
  recital.stop()
  match stage.scene {
    :free => if script.is_playing { stop_everything() }
    :past(_) | :replay(_) => play_freely()
    :challenge(shown) => if script.is_playing or shown.is_demonstration {
      start_challenge(copy shown.in_key, :retry)
    }
  }
}
