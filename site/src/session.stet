// What's being played now.
import ./challenges { ChallengeInKey }
import ./hearing { Hearing }
import ./notes { Pitch }
import ./own
import ./performance
import ./performer
import ./recital
import ./script
import ./speaker { Speaker }
import ./stage { ChallengeScene, Replay }
import ./tunes { Tune }

// Whatever is holding a key down. Several may hold the same one.
pub type Finger = typing(code: Text) | pointer(id: Int) | button

// The fingers that are down, and their keys. One that has slid off the keyboard has none.
var fingers = Map<Finger, Pitch?>()

// A finger that was on another key lets go of that first.
pub fn put_down(finger: Finger, pitch: Pitch) {
  if @fingers.get(finger) is some(held) and held == pitch { return }
  give_way()
  lift(finger)
  @fingers[finger] = pitch
  if not stage.sounding.has(pitch) { performer.play(:press(pitch), is_by_player: true) }
}

// A finger that has been lifted, even by an interruption, plays nothing until it's put down again.
pub fn slide(finger: Finger, to: Pitch?) {
  if not @fingers.has(finger) { return }
  if to is some(pitch) {
    put_down(finger, pitch)
  } else {
    lift(finger)
    @fingers[finger] = none
  }
}

// The page stops playing as soon as the player starts, and no half-played opening is left behind.
fn give_way() {
  recital.stop()
  match stage.scene {
    :free => if script.is_playing { stop_playback() }
    :past(_) | :replay(_) => play_freely()
    :challenge(shown) => if script.is_playing or shown.is_demonstration {
      try_again(copy shown.in_key)
    }
  }
}

pub fn lift(finger: Finger) {
  some(some(pitch)) = @fingers.swap_remove(finger) else return
  if not @fingers.any((_, other) => other == pitch) { performer.play(:release(pitch)) }
}

pub fn lift_all() {
  for finger in @fingers.keys() { lift(finger) }
}

pub fn stop_playback() {
  recital.stop()
  performer.release_every_key()
  script.clear()
  @fingers = Map()
}

pub fn play_freely() {
  stop_playback()
  stage.show(:free)
}

pub fn start_over() {
  play_freely()
  own.start_over()
}

pub fn bring_back(position: Int) {
  play_freely()
  own.bring_back(position)
}

pub fn look_at_note(note: Int) {
  stop_playback()
  stage.show(:past(own.takes.current.hearing.until_note(note)))
}

pub fn look_at_coronation(position: Int) {
  stop_playback()
  stage.show(:past(own.takes.current.hearing.until_coronation(position)))
}

pub fn listen_from_here() {
  moment = stage.earlier_moment else return
  stop_playback()
  for pitch in stage.court.memory.keys_down { Speaker.press(pitch) }

  performer.start_script(own.takes.current.hearing.events[moment..])
}

pub fn play_on_from_here() {
  moment = stage.earlier_moment else return
  play_freely()
  own.cut(moment)
}

pub fn start_replay(semitones: Int) {
  play_freely()

  // A challenger or a mode that's waiting is seen through first, so that the two end alike.
  own.settle()

  stage.show(:replay(Replay { semitones, hearing: Hearing() }))
  performer.start_script(performance.transposed(own.takes.current.hearing.events, semitones))
}

pub fn play_tune(tune: Tune) {
  start_over()
  performer.start_script(tune.events(), tune: tune)
}

pub fn begin(in_key: ChallengeInKey) {
  stop_playback()
  stage.show(:challenge(ChallengeScene { in_key, attempt: in_key.attempt() }))
  performer.start_script(in_key.opening())
}

// Nobody needs to hear the opening twice.
pub fn try_again(in_key: ChallengeInKey) {
  stop_playback()
  stage.show(:challenge(ChallengeScene { in_key, attempt: in_key.after_opening() }))
}

pub fn demonstrate(in_key: ChallengeInKey) {
  stop_playback()
  stage.show(:challenge(ChallengeScene {
    in_key,
    attempt: in_key.after_opening(),
    is_demonstration: true,
  }))

  performer.start_script(in_key.solution())
}

// A key that's let go elsewhere is never reported. A page can be left without losing the focus.
task lift_on_leaving {
  loop {
    await Window.wait_for(["blur", "pagehide", "visibilitychange"])
    lift_all()
  }
}
