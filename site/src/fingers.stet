// What the player is holding down. A key sounds from when the first finger lands on it until the
// last is lifted.
import ./notes { Pitch }
import ./performer
import ./stage

// Whatever can hold a key down.
pub type Finger = typing(code: Text) | pointer(id: Int) | button

// The fingers that are down, and their keys. One that has slid off the keyboard has none.
var down = Map<Finger, Pitch?>()

pub fn is_down(finger: Finger) -> Bool { @down.has(finger) }

pub fn is_on(finger: Finger, pitch: Pitch) -> Bool {
  @down.get(finger) is some(key) and key == pitch
}

// A finger that was on another key lets go of that first.
pub fn put_down(finger: Finger, pitch: Pitch) {
  lift(finger)
  @down[finger] = pitch
  if not stage.sounding.has(pitch) { performer.play(:press(pitch), is_by_player: true) }
}

pub fn slide_off(finger: Finger) {
  lift(finger)
  @down[finger] = none
}

pub fn lift(finger: Finger) {
  some(some(pitch)) = @down.swap_remove(finger) else return
  if not @down.any((_, other) => other == pitch) { performer.play(:release(pitch)) }
}

pub fn lift_all() {
  for finger in @down.keys() { lift(finger) }
}

// This is for when their keys have already been released.
pub fn forget_all() { @down = Map() }

// A key that's let go elsewhere is never reported. A page can be left without losing the focus.
task lift_on_leaving {
  loop {
    await Window.wait_for(["blur", "pagehide", "visibilitychange"])
    lift_all()
  }
}
