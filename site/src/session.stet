// What's being played now, and the clock that drives the court.
import ./court { Court }
import ./notes { Pitch }
import ./performance { Event }
import ./speaker { Speaker }

// A coronation rings the new ruler's note, in the octave that starts here.
const bell_c = 72

// Whatever is holding a key down. Several may hold the same one.
pub type Finger = typing(code: Text) | pointer(id: Int) | button

pub var court = Court()
pub var sounding: List<Pitch> = []
var fingers = Map<Finger, Pitch>()

fn happen(event: Event) {
  match event {
    :press(pitch) => {
      @sounding.push(pitch)
      Speaker.press(pitch)
    }
    :release(pitch) => {
      @sounding.retain(other => other != pitch)
      Speaker.release(pitch)
    }
    :tick => {}
  }

  last_ruler = @court.ruler()
  @court = @court.after(event)
  if @court.ruler() != last_ruler and @court.ruler() is some(ruler) { Speaker.ring(bell_c + ruler) }
}

// A finger that was on another key lets go of that first.
pub fn put_down(finger: Finger, pitch: Pitch) {
  if @fingers.get(finger) == pitch { return }
  lift(finger)
  @fingers[finger] = pitch
  if not @sounding.has(pitch) { happen(:press(pitch)) }
}

pub fn lift(finger: Finger) {
  pitch = @fingers.swap_remove(finger) else return
  if not @fingers.any((_, other) => other == pitch) { happen(:release(pitch)) }
}

pub fn lift_all() {
  for finger in @fingers.keys() { lift(finger) }
}

fn silence() {
  @fingers = Map()
  for pitch in copy @sounding { happen(:release(pitch)) }
}

pub fn start_over() {
  silence()
  @court = Court()
}

// A key that's let go in another window is never reported.
task lift_on_leaving {
  loop {
    await Window.wait_for(["blur"])
    lift_all()
  }
}

// A hidden tab gets no frames, so a long gap counts as a short one.
const longest_frame_ms = 250.0

// The clock stops once the court has settled, since ticks would change nothing.
task keep_time {
  run while not @court.is_settled()

  var last_frame = await Window.next_frame(), owed_ms = 0.0
  loop {
    now = await Window.next_frame()
    owed_ms += min(now - last_frame, longest_frame_ms)
    last_frame = now
    while owed_ms >= F64(performance.tick_ms) {
      owed_ms -= F64(performance.tick_ms)
      happen(:tick)
    }
  }
}
