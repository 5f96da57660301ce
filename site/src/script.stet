// What the page has yet to play by itself: a tune, a replay, the rest of a past performance, or a
// challenge's opening or answer.
import ./performance { Event }
import ./tunes { Tune }

// The next event comes last, where it's quickest to take off.
data Script { upcoming: List<Event> = [], tune: Tune? = none }

var current = Script {}

pub live is_playing = not @current.upcoming.is_empty()

// The tune that's playing, if that's what the script is.
pub live tune: Tune? = @current.tune

pub fn load(events: [Event], tune: Tune?) {
  @current = Script { upcoming: events.reversed(), tune }
}

pub fn clear() { @current = Script {} }

pub fn take_next() -> Event? {
  event = try @current.upcoming.pop()
  if @current.upcoming.is_empty() { clear() }
  event
}

// A press or a release is due at once, but a tick has to wait for the clock.
pub fn take_next_if_due() -> Event? {
  if @current.upcoming.last() is some(:tick) { none } else { take_next() }
}
