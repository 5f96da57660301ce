// The performance that free play is adding to, and those that have been set aside.
import ./hearing { Hearing }
import ./hindsight
import ./performance { Event }

const most_aside = 10

// `first_own` is where among its events the player first struck a note, and didn't only listen.
pub type Take { pub readonly hearing: Hearing, pub readonly first_own: Int? }
  claim if @first_own is some(at) {
    0 <= at < @hearing.events.size and @hearing.events[at] is :press(_)
  }
  claim if @is_players() { @hearing.court.notes_played > 0 }

fn Take.new() -> Take { Take { hearing: Hearing(), first_own: none } }

fn Take.is_players(self) -> Bool { @first_own is not none }

fn Take.is_sounding(self) -> Bool { @hearing.court.memory.is_sounding() }

fn Take.hear(edit self, event: Event, is_by_player: Bool) {
  at = @hearing.events.size
  @hearing.hear(event)
  if is_by_player and event is :press(_) and not @is_players() { @first_own = at }
}

// `aside` has the newest first.
pub type Takes { pub readonly current: Take, pub readonly aside: List<Take> }
  claim @aside.size <= 10
  // What comes back has a note of the player's, and no key stuck down.
  claim every kept in @aside { kept.is_players() and not kept.is_sounding() }

pub fn Takes.new() -> Takes { Takes { current: Take(), aside: [] } }

pub fn Takes.hear(edit self, event: Event, is_by_player: Bool) {
  claim never panics
  claim terminates
  claim @current.hearing.events == old @current.hearing.events + [event]
  claim @current.first_own
    == if is_by_player and event is :press(_) {
      old @current.first_own else old @current.hearing.events.size
    } else {
      old @current.first_own
    }

  claim identical(@aside, old @aside)

  @current.hear(event, is_by_player)
}

pub fn Takes.settle(edit self) {
  require not @current.is_sounding()
  claim @current.first_own == old @current.first_own and identical(@aside, old @aside)

  @current.hearing.settle()
}

// A performance of the player's goes in front, whole, and the others keep their order. Nothing
// that's only been listened to pushes one out.
spec fn is_set_aside(last: Take, others: [Take], aside: [Take]) -> Bool {
  if last.is_players() {
    aside.size == min(others.size + 1, 10)
      and identical(aside[0], last)
      and every at in 1..aside.size { identical(aside[at], others[at - 1]) }
  } else {
    aside.size == others.size and every at, kept in aside { identical(kept, others[at]) }
  }
}

spec fn Takes.has(self, wanted: Take) -> Bool {
  identical(@current, wanted) or any kept in @aside { identical(kept, wanted) }
}

// Every performance of the player's is still there, unless it was the oldest of eleven set aside.
spec fn is_nothing_lost(before: Takes, after: Takes) -> Bool {
  (not before.current.is_players() or after.has(before.current))
    and every at, kept in before.aside {
      after.has(kept) or (at == 9 and before.current.is_players())
    }
}

fn Takes.change_to(edit self, take next: Take) {
  require not @current.is_sounding()

  last = replace(edit @current, next)
  if last.is_players() { @aside.insert(0, last) }
  @aside.truncate(most_aside)
}

pub fn Takes.start_over(edit self) {
  require not @current.is_sounding()
  claim @current.hearing.events.is_empty() and not @current.is_players()
  claim is_set_aside(old @current, old @aside, @aside)
  claim is_nothing_lost(old self, self)

  @change_to(Take())
}

pub fn Takes.bring_back(edit self, position: Int) {
  require not @current.is_sounding() and 0 <= position < @aside.size
  claim identical(@current, old @aside[position])
  claim is_set_aside(old @current, old @aside[..position] + old @aside[position + 1..], @aside)

  // Bringing one performance back never costs the player another, even with ten aside.
  claim is_nothing_lost(old self, self) and every kept in old @aside { @has(kept) }

  kept = @aside.remove(position)
  @change_to(kept)
}

// Keeps the first `count` events, and lets go of the keys that were down then.
pub fn Takes.cut(edit self, count: Int) {
  require not @current.is_sounding() and 0 < count <= @current.hearing.events.size
  spec whole = old @current.hearing
  spec letting_go = whole.until(count).court.memory.keys_down.map(pitch => Event.release(pitch))
  claim @current.hearing.events == whole.events[..count] + letting_go
  claim not @current.is_sounding() and is_set_aside(old @current, old @aside, @aside)
  claim is_nothing_lost(old self, self)

  // It's the player's only if one of her notes is still in it.
  claim @current.first_own
    == if old @current.first_own is some(at) and at < count { some(at) } else { none }

  var hearing = @current.hearing.until(count)
  hearing.let_go()
  proof hindsight.notes_are_counted(hearing.events, hearing.court)
  first_own = if @current.first_own is some(at) and at < count { some(at) } else { none }
  @change_to(Take { hearing, first_own })
}
