// A performance so far, and the court that has heard it. Every court that the page shows is kept in
// one of these, so all that's proved of a history is true of it.
import ./court { Court, is_judgment }
import ./hindsight { notes_in }
import ./memory
import ./naming
import ./performance { Event }
import ./throne

// Judging half an hour afresh would take seconds, so a court is kept every so many events.
const milestone_gap = 200

// `before` is the court that the last event was put to.
pub type Hearing {
  pub readonly events: List<Event>,
  pub readonly court: Court,
  pub readonly before: Court,
  milestones: List<Court>,
}
  claim is_judgment(@events, @court)
  claim 0 <= @court.notes_played <= @events.size
  claim if @events.last() is some(last) {
    is_judgment(@events[..@events.size - 1], @before)
      and @before.after(last) returns _
      and @court == @before.after(last)
  } else {
    @before == @court
  }
  claim @milestones.size == (@events.size + milestone_gap - 1) / milestone_gap
  claim every i, court in @milestones { is_judgment(@events[..i * milestone_gap], court) }
  claim (@milestones.first() else @court).reigns.is_empty()

pub fn Hearing.new() -> Hearing {
  claim never panics
  claim terminates
  claim result.events.is_empty()

  opening = Court()
  proof court.judgment_begins(opening)
  Hearing { events: [], court: opening, before: opening, milestones: [] }
}

// Whatever has been played, and whatever comes next, the court hears it.
pub fn Hearing.hear(edit self, event: Event) {
  claim never panics
  claim terminates
  claim @events == old @events + [event]
  claim @court == (old @court).after(event) and @before == old @court

  next = @court.after(event)
  proof court.judgment_goes_on(@events, @court, event)
  if @events.size % milestone_gap == 0 { @milestones.push(@court) }
  @before = replace(edit @court, next)
  @events.push(event)
}

// A hearing has two courts, from before its last event and after it, and a milestone is only one.
// So the earliest that can be rebuilt from it is an event later, with the milestone as `before`.
fn Hearing.just_after_milestone(self, milestone: Int) -> Hearing {
  require 0 <= milestone < @milestones.size
  claim never panics
  claim terminates
  claim result.events == @events[..milestone * milestone_gap + 1]
  claim result.before == @milestones[milestone]

  (before, at) = (@milestones[milestone], milestone * milestone_gap)
  proof hindsight.notes_are_counted(@events[..at], before)
  next = before.after(@events[at])
  proof court.judgment_goes_on(@events[..at], before, @events[at])
  Hearing {
    events: @events[..at + 1],
    court: next,
    before,
    milestones: @milestones[..milestone + 1],
  }
}

// The hearing as it was after its first `count` events.
pub fn Hearing.until(self, count: Int) -> Hearing {
  require 0 < count <= @events.size
  claim never panics
  claim terminates
  claim result.events == @events[..count]

  var past = @just_after_milestone((count - 1) / milestone_gap)
  for at in past.events.size..count {
    invariant past.events == @events[..at]

    past.hear(@events[at])
  }

  past
}

// A note's moment is just before the next was struck, and the last note's is the end. They count
// from 1.
pub fn Hearing.until_note(self, note: Int) -> Hearing {
  require 1 <= note <= @court.notes_played
  spec count = result.events.size
  claim never panics
  claim count <= @events.size and result.events == @events[..count]
  claim result.court.notes_played == note
  claim count == @events.size or @events[count] is :press(_)

  var struck = 0
  for at, event in @events {
    invariant struck == notes_in(@events[..at]) and struck <= note

    if event is not :press(_) { continue }
    if struck == note {
      past = @until(at)
      proof hindsight.notes_are_counted(past.events, past.court)
      return past
    }

    struck += 1
  }

  proof hindsight.notes_are_counted(@events, @court)
  self
}

// The very moment at which the ruler at this position in the line was crowned.
pub fn Hearing.until_coronation(self, position: Int) -> Hearing {
  require 0 <= position < @court.reigns.size
  claim never panics
  claim result.events.size <= @events.size and result.events == @events[..result.events.size]
  claim result.before.reigns == @court.reigns[..position]
  claim result.court.reigns == @court.reigns[..position + 1]

  // The coronation comes somewhere after the last milestone that doesn't have this ruler yet.
  milestone = @milestones.find_last_where(court => court.reigns.size <= position)
    else panic("the first milestone has no ruler")
  var past = @just_after_milestone(milestone)
  while past.court.reigns.size <= position {
    invariant 0 < past.events.size <= @events.size and past.events == @events[..past.events.size]
    invariant past.before.reigns.size <= position

    proof hindsight.past_leads_here(@events, @court, past.events.size, past.court)
    past.hear(@events[past.events.size])
  }

  proof hindsight.past_leads_here(@events, @court, past.events.size, past.court)
  past
}

// Releases every key that's down.
pub fn Hearing.let_go(edit self) {
  claim @events == old @events + (old @court.memory.keys_down).map(pitch => Event.release(pitch))
  claim not @court.memory.is_sounding()

  keys = copy @court.memory.keys_down
  for at, pitch in keys {
    invariant every key in @court.memory.keys_down { keys[at..].has(key) }

    @hear(:release(pitch))
  }
}

// Lets time pass until the phrase has ended, and no challenger or mode is waiting.
pub fn Hearing.settle(edit self) {
  require not @court.memory.is_sounding()
  claim never panics
  claim terminates
  claim @court.is_settled() and @court.notes_played == old @court.notes_played
  claim @events == old @events + List.filled(@events.size - old @events.size, Event.tick)

  while not @court.is_settled() {
    decreases longest_wait(@court)

    spec before = @court
    @hear(:tick)
    proof silence_shortens_the_wait(before, @court)
  }
}

// The end of a phrase changes the points, so a new challenger or a new mode may set out then.
spec fn longest_wait(now: Court) -> Int {
  if now.memory.is_in_phrase() {
    return memory.rest_ticks - now.memory.quiet_ticks + 1 + throne.hold_ticks + naming.hold_ticks
  }

  for_throne = if now.throne.bid is some(bid) { throne.hold_ticks - bid.ticks } else { 0 }
  for_mode = if now.naming.bid is some(bid) { naming.hold_ticks - bid.ticks } else { 0 }
  for_throne + for_mode
}

proof fn silence_shortens_the_wait(now: Court, next: Court) {
  require not now.memory.is_sounding() and not now.is_settled()
  require now.after(:tick) returns _ and next == now.after(:tick)
  claim not next.memory.is_sounding() and 0 <= longest_wait(next) < longest_wait(now)

  // Once the phrase has ended, silence changes no case, so nothing new sets out.
  if not now.memory.is_in_phrase() {
    prove next.memory.recent == now.memory.recent
    prove next.memory.shares() == now.memory.shares()
    prove next.cases == now.cases
  }
}
