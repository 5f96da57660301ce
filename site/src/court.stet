// The whole judgment: what's remembered, the case for each note, and who has ruled.
import ./evidence { Case, Points }
import ./memory { Memory }
import ./modes { Mode }
import ./naming { Naming }
import ./notes { Note }
import ./performance { Event }
import ./throne { Throne }

// How things stood at a coronation. `lead` is over the last ruler, or else over the runner-up.
pub data Reign { note: Note, mode: Mode?, lead: Int, notes_played: Int }

pub type Court {
  pub readonly memory: Memory,
  pub readonly cases: List<Case>,
  pub readonly throne: Throne,
  pub readonly naming: Naming,
  pub readonly reigns: List<Reign>,
  pub readonly notes_played: Int,
}
  claim @cases.size == 12 and @cases == evidence.cases(@memory.shares())
  claim if @throne.bid is some(bid) {
    throne.is_leading(@cases.map(case => case.points), @throne.ruler, bid.note)
  }
  // A ruler is unchallenged only while no note is leading.
  claim if @throne.ruler is not none and @throne.bid is none {
    throne.leader(@cases.map(case => case.points), @throne.ruler) is none
  }
  claim if @throne.ruler is some(ruler) {
    @naming.follows(@cases[ruler])
  } else {
    @naming == Naming(none)
  }
  // Nobody in the line of rulers was crowned with less than the margin.
  claim every reign in @reigns { reign.lead >= throne.margin }
  // The last in the line of rulers is the one on the throne.
  claim if @reigns.is_empty() {
    @throne.ruler is none
  } else {
    @throne.ruler == @reigns[@reigns.size - 1].note
  }

pub fn Court.new() -> Court {
  claim never panics
  claim terminates

  memory = Memory()
  Court {
    memory,
    cases: evidence.cases(memory.shares()),
    throne: Throne(),
    naming: Naming(none),
    reigns: [],
    notes_played: 0,
  }
}

pub fn Court.ruler(self) -> Note? { @throne.ruler }

// The mode in the headline, which the drone, the scale and the challenges also go by. The ruler's
// points come from its best mode, which may be another.
pub fn Court.named_mode(self) -> Mode? { @naming.mode }

pub fn Court.points(self) -> List<Points> { @cases.map(case => case.points) }

// What each percent of the voter's share counts for, in the candidate's best mode.
pub fn Court.vote(self, candidate: Note, voter: Note) -> Int {
  @cases[candidate].best_mode.vote(notes.interval(candidate, voter))
}

// The points that the voter gives to the candidate.
pub fn Court.points_from(self, candidate: Note, voter: Note) -> Int {
  claim result == @memory.shares()[voter] * @vote(candidate, voter)
  claim @memory.shares()[voter] > 0 or result == 0

  @cases[candidate].points_from(notes.interval(candidate, voter))
}

// The twelve notes' votes for a candidate add up to the points by which the throne is decided.
pub proof fn votes_add_up(court: Court, candidate: Note, given: [Int]) {
  require given.size == 12 and every voter: Note {
    given[voter] == court.memory.shares()[voter] * court.vote(candidate, voter)
  }

  claim given.sum() == court.points()[candidate]

  // A case is summed from its own note up, and not from C.
  spec case = court.cases[candidate]
  spec steps = range_list(0, 12).map(step => case.shares[step] * case.best_mode.vote(step))
  prove given == steps[12 - candidate..] + steps[..12 - candidate]

  // So they're the same two runs of votes, in the other order.
  prove steps == steps[..12 - candidate] + steps[12 - candidate..]
}

pub fn Court.after(self, event: Event) -> Court {
  claim never panics except [count_is_full]
  claim terminates
  claim result.memory == @memory.after(event)
  claim result.throne == @throne.after(result.points(), event is :tick)
  claim result.notes_played == @notes_played + (if event is :press(_) { 1 } else { 0 })

  claim if @ruler() is some(ruler) and result.ruler() == ruler {
    result.naming == @naming.after(result.cases[ruler], event is :tick)
  }

  // The line of rulers gains an entry at each coronation, and changes at no other time.
  claim if result.ruler() != @ruler() and result.ruler() is some(heir) {
    lead = result.points()[heir] - result.points()[opponent(result.points(), @ruler(), heir)]
    mode = result.cases[heir].best_mode_if_heard()
    result.reigns == @reigns + [Reign { note: heir, mode, lead, notes_played: result.notes_played }]
      and result.named_mode() == mode
  } else {
    result.reigns == @reigns
  }

  memory = @memory.after(event)
  cases = evidence.cases(memory.shares())
  points = cases.map(case => case.points)
  throne = @throne.after(points, event is :tick)
  notes_played =
    @notes_played.checked_add(if event is :press(_) { 1 } else { 0 }) else count_is_full()

  var reigns = copy @reigns
  naming = match throne.ruler {
    none => Naming(none)
    some(ruler) if @ruler() == ruler => @naming.after(cases[ruler], event is :tick)
    some(heir) => {
      mode = cases[heir].best_mode_if_heard()
      lead = points[heir] - points[opponent(points, @ruler(), heir)]
      reigns.push(Reign { note: heir, mode, lead, notes_played })
      Naming(mode)
    }
  }

  Court { memory, cases, throne, naming, reigns, notes_played }
}

// No list of events is long enough to get here, so a Hearing and `judge` never do.
fn count_is_full() -> never { panic("too many notes have been played to count") }

// Whether nothing more will happen until another note is played.
pub fn Court.is_settled(self) -> Bool {
  not @memory.is_sounding()
    and not @memory.is_in_phrase()
    and @throne.bid is none
    and @naming.bid is none
}

// The note that `note` has to lead by the margin.
pub fn opponent(points: [Points], ruler: Note?, note: Note) -> Note {
  require points.size == 12

  ruler else best_except(points, note)
}

// The note with the most points, apart from any that's left out.
pub fn best_except(points: [Points], left_out: Note?) -> Note {
  require points.size == 12
  claim left_out != result
    and every other: Note { left_out == other or points[other] <= points[result] }

  var best: Note = if left_out == 0 { 1 } else { 0 }
  for note in 0..12 {
    if left_out != note and points[note] > points[best] { best = note }
  }

  best
}

// Whether `courts` has the court before a performance, and then after each of its events.
pub spec fn is_history(events: [Event], courts: [Court]) -> Bool {
  courts.size == events.size + 1
    and Court() returns _
    and identical(Court(), courts[0])
    and every i in 0..events.size {
      courts[i].after(events[i]) returns _ and identical(courts[i].after(events[i]), courts[i + 1])
    }
}

pub spec data History { courts: [Court] }

pub spec fn History.ends_in(self, events: [Event], court: Court) -> Bool {
  is_history(events, @courts) and identical(@courts[events.size], court)
}

// Whether `court` is the last in a history of this performance.
pub spec fn is_judgment(events: [Event], court: Court) -> Bool {
  any history: History { history.ends_in(events, court) }
}

pub proof fn judgment_begins(court: Court) {
  require Court() returns _ and identical(Court(), court)
  claim is_judgment([], court)

  prove History { courts: [court] }.ends_in([], court)
}

pub proof fn judgment_goes_on(events: [Event], court: Court, event: Event) {
  require is_judgment(events, court) and court.after(event) returns _
  claim is_judgment(events + [event], court.after(event))

  prove every history: History {
    if history.ends_in(events, court) { is_judgment(events + [event], court.after(event)) }
  } by {
    prove History { courts: history.courts + [court.after(event)] }.ends_in(
      events + [event],
      court.after(event),
    )
  }
}

// The court at the end of a performance.
pub fn judge(events: [Event]) -> Court {
  claim never panics
  claim terminates
  claim is_judgment(events, result)

  var court = Court()
  proof judgment_begins(court)
  for at, event in events {
    invariant is_judgment(events[..at], court) and court.notes_played <= at

    next = court.after(event)
    proof judgment_goes_on(events[..at], court, event)
    court = next
  }

  court
}
