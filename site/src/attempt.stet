// One try at a challenge. The page plays an opening, and then the player has a few notes to meet
// the goal.
import ./court { Court }
import ./hearing { Hearing }
import ./modes { Mode }
import ./notes { Note }
import ./performance { Event }

pub type Goal =
  | depose(Note)
  | crown(Note)
  | crown_in_mode(Note, Mode)
  | crown_unplayed(Note)
  | crown_any_unplayed

pub type Verdict = open | won | fell_short | too_many_notes | played_the_heir

// `played` has every note that was struck before the verdict, starting with the opening's.
pub type Attempt {
  pub readonly goal: Goal,
  pub readonly allowed: Size,
  pub readonly hearing: Hearing = Hearing(),
  pub readonly verdict: Verdict = :open,
  opening_size: Size,
  played: List<Note> = [],
}
  // Nobody wins without playing, or with more notes than were allowed.
  claim if @verdict == :won { 1 <= @played.size - @opening_size <= @allowed }
  // Until the verdict, the notes that count are just those that the court has heard struck.
  claim if @verdict == :open { @played == struck(@hearing.events) }

spec fn struck(events: [Event]) -> [Note] {
  events.flat_map(event => if event is :press(pitch) { [notes.note_of(pitch)] } else { [] })
}

pub fn Attempt.new(goal: Goal, allowed: Size, opening_size: Size) -> Attempt {
  Attempt { goal, allowed, opening_size }
}

pub fn Attempt.court(self) -> read Court { @hearing.court }

pub fn Attempt.used(self) -> Int { max(@played.size - @opening_size, 0) }

pub fn Attempt.own_notes(self) -> List<Note> { @played[@played.size - @used()..] }

pub fn Attempt.hear(edit self, event: Event) {
  spec was_open = old @verdict == :open
  claim never panics
  claim terminates
  claim @goal == old @goal and @allowed == old @allowed and @opening_size == old @opening_size
  claim @hearing.events == old @hearing.events + [event]
  claim was_open or @verdict == old @verdict
  claim if was_open and event is :press(pitch) {
    @played == old @played + [notes.note_of(pitch)]
  } else {
    @played == old @played
  }

  // A win needs the right note on the throne, and one that's meant to be unplayed never sounded.
  claim if was_open and @verdict == :won {
    @court().ruler() is some(ruler) and match @goal {
      :depose(note) => ruler != note
      :crown(note) => ruler == note
      :crown_in_mode(note, mode) => ruler == note and @court().named_mode() == mode
      :crown_unplayed(note) => ruler == note and not @played.has(note)
      :crown_any_unplayed => not @played.has(ruler)
    }
  }

  @hearing.hear(event)
  if @verdict != :open { return }
  if event is :press(pitch) { @played.push(notes.note_of(pitch)) }
  @verdict = @weigh_up()
}

fn Attempt.weigh_up(self) -> Verdict {
  if @used() == 0 { return :open }
  if @used() > @allowed { return :too_many_notes }
  if @goal is :crown_unplayed(heir) and @played.has(heir) { return :played_the_heir }
  if @goal.is_met(@court(), @played) { return :won }

  // The last note still has to end its phrase, and a challenger or a mode may be on its way.
  if @used() == @allowed and @court().is_settled() { :fell_short } else { :open }
}

fn Goal.is_met(self, court: Court, played: [Note]) -> Bool {
  ruler = court.ruler() else return false
  match self {
    :depose(note) => ruler != note
    :crown(note) | :crown_unplayed(note) => ruler == note
    :crown_in_mode(note, mode) => ruler == note and court.named_mode() == mode
    :crown_any_unplayed => not played.has(ruler)
  }
}
