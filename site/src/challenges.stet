// The challenges. Each is written with C on the throne, and can be moved to any key.
import ./attempt { Attempt, Goal }
import ./notation
import ./notes { moved, name }
import ./performance { Event }

pub table Challenge | title: Str         | allowed: Size | solution: Str {
  coup              | "A Small Coup"     | 4             | "A4:3 E4:2 A4:5"
  favorite          | "The Favorite"     | 5             | "G4:3 D4:3 F♯4:3 G4:5"
  blow              | "A Single Blow"    | 1             | "A4:6"
  mood              | "A Change of Mood" | 6             | "D4:3 F4:2 A4:2 B4:2 D4:5"
  ghost             | "The Ghost"        | 2             | "B♭4:4 A4:4"
  heir              | "The Absent Heir"  | 6             | "E4:3 B4:3 D5:3 A♭4:3"
  exile             | "The Exile"        | 10            | "C♯4:4 B♭4:4 F4:4 B4:4 C♯4:4 B♭4:4 F4:4 B4:4"
}

// It has only C, E and G, which leaves the other nine notes unplayed.
const opening = "C4:2 E4 G4 E4 C4:4 |"

// One of the seven, moved up from C by so many semitones. Each try at it is an Attempt.
pub data ChallengeInKey { challenge: Challenge, semitones: Int = 0 }

pub fn ChallengeInKey.goal(self) -> Goal {
  match @challenge {
    :coup | :blow => :depose(moved(0, @semitones))
    :favorite => :crown(moved(7, @semitones))
    :mood => :crown_in_mode(moved(2, @semitones), :dorian)
    :ghost => :crown_any_unplayed
    :heir => :crown_unplayed(moved(9, @semitones))
    :exile => :crown_unplayed(moved(6, @semitones))
  }
}

pub fn ChallengeInKey.opening(self) -> List<Event> {
  performance.transposed(notation.perform(opening), @semitones)
}

pub fn ChallengeInKey.solution(self) -> List<Event> {
  performance.transposed(notation.perform(@challenge.solution), @semitones)
}

// An attempt that's about to hear the opening.
pub fn ChallengeInKey.attempt(self) -> Attempt {
  Attempt(@goal(), @challenge.allowed, @opening().count(event => event is :press(_)))
}

// An attempt that has heard it.
pub fn ChallengeInKey.after_opening(self) -> Attempt {
  var attempt = @attempt()
  for event in @opening() { attempt.hear(event) }

  attempt
}

// The same challenge a fifth higher or a fourth lower, which comes to every key in turn.
pub fn ChallengeInKey.in_next_key(self) -> ChallengeInKey {
  ChallengeInKey { ..self, semitones: if @semitones < 0 { @semitones + 7 } else { @semitones - 5 } }
}

pub fn ChallengeInKey.task(self) -> Text {
  budget = if @challenge.allowed == 1 {
    "with one note"
  } else {
    "in {@challenge.allowed} notes or fewer"
  }

  match @goal() {
    :depose(note) => "Depose {name(note)} {budget}."
    :crown(note) => "Crown {name(note)} {budget}."
    :crown_in_mode(note, mode) => "Make {name(note)} {mode.label} rule {budget}."
    :crown_unplayed(note) => "Crown {name(note)} without playing it, {budget}."
    :crown_any_unplayed => "Crown a note that nobody has played, {budget}."
  }
}

fn ChallengeInKey.named(self, note_in_c: notes.Note) -> Str { name(moved(note_in_c, @semitones)) }

pub fn ChallengeInKey.hint(self) -> Text {
  match @challenge {
    :coup => "Pick a pretender. Start on it, end on it, and hold it."
    :favorite => "{@named(7)} supports {@named(0)} too well. Find the one note of its scale that {@named(0)} doesn't have."
    :blow => "A note alone in its phrase weighs the most. Choose one that the ruler's chord would also support."
    :mood => "Dorian needs its minor third, {@named(5)}, and its raised sixth, {@named(11)}."
    :ghost =>
      "The opening has already played the fifth of {@named(5)}. Give it a fourth and a third."
    :heir => "Play the seventh chord on {@named(4)}, and end on the note just below {@named(9)}."
    :exile => "Go twice through its fifth, third, leading note and fourth, for about a second each."
  }
}
