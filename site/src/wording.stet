// How the page puts things into words.
import ./court { Court }
import ./evidence { Case }
import ./modes { Mode }
import ./notes { Note }
import ./performance
import ./tableau { Part, Tableau }

// Such as "D Dorian", or just "D" while the mode isn't known.
pub fn title(note: Note, mode: Mode?) -> Text {
  known = mode else return notes.name(note)
  "{notes.name(note)} {known.label}"
}

// Such as "13 notes, G major", for the performance that this court has heard.
pub fn performance_name(court: Court) -> Text {
  ruler = court.ruler().map(note => title(note, court.named_mode())) else "no ruler"
  "{court.notes_played.with_noun("note", "notes")}, {ruler}"
}

// What's worth saying about a ruler.
pub fn character(case: Case, mode: Mode?) -> Text {
  if case.shares[0] == 0 and case.points > 0 { return "held up by its supporters alone" }
  if mode is some(known) { return known.mood }
  "major or minor? Play its third to say"
}

pub fn signed(points: Int) -> Text {
  if points > 0 { "+{points}" } else { number(points) }
}

// With a true minus sign.
pub fn number(points: Int) -> Text { "{points}".replace("-", "−") }

// Rounded down to a tenth, so that a clock never shows its full time early.
pub fn seconds(ticks: Int) -> Text {
  tenths = ticks * 10 / performance.ticks_per_second
  "{tenths / 10}.{tenths % 10}"
}

pub fn shift(semitones: Int) -> Text {
  if semitones == 0 { return "in the same key" }
  "{semitones.abs().with_noun("semitone", "semitones")} {if semitones > 0 { "higher" } else { "lower" }}"
}

// The throne room, for someone who can't see it.
pub fn describe(scene: Tableau) -> Text {
  var sentences = List<Text>()
  for (part, label) in [
    (Part.ruler, "On the throne"),
    (Part.supporter, "Holding it up"),
    (Part.dissenter, "Against"),
    (Part.challenger, "Challenging"),
  ] {
    names =
      scene.figures.filter(figure => figure.part == part).map(figure => notes.name(figure.note))
    if not names.is_empty() { sentences.push("{label}: {names.join(", ")}.") }
  }

  if sentences.is_empty() {
    "Twelve notes wait around an empty throne."
  } else {
    sentences.join(" ")
  }
}

expect seconds(0) == "0.0" and seconds(59) == "1.4" and seconds(60) == "1.5"
expect shift(1) == "1 semitone higher" and shift(-5) == "5 semitones lower"
expect signed(5) == "+5" and signed(0) == "0" and signed(-12) == "−12"
expect title(2, :dorian) == "D Dorian" and title(3, none) == "E♭"
