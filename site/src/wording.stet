// How the page puts things into words.
import ./modes { Mode }
import ./notes { Note }

// Such as "D Dorian", or just "D" while the mode isn't known.
pub fn title(note: Note, mode: Mode?) -> Text {
  known = mode else return notes.name(note)
  "{notes.name(note)} {known.label}"
}

expect title(2, :dorian) == "D Dorian" and title(3, none) == "E♭"
