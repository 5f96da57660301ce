import ./notes

// The notes that don't count against `home`, going up from it.
fn scale(home: notes.Note, mode: Mode) -> Text {
  var members = List<Text>()
  for step in 0..12 {
    if mode.vote(step) >= 0 { members.push(notes.name(notes.moved(home, step))) }
  }

  members.join(" ")
}

test "each mode is the white keys, starting from its own note" {
  expect scale(0, :major) == "C D E F G A B"
  expect scale(2, :dorian) == "D E F G A B C"
  expect scale(4, :phrygian) == "E F G A B C D"
  expect scale(5, :lydian) == "F G A B C D E"
  expect scale(7, :mixolydian) == "G A B C D E F"
}

test "minor also allows its leading note" { expect scale(9, :minor) == "A B C D E F G A♭" }

test "home counts most, then the fifth, then the mode's third" (mode: Mode) {
  expect mode.vote(0) > mode.vote(7) > mode.vote(mode.third()) > 0
}
