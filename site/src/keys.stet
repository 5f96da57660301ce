// The layout of the small keyboard, which runs from middle C to the second E above it.
import ./notes { Pitch }

// `left` and `width` are in percents of the keyboard's width. `code` is the computer's key, by its
// position, and `letter` is what's printed there on a QWERTY keyboard.
pub data Key { key pitch: Pitch, is_black: Bool, left: F64, width: F64, code: Text, letter: Text }

pub const lowest = 60
const letters = "A W S E D F T G Y H U J K O L P ;"
const white_width = 10.0
const black_width = 6.4

// How far down the keyboard a black key reaches, in percents.
pub const black_height = 60.0

pub const all: List<Key> = lay_out()

fn lay_out() -> List<Key> {
  var keys = List<Key>(), edge = 0.0
  for letter in letters.words() {
    pitch = lowest + keys.size
    is_black = notes.note_of(pitch) is 1 | 3 | 6 | 8 | 10
    code: Text = if letter == ";" { "Semicolon" } else { "Key{letter}" }
    (left, width) = if is_black {
      (edge - black_width / 2.0, black_width)
    } else {
      (edge, white_width)
    }

    keys.push(Key { pitch, is_black, left, width, code, letter })
    if not is_black { edge += white_width }
  }

  keys
}

pub fn with_code(code: Str) -> Pitch? { all.first_where(key => key.code == code)?.pitch }

// The key at a point, which is given in percents of the keyboard's width and height.
pub fn at(x: F64, y: F64) -> Pitch? {
  if not (0.0 <= y <= 100.0) { return none }
  under = all.filter(key => key.left <= x < key.left + key.width)
  black = under.first_where(key => key.is_black and y < black_height)
  (black else try under.first_where(key => not key.is_black)).pitch
}

// The key that lights up for a pitch, which may be off either end of the keyboard.
pub fn nearest(pitch: Pitch) -> Pitch {
  note = notes.note_of(pitch)
  if pitch >= lowest + 12 and note + 12 < all.size { lowest + 12 + note } else { lowest + note }
}

expect with_code("KeyA") == 60 and with_code("KeyU") == 70 and with_code("Semicolon") == 76
expect with_code("KeyR") is none
expect at(9.0, 30.0) == 61 and at(9.0, 80.0) == 60 and at(30.0, 30.0) == 65
expect at(101.0, 50.0) is none and at(50.0, -1.0) is none
expect [55, 64, 76, 77, 84].map(nearest) == [67, 64, 76, 65, 72]
