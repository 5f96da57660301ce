// Tunes that the page can play by itself.
import ./notation
import ./performance { Event }

pub table Tune | title: Str         | remark: Str {
  intrigue     | "Palace Intrigue"  | "four rulers in a row"
  birthday     | "Happy Birthday"   | "starts away from home"
  scarborough  | "Scarborough Fair" | "minor, or is it?"
  greensleeves | "Greensleeves"     | "sides with a minor key"
}

pub fn Tune.events(self) -> List<Event> {
  match self {
    :intrigue => notation.perform(intrigue, ticks_per_beat: 9)
    :birthday => notation.perform(birthday, ticks_per_beat: 6)
    :scarborough => notation.perform(scarborough, ticks_per_beat: 8)
    :greensleeves => notation.perform(greensleeves, ticks_per_beat: 7)
  }
}

const intrigue = """
  C4:2 E4 G4 C5:2 G4:2 A4 G4 F4 E4 D4:2 G4:2 C4:4 |
  D4:2 F♯4 A4 D5:2 B4:2 C5 B4 A4 F♯4 G4:2 D4:2 G4:4 |
  E4:2 G4 B4 E5:2 B4:2 E♭5:2 B4 A4 G4 F♯4 E4:4 |
  E4:2 A♭4 B4 C♯5:2 A4:2 D5 C♯5 B4 A♭4 A4:2 E4:2 A4:6
  """

const birthday = """
  C4:3 C4 D4:4 C4:4 F4:4 E4:8 C4:3 C4 D4:4 C4:4 G4:4 F4:8
  C4:3 C4 C5:4 A4:4 F4:4 E4:4 D4:6 B♭4:3 B♭4 A4:4 F4:4 G4:4 F4:10
  """

const scarborough = """
  D4:4 D4:2 A4:4 A4:2 E4:3 F4 E4:2 D4:6 |
  A4:2 C5:2 D5:4 C5:2 A4:2 B4:2 G4:2 A4:8 |
  D5:2 D5:4 D5:2 C5:4 A4:2 A4:2 G4:2 F4:2 E4:2 C4:4
  D4:4 A4:2 G4:4 F4:2 E4:2 D4:2 C4:2 D4:8
  """

const greensleeves = """
  E4:2 G4:4 A4:2 B4:3 C5 B4:2 A4:4 F♯4:2 D4:3 E4 F♯4:2 G4:4 E4:2 E4:3 E♭4 E4:2 F♯4:4 E♭4:2 B3:4
  E4:2 G4:4 A4:2 B4:3 C5 B4:2 A4:4 F♯4:2 D4:3 E4 F♯4:2 G4:3 F♯4 E4:2 E♭4:3 C♯4 E♭4:2 E4:10
  """
