// The modes, and how strongly each note of a mode speaks for its home note.
import ./notes { Interval }

// The commoner modes come first, since they're chosen when the evidence fits several equally.
// Locrian is left out, because it has no fifth for the drone to stand on.
pub table Mode | label: Str   | mood: Str {
  major        | "major"      | "bright and settled"
  minor        | "minor"      | "dark and settled"
  mixolydian   | "Mixolydian" | "major with a flat seventh"
  dorian       | "Dorian"     | "minor with a raised sixth"
  lydian       | "Lydian"     | "major with a raised fourth"
  phrygian     | "Phrygian"   | "minor with a flat second"
}

// What a note that's outside the mode counts for.
const out = -6

// Each list goes up by semitones from the home note. The note that sets a rarer mode apart counts
// for nothing, so that mode is chosen only because the same note would count against a commoner
// one.
table votes(mode: Mode) -> [Int; 12] {
  :major      => [9, out, 3, out, 6, 4, out, 7, out, 3, out, 6]
  :minor      => [9, out, 3, 6, out, 4, out, 7, 3, out, 3, 2]
  :mixolydian => [9, out, 3, out, 6, 4, out, 7, out, 3, 0, out]
  :dorian     => [9, out, 3, 6, out, 4, out, 7, out, 0, 3, out]
  :lydian     => [9, out, 3, out, 6, out, 0, 7, out, 3, out, 4]
  :phrygian   => [9, 0, out, 6, out, 3, out, 7, 2, out, 2, out]
}

// How much a note at this interval counts for the home note, or against it if that's negative.
pub fn Mode.vote(self, interval: Interval) -> Int {
  claim -6 <= result <= 9

  votes(self)[interval]
}

// The mode's own third, which is what makes it sound bright or dark.
pub fn Mode.third(self) -> Interval {
  // Of the two thirds, it's the one that's in the mode's scale.
  claim result is 3 | 4 and @vote(result) > 0 and @vote(7 - result) < 0

  if self is :major | :mixolydian | :lydian { 4 } else { 3 }
}

// What a musician calls the note at this interval above home.
pub table role(interval: Interval) -> Str {
  0    => "home"
  1    => "flat 2nd"
  2    => "2nd"
  3    => "minor 3rd"
  4    => "major 3rd"
  5    => "4th"
  6    => "tritone"
  7    => "5th"
  8    => "flat 6th"
  9    => "6th"
  10   => "flat 7th"
  else => "leading"
}
