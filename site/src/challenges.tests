import ./attempt { Verdict }
import ./notes { Note }

fn verdict_on(in_key: ChallengeInKey, events: [Event]) -> Verdict {
  var attempt = in_key.after_opening()
  for event in events { attempt.hear(event) }

  attempt.verdict
}

fn verdict(challenge: Challenge, score: Str) -> Verdict {
  verdict_on(ChallengeInKey { challenge }, notation.perform(score))
}

test "every challenge can be won in every key" {
  for challenge in Challenge.all {
    var in_key = ChallengeInKey { challenge }, rulers = Set<Int>()
    for _ in 0..12 {
      start = in_key.after_opening()
      expect start.verdict == :open and start.used() == 0 and start.court().is_settled()
      _ = rulers.add(start.court().ruler() else panic("the opening crowns a note"))
      expect verdict_on(in_key, in_key.solution() + List.filled(90, Event.tick)) == :won
      in_key = in_key.in_next_key()
    }

    expect rulers.size == 12 and in_key.semitones == 0
  }
}

test "no challenge is won by waiting, or by playing the ruler" (challenge: Challenge) {
  expect verdict(challenge, "| | | |") == :open
  expect verdict(challenge, "C4:6 | | |") != :won
}

test "the verdict waits for a challenger that's on its way" {
  expect verdict(:blow, "A4:4 |") == :open
  expect verdict(:blow, "A4:4 | | |") == :won
  expect verdict(:blow, "E4:4 |") == :fell_short
}

test "the verdict waits for a mode that's on its way, and it wins only once it's named" {
  // Dorian becomes the best as the phrase ends, 30 ticks after the last note.
  in_key = ChallengeInKey { challenge: :mood }
  events = notation.perform("D4:6 F4:2 A4:2 D4:6 B♭4 B4")
  expect verdict_on(in_key, events + List.filled(49, Event.tick)) == :open
  expect verdict_on(in_key, events + List.filled(50, Event.tick)) == :won
}

test "one note too many loses, unless the challenge was already won" {
  expect verdict(:blow, "A4:2 A4:6 | | |") == :too_many_notes
  expect verdict(:blow, "A4:6 | | | C4:6 C4:6 | | |") == :won
}

test "playing the heir loses, in any octave" { expect verdict(:heir, "E4 A3") == :played_the_heir }

test "the wrong ruler, the wrong mode or a played note doesn't win" {
  expect verdict(:favorite, "A4:6 | | |") == :open
  expect verdict(:mood, "D4:3 F4:2 A4:2 B♭4 F4 D4:5 | | |") == :fell_short
  expect verdict(:ghost, "A4:6 A4:6 | | |") == :fell_short

  // This crowns G, which the opening played.
  expect verdict(:ghost, "F♯4:6 | | |") == :open
}

test "Dorian isn't won with a major third in place of its own" {
  expect verdict(:mood, "D4:6 F♯4 B4 A4:5 D4:3 D4 | | |") == :fell_short
}

test "the words follow the key" {
  expect ChallengeInKey { challenge: :heir, semitones: -5 }.task()
    == "Crown E without playing it, in 6 notes or fewer."
  expect ChallengeInKey { challenge: :blow, semitones: 2 }.task() == "Depose D with one note."
}

table Degree   | words: Str     | semitones: Int {
  third        | "third"        | 4
  fourth       | "fourth"       | 5
  fifth        | "fifth"        | 7
  leading_note | "leading note" | 11
}

// The notes that a player would strike, going by the hint's words alone.
fn notes_in_the_hint(in_key: ChallengeInKey) -> List<Note> {
  :crown_unplayed(heir) = in_key.goal() else panic("the challenge has an heir")
  hint = in_key.hint()
  named = Degree.all.sorted_by(degree => hint.cut_text(degree.words).0.size)
  expect named.all(degree => hint.contains(degree.words))
  once = named.map(degree => notes.moved(heir, degree.semitones))
  if hint.contains("twice") { once + once } else { once }
}

fn even_notes(melody: [Note], beats: Int) -> List<Event> {
  notation.perform(melody.map(note => "{notes.name(note)}4:{beats}").join(" "))
}

test "in every key, The Exile's hint wins as it's written, and is just what's demonstrated" {
  in_key = ChallengeInKey { challenge: :exile, semitones: each(-5..=6) }
  melody = notes_in_the_hint(in_key)
  for beats in 3..=5 {
    expect verdict_on(in_key, even_notes(melody, beats) + List.filled(120, Event.tick)) == :won
  }

  expect in_key.hint().contains("about a second each")
  expect in_key.solution().map(in_the_middle_octave) == even_notes(melody, 4)
}

fn in_the_middle_octave(event: Event) -> Event {
  match event {
    :press(pitch) => :press(60 + notes.note_of(pitch))
    :release(pitch) => :release(60 + notes.note_of(pitch))
    :tick => :tick
  }
}
