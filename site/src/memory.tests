import ./notation { perform }

const c = 0
const e = 4
const g = 7

fn remember(events: [Event]) -> Memory {
  var memory = Memory()
  for event in events { memory = memory.after(event) }

  memory
}

fn weights(score: Str) -> List<Int> {
  recent = remember(perform(score)).recent
  List.filled_by(recent.size, age => recent[age].weight(age))
}

test "nothing has a share before anything is played" {
  expect Memory().shares() == List.filled(12, 0)
}

test "a note weighs more for being long, new, or at the edge of a phrase" {
  expect weights("C4 E4:2 G4") == [14 * 2 * 100, 24 * 2 * 90, 14 * 3 * 81]
  expect weights("C4 E4:2 G4 |") == [14 * 4 * 100, 24 * 2 * 90, 14 * 3 * 81]
  expect weights("C4 | E4") == [14 * 3 * 100, 14 * 5 * 90]
}

test "shares are percents of the whole weight, whatever the octave" {
  // The weights are 3402 for C, 4320 for E and 2800 for the C above, of 10522.
  shares = remember(perform("C4 E4:2 C5")).shares()
  expect (shares[c], shares[e], shares[g]) == (58, 41, 0)
}

test "a note stops gaining weight after a second and a half" {
  expect weights("C4:6") == weights("C4:60") and weights("C4:5") != weights("C4:6")
}

test "a phrase ends after exactly three quarters of a second of silence" {
  almost = remember(perform("C4") + List.filled(29, Event.tick))
  expect almost.is_in_phrase() and not almost.after(:tick).is_in_phrase()
}

test "the notes of a chord grow together, and each stops when it's let go" {
  memory = remember([:press(60), :press(72), :tick, :release(60), :tick])
  expect memory.recent.map(heard => (heard.pitch, heard.ticks)) == [(72, 2), (60, 1)]
}

test "the twenty-fifth note pushes out the first" {
  expect remember(perform("G4:6 " + "C4 ".repeat(23))).shares()[g] > 0
  expect remember(perform("G4:6 " + "C4 ".repeat(24))).shares()[g] == 0
}

test "a held key keeps its phrase open, even once the court has forgotten its note" {
  over_a_pedal = [Event.press(60)] + perform("E4 G4 ".repeat(each(1, 2, 11, 12, 30)) + "| |")
  expect remember(over_a_pedal).recent.all(heard => not heard.closes_phrase)

  almost = remember(over_a_pedal + [Event.release(60)] + List.filled(29, Event.tick))
  expect almost.is_in_phrase() and almost.after(:tick).recent[0].closes_phrase
}

// A plain model of the README's rules, which looks at the whole performance afresh for each note.
fn model_weights(events: [Event]) -> List<(Pitch, Int)> {
  var presses = List<(Int, Pitch)>(), down = Set<Pitch>(), phrase_ends = Set<Int>(), silence = 0
  for at, event in events {
    match event {
      :press(pitch) => {
        presses.push((at, pitch))
        _ = down.add(pitch)
        silence = 0
      }
      :release(pitch) => _ = down.swap_remove(pitch)
      :tick => if down.is_empty() { silence += 25 }
    }

    if silence >= 750 { _ = phrase_ends.add(presses.size) }
  }

  List.filled_by(min(presses.size, 24), age => {
    number = presses.size - age
    (at, pitch) = presses[number - 1]
    rest = events[at..]
    held = rest[..(rest.find(:release(pitch)) else rest.size)].count(event => event is :tick)
    is_first = number == 1 or phrase_ends.has(number - 1)
    halves = 2 + (if is_first { 1 } else { 0 }) + (if phrase_ends.has(number) { 2 } else { 0 })
    freshness = (100.0 * (0.9).pow(F64(age))).round().to_int_clamped(0, 100)
    (pitch, (4 + min(held, 60)) * halves * freshness)
  })
}

// With few keys, one is often struck again, or let go, while it's held.
type Key = Int where 0 <= it <= 4
type Ticks = Int where 0 <= it <= 70
type Move = down(Key) | up(Key) | all_up | hold(Ticks) | trill(Key, times: Ticks)

fn events_of(move: Move) -> List<Event> {
  match move {
    :down(key) => [:press(60 + 3 * key)]
    :up(key) => [:release(60 + 3 * key)]
    :all_up => List.filled_by(5, key => Event.release(60 + 3 * key))
    :hold(ticks) => List.filled(ticks, Event.tick)
    :trill(key, times) =>
      List.filled(times, 61 + key).flat_map(pitch => [Event.press(pitch), :tick, :release(pitch)])
  }
}

test "the weights and shares agree with a plain model" (moves: List<Move>) {
  var events = List<Event>(), memory = Memory()
  for move in moves {
    for event in events_of(move) {
      events.push(event)
      memory = memory.after(event)
    }

    model = model_weights(events)
    recent = memory.recent
    expect List.filled_by(recent.size, age => (recent[age].pitch, recent[age].weight(age))) == model
    total = max(model.sum(((_, weight)) => weight), 1)
    for note, share in memory.shares() {
      expect share
        == model.filter(((pitch, _)) => pitch % 12 == note).sum(((_, weight)) => weight) * 100
          / total
    }
  }
}
