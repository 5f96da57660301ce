import ./court { Stroke, improvise }
import ./notation { perform }

fn hearing_of(events: [Event]) -> Hearing {
  var hearing = Hearing()
  for event in events { hearing.hear(event) }

  hearing
}

test "a note's moment is just before the next is struck, even in a chord" {
  whole = hearing_of([:press(60), :press(64), :tick, :release(60), :tick, :press(67), :tick])
  expect [1, 2, 3].map(note => whole.until_note(note).events.size) == [1, 5, 7]
}

test "a coronation is found on either side of a milestone" {
  // A lone note is crowned by its 61st event.
  silence = milestone_gap - 61 + each(-1, 0, 1, 2)
  whole = hearing_of(List.filled(silence, Event.tick) + perform("D4:30"))
  expect whole.until_coronation(0) == hearing_of(whole.events[..silence + 61])
}

type Strokes = List<Stroke> where it.size <= 12

test "every note and coronation is found just as it was when it was heard" (strokes: Strokes) {
  set_time_limit(120s)
  whole = hearing_of(improvise(strokes))
  var then = Hearing()
  for event in whole.events {
    (notes, reigns) = (then.court.notes_played, then.court.reigns.size)
    if event is :press(_) and notes > 0 { expect whole.until_note(notes) == then }
    then.hear(event)
    if then.court.reigns.size > reigns { expect whole.until_coronation(reigns) == then }
    if then.events.size % milestone_gap <= 1 { expect whole.until(then.events.size) == then }
  }

  if whole.court.notes_played > 0 { expect whole.until_note(whole.court.notes_played) == whole }
}
