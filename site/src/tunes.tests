import ./court
import ./wording

fn rulers(tune: Tune) -> List<Text> {
  court.judge(tune.events() + List.filled(90, Event.tick)).reigns
    .map(reign => wording.title(reign.note, reign.mode))
}

expect rulers(:intrigue) == ["C major", "G major", "E minor", "A major"]
expect rulers(:birthday).last() == "F major"
expect rulers(:greensleeves) == ["E minor"]
expect rulers(:scarborough) == ["D"]

test "Scarborough Fair turns Dorian at its raised sixth" {
  events = Tune.scarborough.events()
  sixth = events.find(:release(71)) else panic("the tune has a B")
  expect court.judge(events[..sixth - 20]).cases[2].best_mode_if_heard() == :minor
  expect court.judge(events[..sixth]).cases[2].best_mode_if_heard() == :dorian
  expect court.judge(events[..sixth]).named_mode() == :minor
  expect court.judge(events[..sixth + 20]).named_mode() == :dorian
}
