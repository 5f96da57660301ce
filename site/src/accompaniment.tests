import test_tabs { wait }
import ./playing { Ear, drone, open_page, play, pressed, released, rung }

with test_tabs, Speaker = Ear {}

test "the drone changes allegiance at a coronation, and not before" {
  tab = open_page()
  play(tab, "a:2 d g a:2")
  wait(3s)
  expect drone() == [48, 55, 60, 64]
  play(tab, "h:3 d:2 y h:2")
  expect drone()[0] == 48
  wait(3s)
  expect drone() == [45, 52, 57, 60]
  expect rung() == [72, 81]
}

test "the drone never contradicts the only third that was played" {
  tab = open_page()

  // The melodic minor scale has E♭ and no E, and the dominant seventh chord has E and no E♭.
  (typed, third) = each(("a s e f g h j k", 63), ("a:4 d g u:4 k:4", 64))
  play(tab, typed)
  wait(3s)
  expect drone() == [48, 55, 60, third]
  expect Speaker.drone.calls.all(call => call.args.pitches.all(pitch => drone().has(pitch)))
}

test "each key sounds and stops once" {
  tab = open_page()
  play(tab, "a ;")
  tab.key_down("w")
  tab.key_repeat("w")
  tab.click("Start over")
  tab.key_up("w")
  expect pressed() == [60, 76, 61]
  expect released() == [60, 76, 61]
}

test "the drone stops for its switch or an empty throne" {
  tab = open_page()
  play(tab, "g")
  wait(3s)
  tab.click("Drone")
  expect drone().is_empty()
  tab.click("Drone")
  expect drone() == [43, 50, 55]
  tab.click("Start over")
  expect drone().is_empty()
}

test "the slider sets the volume, and a hidden tab is silent" {
  tab = open_page()
  tab.type("Volume", "35")
  tab.click("Greensleeves")
  tab.hide()
  wait(10ms)
  tab.show()
  wait(10ms)
  expect Speaker.set_volume.calls.map(call => call.args.percent) == [80, 35, 0, 35]
}
