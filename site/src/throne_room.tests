import test_tabs { BrowserTab, css, wait }
import ./playing { Ear, open_page, play }
import ./speaker { Speaker }

with test_tabs, Speaker = Ear {}

fn description(tab: BrowserTab) -> Text { tab.name_of(css(".room > svg")) }

test "the room shows who supports the ruler, who is against it, and by how much" {
  tab = open_page()
  expect description(tab) == "Twelve notes wait around an empty throne."

  // The weights are 26312 for C, 2044 for E, 3888 for G and 2520 for C♯, or 75, 5, 11 and 7%.
  play(tab, "a:4 d g:2 w a:4")
  wait(3s)
  expect description(tab) == "On the throne: C. Holding it up: E, G. Against: C♯."
  expect tab.texts(css(".is-supporter text")) == ["E", "+30", "major 3rd", "G", "+77", "5th"]
  expect tab.texts(css(".is-dissenter text")) == ["C♯", "−42"]
  expect tab.count(css(".is-sleeper")) == 8
}

test "a challenger sets out for the throne, and a note sings while it's held" {
  tab = open_page()
  tab.key_down("g")
  wait(500ms)
  expect description(tab) == "Challenging: G." and tab.texts(css(".singing .name")) == ["G"]
}

test "the supporters' stems reach the beam" {
  set_time_limit(120s)
  tab = open_page()
  tab.set_reduced_motion(true)
  play(tab, "a:2 d g a:2")
  wait(3s)
  beam = tab.bounding_box(css(".beam"))
  stems = tab.bounding_boxes(css(".is-supporter .stem"))
  expect stems.size == 2 and stems.all(stem => (stem.y - beam.y - beam.height).abs() < 1.0)
}
