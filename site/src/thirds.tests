import test_tabs { css, wait }
import ./playing { Ear, drone, headline, line_of_rulers, open_page, play, ruler_points }
import ./speaker { Speaker }

with test_tabs, Speaker = Ear {}

test "a dominant seventh chord is Mixolydian, and its third holds up the throne" {
  tab = open_page()
  play(tab, "a:4 d g u:4")
  tab.key_down("k")
  always(
    () => headline(tab) == "C Mixolydian rules",
    () => {
      wait(1s)
      tab.key_up("k")
      wait(3s)
    },
  )

  expect ruler_points(tab) == "677" and drone() == [48, 55, 60, 64]
  expect tab.name_of(css(".room > svg")) == "On the throne: C. Holding it up: E, G."
}

test "the melodic minor scale is minor" {
  tab = open_page()
  play(tab, "a s e f g h j k")
  wait(3s)
  expect headline(tab) == "C minor rules" and ruler_points(tab) == "484"
  expect drone() == [48, 55, 60, 63]
  expect line_of_rulers(tab) == ["C minor", "note 8, lead 61"]
}
