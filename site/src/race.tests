import test_tabs { BrowserTab, css, wait }
import ./playing { Ear, headline, open_page, play, race_summary }
import ./speaker { Speaker }

with test_tabs, Speaker = Ear {}

fn figures(tab: BrowserTab) -> List<Text> { tab.texts(css(".race .figure")) }

test "a lone note's points are its votes in each candidate's best mode" {
  tab = open_page()
  expect race_summary(tab) == "Nobody has any points yet." and tab.count(css(".goal")) == 0
  play(tab, "a:2")
  wait(325ms)
  expect tab.texts(css(".race li small")).join(" ") == "900 600 300 300 300 700 0 400 600 600 300 0"
  expect race_summary(tab) == "C leads F by 200, and will be crowned if that lasts."
  expect figures(tab) == ["200, needs 30", "0.8 of 1.5 s"]
  expect tab.attribute(css("label:first-child progress"), "value") == "30"
  expect tab.attribute(css("label:last-child progress"), "value") == "33"
  expect tab.texts(css(".goal")) == ["730 to challenge"]
  expect tab.texts(css(".race .challenger b")) == ["C"]
  wait(3s)
  expect race_summary(tab) == "C is safe, 200 ahead of F."
  expect figures(tab) == ["0, needs 30", "0.0 of 1.5 s"]
  expect tab.texts(css(".goal")) == ["930 to challenge"]
  expect tab.texts(css(".race .ruler b")) == ["C"]
}

test "a challenger that's answered in time loses its clock" {
  tab = open_page()
  play(tab, "a:2 d g a:2")
  wait(3s)
  play(tab, "h:5")
  expect tab.texts(css(".race .challenger b")) == ["A"]
  play(tab, "g a:4")
  expect tab.count(css(".race .challenger")) == 0 and figures(tab)[1] == "0.0 of 1.5 s"
  wait(3s)
  expect headline(tab) == "C major rules"
}

test "the bars and the line are drawn to one scale" {
  set_time_limit(120s)
  tab = open_page()
  play(tab, "a")
  wait(3s)
  bars = tab.bounding_boxes(css(".race .bar"))
  line = tab.bounding_box(css(".goal"))
  pixels_per_point = bars[0].height / 900.0
  expect (bars[1].height - 600.0 * pixels_per_point).abs() < 1.0
  expect (bars[0].y - (line.y + line.height) - 30.0 * pixels_per_point).abs() < 1.0
}
