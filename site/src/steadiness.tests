import test_tabs { BrowserTab, wait }
import ./playing { Ear, drone, headline, open_page, opening, play }
import ./speaker { Speaker }

with test_tabs, Speaker = Ear {}

// Waits a tick at a time, and adds each new headline to those that were seen.
fn watch(tab: BrowserTab, edit seen: List<Text>, time: Duration) {
  for tick in 0..=time.ms() / 25 {
    if tick > 0 { wait(25ms) }
    if seen.last() != headline(tab) { seen.push(headline(tab)) }
  }
}

test "the mode doesn't flicker while a note is held" {
  tab = open_page()
  var seen = List<Text>()
  phrases: List<List<(Text, Int)>> = [
    [("a", 2), ("d", 1), ("g", 1), ("d", 1), ("a", 4)],
    [("e", 4), ("d", 4), ("u", 4)],
  ]
  for phrase in phrases {
    for (key, beats) in phrase {
      tab.key_down(key)
      watch(tab, edit seen, 250ms * beats)
      tab.key_up(key)
    }

    watch(tab, edit seen, 850ms)
  }

  watch(tab, edit seen, 3s)
  expect seen == ["The throne is empty", "C major rules", "C minor rules", "F rules"]
}

test "a mode that becomes the best as a phrase ends is named half a second later" {
  tab = open_page()
  play(tab, "{opening} | a:2 e")
  wait(1s)
  expect headline(tab) == "C major rules" and drone() == [48, 55, 60, 64]
  expect tab.is_visible("bright and settled")
  wait(500ms)
  expect headline(tab) == "C minor rules" and drone() == [48, 55, 60, 63]
  expect tab.is_visible("dark and settled")
}

test "Palace Intrigue names each of its modes once" {
  set_time_limit(120s)
  tab = open_page()
  var seen = List<Text>()
  tab.click("Palace Intrigue")
  watch(tab, edit seen, 25s)
  expect tab.attribute("Palace Intrigue", "aria-pressed") == "false"
  titles = ["C major", "C Lydian", "G major", "E minor", "E Dorian", "E Mixolydian", "A major"]
  expect seen[1..] == titles.map(title => "{title} rules")
}
