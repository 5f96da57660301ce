import test_tabs { BrowserTab, css, wait }
import ./playing { Ear, open_page, play, recent, use_few_frames }
import ./speaker { Speaker }

with test_tabs, Speaker = Ear {}

test "notes are listed oldest first, with their place in the phrase" {
  tab = open_page()
  play(tab, "a d g")
  wait(3s)
  play(tab, "u")
  wait(3s)
  play(tab, "h")
  expect recent(tab) == ["C", "E", "G", "B♭", "A"]
  expect tab.texts(css(".recent li")) == ["C first", "E", "G last", "B♭ alone", "A first"]
}

test "no note is marked last while an older one is still held" {
  tab = open_page()
  tab.key_down("a")
  play(tab, "d g ".repeat(12))
  wait(3s)
  expect tab.texts(css(".recent li")).join(" ") == "E G ".repeat(12).trim()
  tab.key_up("a")
  wait(3s)
  expect tab.texts(css(".recent li")).last() == "G last"
}

test "a note is as tall as it weighs" {
  set_time_limit(120s)
  tab = open_page()
  play(tab, "a d g:2")
  wait(3s)

  // The weights are about 14·3·81, 14·2·90 and 24·4·100.
  heights = tab.bounding_boxes(css(".weight")).map(box => box.height)
  expect (heights[0] / heights[2] - 0.35).abs() < 0.03
    and (heights[1] / heights[2] - 0.26).abs() < 0.03
}

fn is_in_view(tab: BrowserTab, position: Int) -> Bool {
  (strip, note) =
    (tab.bounding_box(css(".recent")), tab.bounding_boxes(css(".recent li"))[position])
  strip.x <= note.x and note.x + note.width <= strip.x + strip.width
}

test "on a phone, the oldest note that counts can be scrolled to" {
  set_time_limit(120s)
  tab = open_page()
  tab.resize(360, 700)
  play(tab, "a d g ".repeat(8))
  tab.scroll_by(css(".recent"), -1000.0, 0.0)
  expect is_in_view(tab, 0)
}

test "at any width, the newest note is in view and the keyboard can scroll to the oldest" {
  set_time_limit(300s)
  tab = open_page()
  use_few_frames(tab)

  // A phrase's last note takes the most room.
  rest = each(0s, 1s)
  for _ in 0..24 {
    play(tab, "a")
    wait(rest)
  }

  for width in [320, 390, 768, 970, 1024, 1280] {
    tab.resize(width, 800)
    expect is_in_view(tab, 23)
    tab.focus(css(".recent"))
    for _ in 0..20 { tab.press("left") }
    expect is_in_view(tab, 0)
    tab.scroll_by(css(".recent"), 1000.0, 0.0)
  }
}
