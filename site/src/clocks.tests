import test_tabs { BrowserTab, css, wait }
import ./playing { Ear, headline, keys_down, open_page, play, recent }
import ./speaker { Speaker }

with test_tabs, Speaker = Ear {}

// For how many ticks the challenger has led.
fn ticks_held(tab: BrowserTab) -> Int {
  tab.attribute(css("label:last-child progress"), "value")?.to_int() else panic("it's a number")
}

test "a hidden tab's clock stops, and goes on from where it was" {
  tab = open_page()
  play(tab, "a:5")
  before = ticks_held(tab)
  expect before == 50
  tab.hide()
  wait(1m)
  tab.show()
  wait(100ms)
  expect headline(tab) == "The throne is empty" and before < ticks_held(tab) <= before + 4
  wait(300ms)
  expect headline(tab) == "C rules"
}

test "a tune waits while its tab is hidden" {
  tab = open_page()
  tab.click("Happy Birthday")
  wait(300ms)
  tab.hide()
  wait(1m)
  tab.show()
  wait(100ms)
  expect recent(tab) == ["C"] and keys_down(tab) == ["C"]
}

test "a frame that's late counts for a quarter of a second at most" {
  tab = open_page()
  tab.set_frame_rate(1)
  tab.key_down("a")
  wait(2s)
  before = ticks_held(tab)
  wait(3s)
  expect ticks_held(tab) == before + 30
}

test "the clock keeps the same time on any screen" {
  tab = open_page()
  tab.set_frame_rate(each(5, 10, 25, 50, 125))
  tab.key_down("a")
  wait(400ms)
  before = ticks_held(tab)
  wait(1s)
  expect ticks_held(tab) == before + 40
}
