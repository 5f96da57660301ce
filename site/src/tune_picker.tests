import test_tabs { wait }
import ./playing { Ear, headline, keys_down, open_page, play, pressed, recent, released }
import ./speaker { Speaker }

with test_tabs, Speaker = Ear {}

test "a tune plays itself on the keys, and crowns its home note" {
  tab = open_page()
  tab.click("Happy Birthday")
  expect keys_down(tab) == ["C"] and tab.attribute("Happy Birthday", "aria-pressed") == "true"
  wait(19s)
  expect headline(tab) == "F major rules" and keys_down(tab).is_empty()
  expect tab.attribute("Happy Birthday", "aria-pressed") == "false"
  expect pressed().size == 25 and released().size == 25
}

test "a tune stops for a second click, for another tune, or for a key" {
  tab = open_page()
  tab.click("Greensleeves")
  tab.click("Greensleeves")
  expect keys_down(tab).is_empty()
  tab.click("Greensleeves")
  tab.click("Scarborough Fair")
  expect keys_down(tab) == ["D"]
  wait(100ms)
  play(tab, "h")
  wait(3s)
  expect recent(tab) == ["D", "A"] and keys_down(tab).is_empty()
}
