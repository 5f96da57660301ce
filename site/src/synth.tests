import test_tabs { wait }
import ./playing { headline, open_page, play }

expect frequency(69) == 440.0 and frequency(57) == 220.0 and frequency(60).to_fixed(2) == "261.63"

test "the browser accepts every call that the real synthesizer makes" with test_tabs {
  set_time_limit(120s)
  tab = open_page()
  play(tab, "a d g a")
  wait(3s)
  tab.type("Volume", "0")
  tab.click("Drone")
  expect headline(tab) == "C major rules"
  tab.hide()
  tab.show()
  tab.reload()
  expect headline(tab) == "The throne is empty"
}
