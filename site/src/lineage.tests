import test_tabs { wait }
import ./playing { Ear, open_page, play }
import ./speaker { Speaker }

with test_tabs, Speaker = Ear {}

test "the line says when each ruler was crowned and by what lead, with no mouse over it" {
  tab = open_page()
  play(tab, "s s")
  wait(3s)
  expect tab.is_visible("note 2, lead 200")
}
