import test_tabs { css }
import ./playing { Ear, open_page, play, settle }
import ./speaker { Speaker }

with test_tabs, Speaker = Ear {}

test "the votes for the ruler and its nearest rival add up to their points" {
  set_time_limit(120s)
  tab = open_page()

  // The weights are 26312 for C, 3888 for G, 2520 for C♯ and 2044 for E.
  play(tab, "a:4 d g:2 w a:4")
  settle()
  expect tab.count(css(".ledger table")) == 0
  tab.click("Show the votes")
  expect tab.texts(css(".ledger th")) == ["Note", "Weight", "C major: 740", "F: 589"]
  expect tab.texts(css(".ledger tbody tr")) == [
    "C 75% home ×9 +675 5th ×7 +525",
    "G 11% 5th ×7 +77 2nd ×3 +33",
    "C♯ 7% flat 2nd ×−6 −42 flat 6th ×3 +21",
    "E 5% major 3rd ×6 +30 leading ×2 +10",
  ]
}
