import test_tabs { BrowserTab, css, wait }
import ./notes
import ./playing { Ear, headline, open_page, opening, play, ruler_points }
import ./speaker { Speaker }

with test_tabs, Speaker = Ear {}

test "the votes for the ruler and its nearest rival add up to their points" {
  set_time_limit(120s)
  tab = open_page()

  // The weights are 26312 for C, 3888 for G, 2520 for C♯ and 2044 for E.
  play(tab, "a:4 d g:2 w a:4")
  wait(3s)
  expect tab.count(css(".ledger table")) == 0
  tab.click("Show the votes")
  expect tab.texts(css(".ledger th")) == ["Note", "Weight", "C major: 740", "F: 589"]
  expect tab.texts(css(".ledger tbody tr")) == [
    "C 75% home ×9 +675 5th ×7 +525",
    "G 11% 5th ×7 +77 2nd ×3 +33",
    "C♯ 7% flat 2nd ×−6 −42 flat 6th ×3 +21",
    "E 5% major 3rd ×6 +30 leading ×2 +10",
  ]
}

test "the table gives the mode whose votes it shows, while the headline still has another" {
  set_time_limit(120s)
  tab = open_page()
  play(tab, "{opening} | a:2 e")
  tab.click("Show the votes")

  // Minor has been the best for 0.45 seconds.
  wait(1200ms)
  expect headline(tab) == "C major rules"
  expect tab.texts(css(".ledger th"))[2] == "C minor: {ruler_points(tab)}"
  expect tab.is_visible("minor 3rd ×6") and tab.is_visible("major 3rd ×−6")
}

// Every note's points in the race, written as in "C: 740".
fn race(tab: BrowserTab) -> List<Text> {
  points = tab.texts(css(".race li small"))
  List.filled_by(12, note => "{notes.name(note)}: {points[note]}")
}

// The same for the table's two candidates, without their modes.
fn totals(tab: BrowserTab) -> List<Text> {
  tab.texts(css(".ledger th"))[2..].map(heading => {
    (title, points) = heading.cut(':')
    "{title.cut(' ').0}:{points else ""}"
  })
}

test "the table is never more than 0.4 seconds behind the race" {
  set_time_limit(120s)
  tab = open_page()
  tab.click("Show the votes")
  play(tab, "a:2 d g a:2")
  wait(3s)

  // A held note moves the points at nearly every tick, so a table that's late matches no race.
  tab.key_down("h")
  var races = [race(tab)].list(), tables = Set<List<Text>>()
  for tick in 1..=60 {
    wait(25ms)
    races.push(race(tab))
    table = totals(tab)
    if tick >= 16 {
      expect races[tick - 16..].any(moment => table.all(total => moment.has(total)))
      _ = tables.add(table)
    }
  }

  expect tables.size == 3
}

test "the table follows whichever court is on show" {
  set_time_limit(120s)
  tab = open_page()
  tab.click("Show the votes")
  play(tab, "a")
  wait(3s)
  expect totals(tab) == ["C: 900", "F: 700"]
  tab.click("Replay 3 semitones higher")
  wait(401ms)
  expect totals(tab) == ["E♭: 900", "A♭: 700"]
  tab.click("Start over")
  wait(401ms)
  expect tab.is_visible("Play a few notes, and their votes will be counted here.")
}
