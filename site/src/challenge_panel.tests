import test_tabs { BrowserTab, css, role, wait }
import ./playing { Ear, headline, keys_down, open_page, play, recent, ruler_points }
import ./speaker { Speaker }

with test_tabs, Speaker = Ear {}

fn verdict(tab: BrowserTab) -> Text { tab.texts(css(".verdict")).join("") }

fn task(tab: BrowserTab) -> Text { tab.texts(css(".task")).join("") }

// Unfolds the hint, and reads it.
fn hint(tab: BrowserTab) -> Text {
  tab.click("Hint")
  tab.texts(css(".hint p")).join("")
}

fn open_challenge(title: Str) -> BrowserTab {
  tab = open_page()
  tab.click("Challenges")
  tab.click(title)
  expect verdict(tab) == "Listen to the opening…"
  wait(4s)
  tab
}

test "a win is announced, and remembered after a reload" {
  tab = open_challenge("A Small Coup")
  expect headline(tab) == "C major rules" and tab.is_visible("Depose C in 4 notes or fewer.")
  play(tab, "h:3 d:2")
  expect verdict(tab) == "Your turn, with 2 notes left. Long notes weigh more."
  play(tab, "h:5")
  wait(3s)
  expect verdict(tab) == "You won, with 3 notes!" and tab.texts(css(".spent")) == ["A", "E", "A"]
  tab.click("Next")
  expect tab.is_visible("Crown G in 5 notes or fewer.")

  tab.reload()
  tab.click("Challenges")
  expect tab.is_visible("A Small Coup, won") and tab.is_visible("Crown G in 5 notes or fewer.")
}

test "a note can be crowned without being played, and playing it loses" {
  tab = open_challenge("The Absent Heir")
  play(tab, "d h")
  expect verdict(tab) == "You played the very note that had to stay silent."
  tab.click("Try again")
  play(tab, "d:3 j:3 l:3 y:3")
  wait(3s)
  expect verdict(tab) == "You won, with 4 notes!" and headline(tab) == "A minor rules"
  expect tab.is_visible("held up by its supporters alone")
}

test "running out of notes loses, and so does playing on" {
  tab = open_challenge("A Single Blow")
  play(tab, "d")
  expect verdict(tab) == "No notes are left. Let go, and wait for the court."
  wait(3s)
  expect verdict(tab) == "Not this time. The court has heard all your notes."
  tab.click("Try again")
  play(tab, "h h:6")
  wait(3s)
  expect verdict(tab) == "That was one note too many."
    and tab.is_visible(role(:button, "A Single Blow"))
}

test "a demonstration wins nothing, and the next key starts a real attempt" {
  tab = open_challenge("A Single Blow")
  tab.click("Show me")
  expect keys_down(tab) == ["A"]
  wait(3s)
  expect verdict(tab) == "That's one way. Now find yours."
    and tab.is_visible(role(:button, "A Single Blow"))
  play(tab, "u:6")
  wait(3s)
  expect verdict(tab) == "You won, with 1 note!" and tab.is_visible("A Single Blow, won")
}

test "playing over the opening skips it, in whatever key" {
  tab = open_challenge("The Favorite")
  tab.click("Another key")
  wait(100ms)
  play(tab, "s")
  expect recent(tab) == ["G", "B", "D", "B", "G", "D"]
  expect tab.texts(css(".spent")) == ["D"] and keys_down(tab).is_empty()
  expect headline(tab) == "G major rules" and tab.is_visible("Crown D in 5 notes or fewer.")
}

test "one's own performance waits while a challenge is tried" {
  tab = open_page()
  play(tab, "u")
  wait(3s)
  tab.click("Challenges")
  wait(600ms)
  tab.click("Free play")
  wait(3s)
  expect headline(tab) == "B♭ rules" and recent(tab) == ["B♭"]
}

test "wins in two tabs both count, and saved rubbish is ignored" {
  first = open_challenge("A Single Blow")
  first.store(:local, "progress", "rubbish")
  second = open_challenge("A Small Coup")
  first.key_down("h")
  second.key_down("h")
  wait(3s)
  first.key_up("h")
  second.key_up("h")
  wait(3s)
  expect first.is_visible("A Single Blow, won") and first.is_visible("A Small Coup, won")
}

test "The Exile's hint names a melody that wins, and Show me plays it" {
  tab = open_challenge("The Exile")
  expect hint(tab)
    == "Go twice through its fifth, third, leading note and fourth, for about a second each."
  play(tab, "w:4 u:4 f:4 j:4 w:4 u:4 f:4 j:4")
  wait(3s)
  expect headline(tab) == "F♯ major rules" and verdict(tab) == "You won, with 8 notes!"

  tab.click("Show me")
  wait(100ms)
  for note in ["C♯", "B♭", "F", "B", "C♯", "B♭", "F", "B"] {
    expect keys_down(tab) == [note]
    wait(800ms)
    expect keys_down(tab) == [note]
    wait(200ms)
  }

  expect keys_down(tab).is_empty()
}

test "a challenge can be won in another key, and the next is back in C" {
  tab = open_challenge("A Change of Mood")
  tab.click("Another key")
  wait(4s)
  expect headline(tab) == "G major rules" and task(tab) == "Make A Dorian rule in 6 notes or fewer."
  expect hint(tab) == "Dorian needs its minor third, C, and its raised sixth, F♯."

  play(tab, "h:3 k:2 ;:2 t:2 h:5")
  wait(3s)
  expect headline(tab) == "A Dorian rules" and ruler_points(tab) == "608"
  expect verdict(tab) == "You won, with 5 notes!"

  tab.click("Next")
  wait(4s)
  expect tab.texts(css(".activities h3")) == ["The Ghost"] and headline(tab) == "C major rules"
}

test "saved wins are read, and once all are won the challenges go round again" {
  saved = `{"won":["coup","favorite","blow","mood","ghost","heir","exile"]}`
  earlier = open_page()
  earlier.store(:local, "progress", saved)
  earlier.close()

  tab = open_page()
  tab.click("Challenges")
  expect tab.count(css(".picker [aria-label$=', won']")) == 7
  expect task(tab) == "Depose C in 4 notes or fewer."

  tab.click("The Exile, won")
  wait(4s)
  play(tab, "w:4 u:4 f:4 j:4 w:4 u:4 f:4 j:4")
  wait(3s)
  tab.click("Next")
  expect task(tab) == "Depose C in 4 notes or fewer." and tab.stored(:local, "progress") == saved
}
