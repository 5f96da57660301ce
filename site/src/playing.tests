// Helpers that play the page, and read back what it shows and sounds.
import test_tabs { BrowserTab, css, open_tab, wait }
import ./notes { Pitch }
import ./speaker { Speaker }

// Makes no sound. A test reads what was asked of it from the Speaker's calls.
pub data Ear {}

pub Ear is Speaker {
  fn press(self, _pitch: Pitch) {}
  fn release(self, _pitch: Pitch) {}
  fn drone(self, _pitches: [Pitch]) {}
  fn ring(self, _pitch: Pitch) {}
  fn set_volume(self, _percent: Int) {}
}

// One frame for each of the court's ticks makes the figures exact. The table of votes is hidden,
// since it needs a real browser, which is much slower.
pub fn open_page() -> BrowserTab {
  tab = open_tab("/")
  tab.set_frame_rate(40)
  tab.click("Hide the votes")
  tab
}

// Drawing frames is most of what a long test costs, and this draws a tenth as many. Each is a
// quarter of a second, the longest that the page counts in full, so the court loses no time. But it
// then hears time pass only in quarters, so don't use this to test a shorter wait.
pub fn use_few_frames(tab: BrowserTab) { tab.set_frame_rate(4) }

// Plays computer keys, as in "a d g:4". Each lasts a quarter of a second, or so many of those.
// "|" is a silence that's long enough to end a phrase.
pub fn play(tab: BrowserTab, typed: Str) {
  for word in typed.words() {
    if word == "|" {
      wait(850ms)
      continue
    }

    (key, beats) = word.cut(':')
    tab.key_down(key)
    wait(250ms * ((beats else "1").to_int() else panic("a length is a number")))
    tab.key_up(key)
  }
}

pub const opening = "a:2 d g d a:4"
pub const passage = "{opening} | s:2 t h l:2 j:2 g:4 t g:4"

// It ends with C major on the throne, after 5 notes. Three seconds of silence, here and in most
// tests, is enough for the phrase to end and for any challenger or mode to see out its wait.
pub fn play_the_opening(tab: BrowserTab) {
  play(tab, opening)
  wait(3s)
}

// It ends with G major on the throne, after 13 notes.
pub fn play_the_passage(tab: BrowserTab) {
  play(tab, passage)
  wait(3s)
}

pub const bring_back = "Bring back my performance"

pub fn go_to_note(tab: BrowserTab, note: Int) { tab.type("Look back", "{note}") }

pub fn click_ruler(tab: BrowserTab, title: Str) { tab.click(css(".own b", text: title)) }

pub fn looking_back(tab: BrowserTab) -> Text { tab.texts(css(".looking-back")).join("") }

pub fn points(tab: BrowserTab, note: Str) -> Text {
  position = tab.texts(css(".race li b")).find(note) else panic("every note is in the race")
  tab.texts(css(".race li small"))[position]
}

pub fn recent(tab: BrowserTab) -> List<Text> { tab.texts(css(".recent b")) }

pub fn rulers(tab: BrowserTab) -> List<Text> { tab.texts(css(".own b")) }

pub fn replayed_rulers(tab: BrowserTab) -> List<Text> { tab.texts(css(".replayed b")) }

// Each ruler, and then the note and lead at which it was crowned.
pub fn line_of_rulers(tab: BrowserTab) -> List<Text> { tab.texts(css(".own b, .own small")) }

pub fn marked_rulers(tab: BrowserTab) -> List<Text> { tab.texts(css(".own [aria-current=true] b")) }

pub fn headline(tab: BrowserTab) -> Text { tab.texts(css(".proclamation h2")).join("") }

pub fn ruler_points(tab: BrowserTab) -> Text { tab.texts(css(".race .ruler small")).join("") }

pub fn race_summary(tab: BrowserTab) -> Text { tab.texts(css(".race .summary")).join("") }

// All the words and figures of the headline, the throne room, the race and the recent notes.
pub fn evidence(tab: BrowserTab) -> List<Text> {
  tab.texts(css(".proclamation, .room > svg, .singing, .race, .recent"))
    + [tab.name_of(css(".room > svg"))]
}

pub fn drone() -> List<Pitch> { Speaker.drone.calls.last()?.args.pitches else [] }

pub fn pressed() -> List<Pitch> { Speaker.press.calls.map(call => call.args.pitch) }

pub fn released() -> List<Pitch> { Speaker.release.calls.map(call => call.args.pitch) }

pub fn rung() -> List<Pitch> { Speaker.ring.calls.map(call => call.args.pitch) }

pub fn is_every_key_released() -> Bool { pressed().sorted() == released().sorted() }

pub fn keys_down(tab: BrowserTab) -> List<Text> { tab.texts(css(".key.down b")) }

// Each key that has a number, from the left, as its name and then its step.
pub fn numbered_keys(tab: BrowserTab) -> Text {
  (names, steps) = (tab.texts(css(".key:has(.step) b")), tab.texts(css(".key .step")))
  List.filled_by(names.size, at => "{names[at]}{steps[at]}").join(" ")
}

// The headline, the race, the line of rulers and the drone, as a silence and more notes go by.
fn going_on(tab: BrowserTab) -> List<(List<Text>, List<Int>)> {
  var moments = List<(List<Text>, List<Int>)>()
  for typed in ["", "", "", "", "d", "h:3", "", "", "", "", "", "", "", ""] {
    play(tab, typed)
    wait(150ms)
    moments.push((tab.texts(css(".proclamation, .race, .recent, .line")), drone()))
  }

  moments
}

// `lead_up` plays each of the ways in a fresh tab, and they must all go on the same from there.
pub fn expect_to_go_on_alike<T>(ways: [T], lead_up: fn(BrowserTab, T)) {
  outcomes = ways.map(way => {
    tab = open_page()
    lead_up(tab, way)
    outcome = going_on(tab)
    tab.close()
    outcome
  })

  for outcome in outcomes[1..] { expect outcome == outcomes[0] }
}
