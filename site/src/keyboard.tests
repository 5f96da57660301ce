import test_tabs { BrowserTab, css, wait }
import ./speaker { Speaker }
import ./playing { Ear, bring_back, headline, keys_down, open_page, play, pressed, recent }

with test_tabs, Speaker = Ear {}

const board = ".keyboard"

// How far across the keyboard the middle of a white key is.
fn white_key_x(tab: BrowserTab, position: Int) -> F64 {
  tab.bounding_box(css(board)).width * (F64(position) + 0.5) / 10.0
}

test "computer keys play chords, and shortcuts play nothing" {
  tab = open_page()
  tab.key_down("a")
  tab.key_down("t")
  expect keys_down(tab) == ["C", "F♯"]
  tab.key_up("a")
  tab.key_down("ctrl")
  tab.key_down("d")
  expect keys_down(tab) == ["F♯"]
}

test "Command lets go of every key, and nothing plays while it's down" {
  tab = open_page()
  tab.key_down("a")
  wait(500ms)
  tab.key_down("meta")
  expect keys_down(tab).is_empty()
  tab.key_down("d")
  expect keys_down(tab).is_empty() and pressed() == [60]
  tab.key_up("d")
  tab.key_up("meta")
  wait(3s)
  expect tab.texts(css(".recent li")) == ["C alone"] and headline(tab) == "C rules"
}

test "a drag slides from key to key, and falls silent off the edge" {
  tab = open_page()
  tab.point_at(css(board), white_key_x(tab, 0), 110.0)
  expect keys_down(tab).is_empty()
  tab.pointer_down()
  expect keys_down(tab) == ["C"]
  tab.point_at(css(board), white_key_x(tab, 4), 110.0)
  expect keys_down(tab) == ["G"]
  tab.point_at(css(board), white_key_x(tab, 4), -20.0)
  expect keys_down(tab).is_empty()
  tab.point_at(css(board), white_key_x(tab, 2), 110.0)
  expect keys_down(tab) == ["E"]
  tab.pointer_up()
  expect keys_down(tab).is_empty()
}

test "a key that's held twice sounds until both let go, and an interrupted touch lets go" {
  tab = open_page()
  tab.finger_down(css(board), white_key_x(tab, 0), 110.0)
  tab.finger_down(css(board), white_key_x(tab, 2), 110.0, finger: 2)
  tab.key_down("a")
  tab.key_up("a")
  expect keys_down(tab) == ["C", "E"]
  tab.cancel_touch()
  expect keys_down(tab).is_empty()
}

test "Enter plays a focused key for half a second" {
  tab = open_page()
  tab.press_in("B♭4", "enter")
  expect keys_down(tab) == ["B♭"]
  wait(501ms)
  expect keys_down(tab).is_empty()
}

test "leaving the tab lets go of every key" {
  tab = open_page()
  tab.key_down("a")
  tab.hide()
  tab.show()
  expect keys_down(tab).is_empty()
}

test "a mouse that was down when the tab was left plays nothing by hovering" {
  tab = open_page()
  tab.point_at(css(board), white_key_x(tab, 0), 110.0)
  tab.pointer_down()
  tab.hide()
  tab.show()
  tab.point_at(css(board), white_key_x(tab, 4), 110.0)
  expect recent(tab) == ["C"] and keys_down(tab).is_empty()
}

test "a finger that's left on a key spends no note of the next attempt" {
  tab = open_page()
  tab.click("Challenges")
  tab.finger_down(css(board), white_key_x(tab, 4), 110.0)
  expect tab.texts(css(".spent")) == ["G"]
  tab.click("Try again")
  tab.finger_move(css(board), white_key_x(tab, 4), 105.0)
  expect tab.texts(css(".spent")).is_empty()
}

type Holder = letter | mouse | finger

fn hold(tab: BrowserTab, holder: Holder) {
  match holder {
    :letter => tab.key_down("g")
    :mouse => {
      tab.point_at(css(board), white_key_x(tab, 4), 110.0)
      tab.pointer_down()
    }
    :finger => tab.finger_down(css(board), white_key_x(tab, 4), 110.0)
  }
}

// All that a holder can do without being pressed again.
fn stir_and_let_go(tab: BrowserTab, holder: Holder) {
  for position in [4, 5] {
    match holder {
      :letter => tab.key_repeat("g")
      :mouse => tab.point_at(css(board), white_key_x(tab, position), 105.0)
      :finger => tab.finger_move(css(board), white_key_x(tab, position), 105.0)
    }
  }

  match holder {
    :letter => tab.key_up("g")
    :mouse => tab.pointer_up()
    :finger => tab.finger_up()
  }
}

test "after any interruption, only a new press strikes a key or stops the page's playing" {
  set_time_limit(300s)
  holder = Holder.all[each(0..Holder.all.size)]
  (activity, button) = each(
    ("Free play", "Start over"),
    ("Free play", "Greensleeves"),
    ("Free play", "Replay 3 semitones higher"),
    ("Free play", bring_back),
    ("Free play", "Challenges"),
    ("Challenges", "Try again"),
    ("Challenges", "Show me"),
    ("Challenges", "Another key"),
    ("Challenges", "The Ghost"),
    ("Challenges", "Free play"),
  )

  tab = open_page()
  play(tab, "a")
  tab.click("Start over")
  tab.click(activity)
  hold(tab, holder)
  wait(100ms)
  expect keys_down(tab) == ["G"]
  tab.press_in(button, "enter")

  (presses, playing) = (pressed().size, keys_down(tab))
  stir_and_let_go(tab, holder)
  expect pressed().size == presses and keys_down(tab) == playing
  hold(tab, holder)
  expect pressed().size == presses + 1 and keys_down(tab) == ["G"]
}

test "a white key that has the focus doesn't cover the black key beside it" {
  tab = open_page()
  tab.press_in("D4", "enter")
  tab.point_at(css(board), tab.bounding_box(css(board)).width * 0.12, 30.0)
  expect tab.texts(css(".key:hover b")) == ["C♯"]
}

fn label(pitch: Pitch) -> Text { "{notes.name(notes.note_of(pitch))}{pitch / 12 - 1}" }

test "the key that's drawn under the pointer is the one it would play, whichever has the focus" {
  set_time_limit(300s)
  tab = open_page()
  size = tab.bounding_box(css(board))
  for focused in keys.all {
    tab.press_in(label(focused.pitch), "enter")
    for (across, down) in [(0.1, 30.0), (0.5, 30.0), (0.9, 30.0), (0.1, 80.0), (0.9, 80.0)] {
      x = focused.left + focused.width * across
      tab.point_at(css(board), size.width * x / 100.0, size.height * down / 100.0)
      expect tab.attribute(css(".key:hover"), "aria-label") == keys.at(x, down).map(label)
    }
  }
}
