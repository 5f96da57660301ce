import test_tabs { BoundingBox, BrowserTab, css, wait }
import ./playing {
  Ear, click_ruler, go_to_note, headline, open_page, play, play_the_passage, use_few_frames,
}
import ./speaker { Speaker }

with test_tabs, Speaker = Ear {}

// Whether there's a match, and each is whole in the window and clear of the keyboard.
fn is_in_view(tab: BrowserTab, selector: Str, size: (Int, Int)) -> Bool {
  (boxes, keyboard) = (tab.bounding_boxes(css(selector)), tab.bounding_box(css(".keyboard")))
  not boxes.is_empty() and boxes.all(box => {
    (right, bottom) = (box.x + box.width, box.y + box.height)
    0.0 <= box.x < right <= F64(size.0)
      and 0.0 <= box.y < bottom <= F64(size.1)
      and (bottom <= keyboard.y
        or keyboard.y + keyboard.height <= box.y
        or keyboard.x + keyboard.width <= box.x)
  })
}

fn open_at(size: (Int, Int)) -> BrowserTab {
  tab = open_page()
  tab.set_reduced_motion(true)
  tab.resize(size.0, size.1)
  tab.scroll_by(css("html"), 0.0, -5000.0)
  tab
}

test "the throne, the controls for looking back and a coronation's list are in view together" {
  set_time_limit(120s)
  size = each((1280, 800), (390, 800))
  tab = open_at(size)
  use_few_frames(tab)
  (keyboard, activities) =
    (tab.bounding_box(css(".keyboard")), tab.bounding_box(css(".activities")))
  play_the_passage(tab)
  go_to_note(tab, 8)
  for part in [".throne", ".looking-back", ".look-back :is(input, button)", ".own button"] {
    expect is_in_view(tab, part, size)
  }

  // Nothing has moved from under a finger.
  expect tab.bounding_box(css(".keyboard")) == keyboard
  expect tab.bounding_box(css(".activities")).y == activities.y
  expect not tab.overflows_horizontally(css("html"))

  click_ruler(tab, "G major")
  for part in [".throne", ".look-back :is(input, button)", ".own button", ".why :is(h4, li)"] {
    expect is_in_view(tab, part, size)
  }
}

test "on a phone held either way, the keyboard hides neither the supporters nor the volume" {
  set_time_limit(120s)
  tab = open_at((844, 390))
  use_few_frames(tab)
  play(tab, "a:2 d g a:2")
  wait(3s)
  for size in [(844, 390), (667, 375), (932, 430), (568, 320), (390, 800), (320, 568)] {
    tab.resize(size.0, size.1)
    for part in [".throne", ".is-supporter .head", ".is-supporter .points", ".volume input"] {
      expect is_in_view(tab, part, size)
    }

    expect not tab.overflows_horizontally(css("html"))
  }
}

// The shortest crown, which stands on a key's name.
const crown_height = 9.6

fn are_apart(a: BoundingBox, b: BoundingBox) -> Bool {
  a.x + a.width <= b.x or b.x + b.width <= a.x or a.y + a.height <= b.y or b.y + b.height <= a.y
}

fn is_inside(a: BoundingBox, b: BoundingBox) -> Bool {
  b.x <= a.x <= b.x + b.width - a.width and b.y <= a.y <= b.y + b.height - a.height
}

test "each number is whole on its own key, and hides no name, letter or crown" {
  set_time_limit(120s)
  (typed, title) = each(("u:4 s f y u:4", "B♭ Mixolydian"), ("s:4 f h j h f s:4", "D Dorian"))
  tab = open_at((1280, 800))
  use_few_frames(tab)
  play(tab, typed)
  wait(3s)
  expect headline(tab) == "{title} rules"
  for size in [(1280, 800), (390, 800), (844, 390), (360, 640), (568, 320)] {
    tab.resize(size.0, size.1)
    (home, name) = (tab.bounding_boxes(css(".home"))[0], tab.bounding_boxes(css(".home b"))[0])
    crown = BoundingBox { ..name, y: name.y - crown_height, height: crown_height }
    expect is_inside(crown, home)

    marks = tab.bounding_boxes(css(".key :is(b, small)")) + [crown]
    black_keys = tab.bounding_boxes(css(".key.black"))
    numbered = tab.bounding_boxes(css(".key:has(.step)"))
    expect numbered.size == 10
    for at, number in tab.bounding_boxes(css(".key .step")) {
      expect number.height >= 17.0 and is_inside(number, numbered[at])
      expect marks.all(mark => are_apart(number, mark))
      expect black_keys.all(black => black == numbered[at] or are_apart(number, black))
    }
  }
}

test "the scale's button is in view with the throne and the keyboard, and covers nobody" {
  set_time_limit(120s)
  tab = open_at((1280, 800))
  use_few_frames(tab)
  play_the_passage(tab)
  for place in ["Free play", "Previous note", "Challenges"] {
    tab.click(place)
    wait(3s)
    for size in [(390, 800), (844, 390), (1280, 800)] {
      tab.resize(size.0, size.1)
      tab.scroll_by(css("html"), 0.0, -5000.0)
      expect is_in_view(tab, ".hear-scale, .throne", size)
      (button, keyboard) =
        (tab.bounding_box(css(".hear-scale")), tab.bounding_box(css(".keyboard")))
      expect keyboard.y + keyboard.height <= F64(size.1)
      for other in tab.bounding_boxes(css(".throne, .head, .looking-back")) {
        expect are_apart(button, other)
      }
    }
  }
}

test "with ten performances aside, each can be scrolled clear of the keyboard and chosen" {
  set_time_limit(300s)
  size = each((1280, 800), (390, 800), (844, 390))
  tab = open_at(size)
  use_few_frames(tab)
  for _ in 0..10 {
    play(tab, "u:4 s f y u:4")
    tab.click("Start over")
  }

  expect tab.count(css(".earlier button")) == 9 and not tab.overflows_horizontally(css("html"))
  for position in 1..=9 {
    button = ".earlier :nth-child({position})"
    tab.focus(css(button))
    expect is_in_view(tab, button, size)
  }

  tab.click(css(".earlier :last-child"))
  expect headline(tab) == "B♭ Mixolydian rules"
}

fn is_in_the_line(tab: BrowserTab, selector: Str) -> Bool {
  (frame, ruler) = (tab.bounding_box(css(".line")), tab.bounding_box(css(selector)))
  frame.y <= ruler.y and ruler.y + ruler.height <= frame.y + frame.height
}

test "a long line keeps the marked ruler in view, without moving the page" {
  set_time_limit(120s)
  tab = open_at((320, 800))
  use_few_frames(tab)

  // Going round the chords of C, E and A♭ crowns more rulers than the line has room for.
  play(tab, "d g a:6 a:6 y j d:6 d:6 a e y:6 y:6 ".repeat(4))
  expect not is_in_the_line(tab, ".line li:first-child")

  controls = tab.bounding_box(css(".look-back"))
  for note in [4, 24, 48, 8] {
    go_to_note(tab, note)
    wait(250ms)
    expect is_in_the_line(tab, ".own [aria-current=true]")
    expect tab.bounding_box(css(".look-back")) == controls
  }

  tab.click("Back to now")
  wait(250ms)
  expect is_in_the_line(tab, ".line li:last-child")
}
