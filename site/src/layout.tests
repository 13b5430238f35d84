// A player has to see the tune, the drum and the levers together.
import random
import test_tabs { BoundingBox, BrowserTab, css, open_tab, wait }
import ./bell { Bell }
import ./helpers/player { Ear, status, strike }
import ./helpers/samples { longest_peal }
import ./helpers/screens { is_inside, open_device, window_box }
import ./speaker { Speaker }

with test_tabs, Speaker = Ear {}

data Screen { tab: BrowserTab, window: BoundingBox }

fn Screen.new(tab: BrowserTab, width: Int, height: Int) -> Screen {
  tab.set_reduced_motion(true)
  tab.resize(width, height)
  Screen { tab, window: window_box(width, height) }
}

// The machine, and ten notes of the tune from `first` on, have to be in view and uncovered.
fn Screen.check(self, first: Size) {
  parts =
    @tab.bounding_boxes(css(".masthead, .listen, .tally, .tune, .wheel, .keyboard, .controls"))
  [_, _, _, tune, _, keyboard, _] = parts else panic("a part of the page is missing")
  for index, part in parts {
    expect is_inside(part, @window)
    expect parts[..index].filter(other => other.overlaps(part)) == []
  }

  for lever in @tab.bounding_boxes(css(".baton")) {
    expect is_inside(lever, keyboard) and min(lever.width, lever.height) >= 24.0
  }

  expect not @tab.overflows_horizontally(css("html, .controls"))
  for pin in @tab.bounding_boxes(css(".pin")) { expect pin.width >= 14.0 }

  notes = @tab.bounding_boxes(css(".tune li"))
  for place in first..min(first + 10, notes.size) { expect is_inside(notes[place], tune) }
}

fn Screen.check_at_rest(self) {
  wait(5s)
  @check(@tab.count(css(".rung .bead")))
}

test "song 12 can be played to par on a small phone, with no scrolling" {
  set_time_limit(120s)
  screen = Screen(open_tab("/#12"), 360, 640)
  for _ in 0..13 {
    screen.tab.press("2")
    screen.check_at_rest()
    screen.tab.click(css(".hinted"))
  }

  expect status(screen.tab).starts_with("Par!")
}

test "so can the largest puzzle, there and on a small laptop" {
  set_time_limit(120s)
  (width, height) = each((360, 640), (1280, 720))
  screen = Screen(open_tab(longest_peal), width, height)
  for lever in "E7 D8 F9 b7 a4 c6 E7 A7".words() {
    screen.check_at_rest()
    strike(screen.tab, lever)
  }

  expect status(screen.tab) == "Par! Nobody can ring it in fewer than 8 strikes."
}

// The least that are promised, those on each side of a change of layout, and some at random.
fn windows() -> List<(Int, Int)> {
  var sizes: List<(Int, Int)> = [(640, 640), (760, 760), (761, 761), (860, 860), (2560, 720)]
  for height in [640, 701, 799, 800, 860, 1400] { sizes.push((360, height)) }
  for height in [720, 740, 741, 859, 860] { sizes.push((1280, height)) }

  var rng = random.new(1)
  for _ in 0..3 {
    width = 360 + rng.below(600)
    sizes.push((width, max(width, 640) + rng.below(200)))
    sizes.push((1280 + rng.below(700), 720 + rng.below(300)))
  }

  sizes
}

fn check_every_window(tab: BrowserTab, first: Size) {
  for (width, height) in windows() { Screen(tab, width, height).check(first) }
}

test "a puzzle of any shape fits every promised window, however the game stands" {
  set_time_limit(10m)
  (notes, bells, has_touch) =
    each((48, 11, false), (48, 11, true), (48, 1, false), (28, 6, true), (17, 11, true))
  levers = Bell.all[11 - bells..].map(bell => "{bell.letter}6{bell.letter}7{bell.letter}9").join("")

  // A touch screen gets larger text and buttons.
  tab = open_device("/#{"c1".repeat(notes)}/{"c".repeat(32)}/{levers}/{"W".repeat(40)}", has_touch)
  check_every_window(tab, 0)
  strike(tab, "c9")
  check_every_window(tab, 10)

  // A note after the end gets the longest message.
  strike(tab, "c9".repeat(notes / 10))
  expect status(tab).starts_with("The tune was over")
  check_every_window(tab, notes)
}

test "every song fits a small phone and a small laptop, with its tip" {
  set_time_limit(120s)
  (width, height) = each((360, 640), (1280, 720))
  screen = Screen(open_tab("/"), width, height)
  for number in 1..=12 {
    screen.tab.visit("/#{number}")
    screen.check(0)
  }
}

test "the medal and Next tune fit too" {
  set_time_limit(120s)
  tab = open_tab("/#1")
  strike(tab, "E3 E3 D1 C1")
  check_every_window(tab, 0)
}

test "the player can look through the tune, and any move brings it back to where the game is" {
  set_time_limit(120s)
  screen = Screen(open_tab(longest_peal), 360, 640)
  tab = screen.tab
  strike(tab, "E7 D8")

  // The first of these strikes is wrong at once, and the second is right.
  for (label, first) in [
    ("Strike low G, 9 notches", 12),
    ("Undo", 12),
    ("Strike F, 9 notches", 21),
    ("Undo", 12),
    ("Start over", 0),
  ] {
    tab.scroll_by(css(".tune"), 2000.0, 0.0)
    screen.check(39)
    tab.click(label)
    screen.check(first)
    wait(5s)
    screen.check(first)
  }
}

test "the tune keeps up with Listen and comes back after it, and keeps up with the peal" {
  set_time_limit(120s)
  screen = Screen(open_tab(longest_peal), 360, 640)
  screen.tab.click("Listen")

  // The first 20 notes last for 40 half beats of 220ms.
  wait(8900ms)
  screen.check(20)
  wait(20s)
  screen.check(0)
  strike(screen.tab, "E7 D8 F9 b7 a4 c6 E7 A7")
  wait(60s)
  screen.tab.click("Ring again")
  wait(400ms + 8900ms)
  screen.check(20)
}

test "a notice covers no part of the game, nor Mute" {
  set_time_limit(120s)
  tab = open_device("/#99", has_touch: each(false, true))

  // This has the shortest heading above its tune.
  tab.visit("/#12")
  for (width, height) in [(360, 640), (761, 761), (1280, 720)] {
    screen = Screen(tab, width, height)
    notice = tab.bounding_box(css(".toast"))
    parts = css("[aria-label=Mute], .listen, .tally, .tune, .wheel, .keyboard, .controls")
    expect is_inside(notice, screen.window)
    expect tab.bounding_boxes(parts).filter(part => part.overlaps(notice)) == []
  }
}

test "the largest song fits a phone and a small laptop, with no lever under the controls" {
  tab = open_tab("/#12")
  for (width, height) in [(390, 800), (1366, 660)] {
    tab.resize(width, height)
    expect not tab.overflows_horizontally(css("html"))
    levers = tab.bounding_box(css(".keyboard"))
    expect levers.y + levers.height <= tab.bounding_box(css(".controls")).y
  }
}

test "a lever that's reached by Tab isn't hidden under the controls" {
  tab = open_tab("/#12")
  tab.resize(1280, 560)
  tab.focus("Strike low G, 3 notches")
  tab.press("tab")
  expect tab.is_focused("Strike low G, 6 notches")
  expect not tab.bounding_box(css(":focus")).overlaps(tab.bounding_box(css(".controls")))
}

test "in any window, Tab brings each control of the largest puzzle into full view" {
  set_time_limit(120s)
  levers = Bell.all.map(bell => "{bell.letter}1{bell.letter}2{bell.letter}3").join("")
  tab = open_tab("/#{"C1".repeat(48)}/{".".repeat(32)}/{levers}/{"W".repeat(40)}")
  (width, height) = each((320, 568), (390, 800), (740, 360), (800, 600), (1280, 800))
  tab.resize(width, height)

  // The masthead's four buttons, Listen, the tune if it scrolls, and 33 levers come before the bar.
  stops = if width == 320 or height == 360 { 39 } else { 38 }
  for _ in 0..stops {
    tab.press("tab")
    focused = tab.bounding_box(css(":focus"))
    expect 0.0 <= focused.y and focused.y + focused.height <= tab.bounding_box(css(".controls")).y
  }

  tab.press("tab")
  expect tab.is_focused("Hint")
}
