// The workshop has to work by touch on a small phone, and by keyboard alone.
import test_tabs { BrowserTab, css, open_tab, wait }
import ./helpers/drafts { drafted_drum, drafted_levers, drafted_tune, report }
import ./helpers/player { Ear, click_all, press_all, strike, tally }
import ./helpers/samples { longest_peal }
import ./helpers/screens { is_inside, open_device, open_phone, window_box }
import ./speaker { Speaker }

with test_tabs, Speaker = Ear {}

fn start_from_longest_peal(width: Int, height: Int, has_touch: Bool) -> BrowserTab {
  tab = open_device(longest_peal, has_touch, size: (width, height))
  tab.set_reduced_motion(true)
  click_all(tab, ["Workshop", css(".opening button"), "Make the machine by hand"])
  tab
}

// The report and `part` have to be in view together, and nothing may cover the report.
fn check_report_beside(tab: BrowserTab, part: Str) {
  (scroller, bar) = (tab.bounding_box(css(".scroller")), tab.bounding_box(css(".report")))
  box = tab.bounding_box(part)
  expect is_inside(bar, scroller) and is_inside(box, scroller) and not box.overlaps(bar)
  expect not tab.bounding_boxes(css(".toast")).any(notice => notice.overlaps(bar))
}

test "the largest draft fits from side to side, with controls that a finger can hit" {
  set_time_limit(120s)
  tab = start_from_longest_peal(360, 640, has_touch: each(false, true))
  expect tab.count(css(".note")) == 48 and tab.count(css(".notch")) == 32
  expect tab.count(css(".lever")) == 33
  for (width, height) in [(360, 640), (600, 640), (601, 700), (761, 761), (861, 861), (1280, 720)] {
    tab.resize(width, height)
    window = window_box(width, height)
    dialog = tab.bounding_box(css("dialog"))
    expect is_inside(dialog, window) and is_inside(tab.bounding_box(css(".scroller")), dialog)
    expect not tab.overflows_horizontally(css("html, dialog, .scroller"))
    for control in tab.bounding_boxes(css("dialog :is(button, input, select)")) {
      expect min(control.width, control.height) >= 24.0
      expect control.x >= dialog.x and control.x + control.width <= dialog.x + dialog.width
    }
  }
}

test "every note, notch and lever of it can be reached, and the report stays in view" {
  set_time_limit(5m)
  (width, height, has_touch) = each((360, 640, true), (1280, 720, false))
  tab = start_from_longest_peal(width, height, has_touch)
  expect report(tab) == "Par 8, in 2 ways." and tab.is_disabled("Add a notch")
  var parts = List.filled_by(48, i => ".note:nth-child({i + 1})")
  parts += List.filled_by(32, i => ".notch:nth-child({i + 1})")
  parts += List.filled_by(33, i => "#levers > :nth-child({i / 3 + 1}) > :nth-child({i % 3 + 2})")
  for part in parts {
    if has_touch { tab.tap(css(part)) } else { tab.click(css(part)) }
    expect tab.attribute(css(part), "aria-pressed") == "true"
  }

  // Replacing a draft that has been changed brings up a notice too.
  tab.type("Title", "Mine")
  click_all(tab, [css(".opening button"), "Notch 32: B", "Leave the notch bare"])
  expect report(tab) == "Par 9, in 4 ways."
  for part in ["Notch 32: bare", "Leave the notch bare"] { check_report_beside(tab, part) }

  tab.click("Lever low G +1")
  for part in ["Lever low G +1", "Turn 2 notches"] { check_report_beside(tab, part) }

  expect is_inside(
    tab.bounding_box(css("dialog [aria-label=Mute]")),
    tab.bounding_box(css("dialog")),
  )
}

// Presses Tab until `label` has the focus, and then Enter.
fn press_by_keys(tab: BrowserTab, label: Str) {
  reach_by_keys(tab, label)
  tab.press("enter")
}

fn reach_by_keys(tab: BrowserTab, label: Str) {
  for _ in 0..70 {
    if tab.is_focused(label) { return }
    tab.press("tab")
  }

  panic("Tab never comes to {label}")
}

test "a puzzle can be made and kept by keyboard alone" {
  set_time_limit(120s)
  tab = open_tab("/#1")
  for label in ["Workshop", "Start from Hot Cross Buns"] { press_by_keys(tab, label) }

  reach_by_keys(tab, "Note 1: E, 2 half beats")
  press_all(tab, ["right", "right", "right", "enter"])
  for label in [
    "Insert a note before it",
    "Change the note to G",
    "6 half beats",
    "Done",
    "Make the machine by hand",
  ] {
    press_by_keys(tab, label)
  }

  reach_by_keys(tab, "Notch 1: D")
  press_all(tab, ["end", "enter"])
  press_by_keys(tab, "Remove the notch")
  reach_by_keys(tab, "Add a lever to low G")
  press_all(tab, ["end", "left", "left", "left", "enter"])
  press_by_keys(tab, "Turn 4 notches")
  expect drafted_tune(tab) == "E2 D2 C4 G6 E2 D2 C4" and drafted_drum(tab) == "D.C...."
  expect drafted_levers(tab) == "C1 C2 D1 D4 E3 E8 G4"
  press_by_keys(tab, "Keep this machine")
  expect tab.address() == "/#E2D2C4G6E2D2C4/D.C..../C1C2D1D4E3E8G4/Hot%20Cross%20Buns"
}

test "keys don't reach the game, even after the workshop's focused button is disabled or gone" {
  set_time_limit(120s)
  tab = open_tab("/#1")

  // This moves the test to Chromium, which takes the focus from such a button.
  tab.set_reduced_motion(true)
  strike(tab, "E3")
  click_all(tab, ["Workshop", "Add C"])
  click_all(
    tab,
    each(["Clear"][..], ["Clear", "Bring it back"][..], [css(".note"), "Remove the note"][..]),
  )
  wait(1s)
  for key in ["backspace", "shift+backspace", "e", "e"] {
    tab.press(key)
    expect tally(tab)[0] == "1"
  }
}

test "the report doesn't hide the pinsmith's progress on a small phone" {
  set_time_limit(120s)
  tab = open_tab("/#1")
  tab.resize(360, 640)
  click_all(tab, ["Workshop", "Start from Hot Cross Buns", "Pin the drum"])
  progress = tab.bounding_box(css("progress"))
  expect is_inside(progress, tab.bounding_box(css(".scroller")))
  expect not progress.overlaps(tab.bounding_box(css(".report")))
}

test "nothing covers Pin the drum on a small phone, for someone who has only tapped out a tune" {
  set_time_limit(120s)
  tab = open_phone("/", has_touch: each(false, true))
  click_all(tab, ["Workshop", "Add E", "Add D", "Add C", "Add E", "Add D", "Add C"])
  expect tab.count(css(".report, .marked")) == 0
  expect is_inside(tab.bounding_box("Pin the drum"), tab.bounding_box(css(".scroller")))
  tab.click("Pin the drum")
  progress = tab.bounding_box(css("progress"))
  expect is_inside(progress, tab.bounding_box(css(".scroller")))
  expect not progress.overlaps(tab.bounding_box(css(".order button")))
}
