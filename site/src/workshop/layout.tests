// The workshop has to fit a small phone, and work there by touch.
import test_tabs { BrowserTab, css, open_tab }
import ../helpers/drafts { report }
import ../helpers/player { Ear, click_all }
import ../helpers/samples { longest_peal }
import ../helpers/screens { is_inside, open_device, open_phone, window_box }
import ../speaker { Speaker }

with test_tabs, Speaker = Ear {}

fn start_from_longest_peal(width: Int, height: Int, has_touch: Bool) -> BrowserTab {
  tab = open_device(longest_peal, has_touch, size: (width, height))
  tab.set_reduced_motion(true)
  click_all(tab, ["Workshop", css(".opening button"), "Make the machine by hand"])
  tab
}

// The report and `part` have to be in view together, and nothing may cover the report.
fn check_report_beside(tab: BrowserTab, part: Str) {
  (scroller, bar) = (tab.bounding_box(css(".scroller")), tab.bounding_box(css(".report")))
  box = tab.bounding_box(part)
  expect is_inside(bar, scroller) and is_inside(box, scroller) and not box.overlaps(bar)
  expect not tab.bounding_boxes(css(".toast")).any(notice => notice.overlaps(bar))
}

test "the largest draft fits from side to side, with controls that a finger can hit" {
  set_time_limit(120s)
  tab = start_from_longest_peal(360, 640, has_touch: each(false, true))
  expect tab.count(css(".note")) == 48 and tab.count(css(".notch")) == 32
  expect tab.count(css(".lever")) == 33
  for (width, height) in [(360, 640), (600, 640), (601, 700), (761, 761), (861, 861), (1280, 720)] {
    tab.resize(width, height)
    window = window_box(width, height)
    dialog = tab.bounding_box(css("dialog"))
    expect is_inside(dialog, window) and is_inside(tab.bounding_box(css(".scroller")), dialog)
    expect not tab.overflows_horizontally(css("html, dialog, .scroller"))
    for control in tab.bounding_boxes(css("dialog :is(button, input, select)")) {
      expect min(control.width, control.height) >= 24.0
      expect control.x >= dialog.x and control.x + control.width <= dialog.x + dialog.width
    }
  }
}

test "every note, notch and lever of it can be reached, and the report stays in view" {
  set_time_limit(5m)
  (width, height, has_touch) = each((360, 640, true), (1280, 720, false))
  tab = start_from_longest_peal(width, height, has_touch)
  expect report(tab) == "Par 8, in 2 ways." and tab.is_disabled("Add a notch")
  var parts = List.filled_by(48, i => ".note:nth-child({i + 1})")
  parts += List.filled_by(32, i => ".notch:nth-child({i + 1})")
  parts += List.filled_by(33, i => "#levers > :nth-child({i / 3 + 1}) > :nth-child({i % 3 + 2})")
  for part in parts {
    if has_touch { tab.tap(css(part)) } else { tab.click(css(part)) }
    expect tab.attribute(css(part), "aria-pressed") == "true"
  }

  // Replacing a draft that has been changed brings up a notice too.
  tab.type("Title", "Mine")
  click_all(tab, [css(".opening button"), "Notch 32: B", "Leave the notch bare"])
  expect report(tab) == "Par 9, in 4 ways."
  for part in ["Notch 32: bare", "Leave the notch bare"] { check_report_beside(tab, part) }

  tab.click("Lever low G +1")
  for part in ["Lever low G +1", "Turn 2 notches"] { check_report_beside(tab, part) }

  expect is_inside(
    tab.bounding_box(css("dialog [aria-label=Mute]")),
    tab.bounding_box(css("dialog")),
  )
}

test "the report doesn't hide the pinsmith's progress on a small phone" {
  set_time_limit(120s)
  tab = open_tab("/#1")
  tab.resize(360, 640)
  click_all(tab, ["Workshop", "Start from Hot Cross Buns", "Pin the drum"])
  progress = tab.bounding_box(css("progress"))
  expect is_inside(progress, tab.bounding_box(css(".scroller")))
  expect not progress.overlaps(tab.bounding_box(css(".report")))
}

test "nothing covers Pin the drum on a small phone, for someone who has only tapped out a tune" {
  set_time_limit(120s)
  tab = open_phone("/", has_touch: each(false, true))
  click_all(tab, ["Workshop", "Add E", "Add D", "Add C", "Add E", "Add D", "Add C"])
  expect tab.count(css(".report, .marked")) == 0
  expect is_inside(tab.bounding_box("Pin the drum"), tab.bounding_box(css(".scroller")))
  tab.click("Pin the drum")
  progress = tab.bounding_box(css("progress"))
  expect is_inside(progress, tab.bounding_box(css(".scroller")))
  expect not progress.overlaps(tab.bounding_box(css(".order button")))
}
