// A player has to see the tune, the drum and the levers together.
import test_tabs { BoundingBox, BrowserTab, css, open_tab, wait }
import ./player { Ear, status, strike }
import ./speaker { Speaker }

with test_tabs, Speaker = Ear {}

const longest_peal = "/#E1F1B2E3b1c1A3D3b3B1a1F2F2D1B2c3g3c2B2D2C3b3D3G1b2a2B3F4B4c2E4b3c4A1b2E4B4a3F1D3A1B2c2g1c2B2D3C4"
  + "/FB.EbcA.b.Ba..FDBcgcBDC.DG..b..B"
  + "/g1g7g9a2a4a9b2b3b7C4C8C9D3D6D8E2E7E8F1F8F9G1G5G8A3A7A8B3B5B8c4c6c9"
  + "/The%20Longest%20Peal%20That%20the%20Tower%20Has%20Rung"

data Screen { tab: BrowserTab, window: BoundingBox }

fn Screen.new(address: Str, width: Int, height: Int) -> Screen {
  tab = open_tab(address)
  tab.set_reduced_motion(true)
  tab.resize(width, height)
  Screen { tab, window: BoundingBox { x: 0.0, y: 0.0, width: F64(width), height: F64(height) } }
}

// A browser scrolls by whole pixels, so this allows half of one.
fn is_inside(inner: BoundingBox, outer: BoundingBox) -> Bool {
  inner.x >= outer.x - 0.5
    and inner.y >= outer.y - 0.5
    and inner.x + inner.width <= outer.x + outer.width + 0.5
    and inner.y + inner.height <= outer.y + outer.height + 0.5
}

// The machine, and ten notes of the tune from `first` on, have to be in view and uncovered.
fn Screen.check(self, first: Size) {
  var taken = List<BoundingBox>()
  for part in [".masthead", ".tune", ".listen", ".tally", ".wheel", ".keyboard", ".controls"] {
    box = @tab.bounding_box(css(part))
    expect (part, is_inside(box, @window)) == (part, true)
    expect (part, taken.any(other => other.overlaps(box))) == (part, false)
    taken.push(box)
  }

  keyboard = @tab.bounding_box(css(".keyboard"))
  for lever in @tab.bounding_boxes(css(".baton")) {
    expect is_inside(lever, keyboard) and min(lever.width, lever.height) >= 24.0
  }

  expect not @tab.overflows_horizontally(css("html, .controls"))
  for pin in @tab.bounding_boxes(css(".pin")) { expect pin.width >= 14.0 }

  tune = @tab.bounding_box(css(".tune"))
  notes = @tab.bounding_boxes(css(".tune li"))
  for place in first..min(first + 10, notes.size) { expect is_inside(notes[place], tune) }
}

fn Screen.check_at_rest(self) {
  wait(5s)
  @check(@tab.count(css(".rung .bead")))
}

test "song 12 can be played to par on a small phone, with no scrolling" {
  set_time_limit(120s)
  screen = Screen("/#12", 360, 640)
  for _ in 0..13 {
    screen.tab.press("2")
    screen.check_at_rest()
    screen.tab.click(css(".hinted"))
  }

  expect status(screen.tab).starts_with("Par!")
}

test "so can the largest puzzle, there and on a small laptop" {
  set_time_limit(120s)
  (width, height) = each((360, 640), (1280, 720))
  screen = Screen(longest_peal, width, height)
  for lever in "E7 D8 F9 b7 a4 c6 E7 A7".words() {
    screen.check_at_rest()
    strike(screen.tab, lever)
  }

  expect status(screen.tab) == "Par! Nobody can ring it in fewer than 8 strikes."
}
