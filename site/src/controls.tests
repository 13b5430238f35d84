// The buttons in the bar of controls stay where the player last found them.
import test_tabs { BoundingBox, BrowserTab, css, open_tab, wait }
import ./helpers/player { Ear, status, strike, tally }
import ./helpers/screens { open_device }
import ./speaker { Speaker }

with test_tabs, Speaker = Ear {}

fn open_song_1() -> BrowserTab {
  tab = open_tab("/#1")
  (width, height) = each((1280, 800), (360, 640))
  tab.resize(width, height)
  tab
}

fn click_where_undo_is(tab: BrowserTab, times: Int) {
  undo = tab.bounding_box("Undo")
  tab.point_at("Undo", undo.width / 2.0, undo.height / 2.0)
  for _ in 0..times {
    tab.pointer_down()
    tab.pointer_up()
  }
}

test "three clicks in one place undo three strikes of a finished song" {
  tab = open_song_1()
  strike(tab, "E3 E3 D1 C1")
  tab.click("Hint")
  expect status(tab) == "Hint: par is out of reach from here. Undo 3 strikes."
  click_where_undo_is(tab, 3)
  expect tally(tab)[0] == "1"
}

test "two clicks in one place undo par, and ask for no hint" {
  tab = open_song_1()
  strike(tab, "E8 E3")
  click_where_undo_is(tab, 2)
  expect tally(tab) == ["0", "2", "2"]
  expect status(tab) == "The tune begins on E. Strike one of its levers."
}

// These have each of the layouts in controls.css, and they're short enough to scroll or have room
// to spare.
const windows: List<(Int, Int)> = [
  (320, 568), (320, 1400), (360, 640), (500, 900), (520, 560), (560, 1400), (700, 1200), (761, 761),
  (780, 1200), (844, 340), (900, 1200), (1280, 800), (1920, 1080),
]

// Where Hint, Undo and Start over are in each window. Nothing else that can be pressed may be
// there.
fn places(tab: BrowserTab) -> List<List<BoundingBox>> {
  windows.map(((width, height)) => {
    tab.resize(width, height)
    boxes = ["Hint", "Undo", "Start over"].map(label => tab.bounding_box(label))
    controls = tab.bounding_boxes(css(".controls :is(button, a)"))
    for box in boxes {
      expect controls.filter(other => other.overlaps(box)) == [box]
    }

    boxes
  })
}

test "in any window, Hint, Undo and Start over keep their places however the game stands" {
  set_time_limit(5m)
  (address, has_touch) =
    each(("/#1", false), ("/#1", true), ("/#E2D2C4E2D2C4/D.C...../C1C2D1D4E3E8/", false))
  tab = open_device(address, has_touch)
  tab.set_reduced_motion(true)
  at_first = places(tab)
  for (keys, said) in [
    ("e", "3 of 6"),
    ("e w a", "The tune was over"),
    ("backspace q", "Rung in 4"),
    ("2", "Hint: par is out of reach"),
    ("shift+backspace d e", "Par!"),
  ] {
    for key in keys.words() { tab.press(key) }

    // The peal has ended by then, so Listen has its longest label.
    wait(10s)
    expect status(tab).starts_with(said)
    for index, boxes in places(tab) {
      expect (windows[index], boxes) == (windows[index], at_first[index])
    }
  }

  expect tab.is_disabled("Hint")
}
