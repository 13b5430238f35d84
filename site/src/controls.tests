// The buttons in the bar of controls stay where the player last found them.
import test_tabs { BrowserTab, open_tab }
import ./player { Ear, status, strike, tally }
import ./speaker { Speaker }

with test_tabs, Speaker = Ear {}

fn open_song_1() -> BrowserTab {
  tab = open_tab("/#1")
  (width, height) = each((1280, 800), (360, 640))
  tab.resize(width, height)
  tab
}

fn click_where_undo_is(tab: BrowserTab, times: Int) {
  undo = tab.bounding_box("Undo")
  tab.point_at("Undo", undo.width / 2.0, undo.height / 2.0)
  for _ in 0..times {
    tab.pointer_down()
    tab.pointer_up()
  }
}

test "three clicks in one place undo three strikes of a finished song" {
  tab = open_song_1()
  strike(tab, "E3 E3 D1 C1")
  tab.click("Hint")
  expect status(tab) == "Hint: par is out of reach from here. Undo 3 strikes."
  click_where_undo_is(tab, 3)
  expect tally(tab)[0] == "1"
}

test "two clicks in one place undo par, and ask for no hint" {
  tab = open_song_1()
  strike(tab, "E8 E3")
  click_where_undo_is(tab, 2)
  expect tally(tab) == ["0", "2", "2"]
  expect status(tab) == "The tune begins on E. Strike one of its levers."
}
