// Each press on a lever or a workshop bell counts once.
import test_tabs { BrowserTab, css, open_blank_tab, wait }
import ./player { Ear, drafted_tune, heard, marks, status, tally }
import ./speaker { Speaker }

with test_tabs, Speaker = Ear {}

const slow_bells = "/#C8D8E8C8D8E8/............/C9D9E9/Slow%20Bells"

fn open_phone(address: Str) -> BrowserTab {
  tab = open_blank_tab()
  tab.add_touch_screen()
  tab.resize(360, 640)
  tab.visit(address)
  tab
}

fn land(tab: BrowserTab, target: Str, finger: Int = 1) {
  tab.finger_down(target, 20.0, 16.0, finger: finger)
}

fn rest_thumb(tab: BrowserTab, finger: Int) {
  tab.finger_down(css("body"), 2.0, 300.0, finger: finger)
}

fn tap_overlapping(tab: BrowserTab, first: Str, second: Str) {
  land(tab, first, finger: 1)
  wait(60ms)
  land(tab, second, finger: 2)
  wait(20ms)
  tab.finger_up(finger: 1)
  tab.finger_up(finger: 2)
}

test "two taps that overlap strike both levers" {
  tab = open_phone("/#1")
  tap_overlapping(tab, "Strike E, 8 notches", "Strike E, 3 notches")
  wait(1s)
  expect heard() == "EDCEDC" and tally(tab)[0] == "2"
  expect status(tab) == "Par! Nobody can ring it in fewer than 2 strikes."
}

test "two taps that overlap add both notes" {
  tab = open_phone("/#1")
  tab.tap("Workshop")
  tap_overlapping(tab, "Add C", "Add E")
  expect drafted_tune(tab) == "C2 E2"
}

test "fingers count in the order in which they lift, and a resting thumb swallows none" {
  tab = open_phone(slow_bells)
  land(tab, "Strike D, 9 notches", finger: 1)
  land(tab, "Strike C, 9 notches", finger: 2)
  tab.finger_up(finger: 2)
  tab.finger_up(finger: 1)
  expect status(tab) == "2 of 6 notes. The next is E."
  rest_thumb(tab, 1)
  land(tab, "Strike E, 9 notches", finger: 2)
  tab.finger_up(finger: 2)
  expect tally(tab)[0] == "3" and status(tab) == "3 of 6 notes. The next is C."
  tab.finger_up(finger: 1)
  expect tally(tab)[0] == "3" and status(tab) == "3 of 6 notes. The next is C."
}

test "a held lever is previewed, a finger that slides off strikes nothing, and a tap strikes once" {
  tab = open_phone("/#1")
  land(tab, "Strike D, 4 notches")
  wait(1s)
  expect marks(tab, ".foreseen") == "D D C"
  tab.finger_move("Strike D, 4 notches", 20.0, -150.0)
  tab.finger_up()
  wait(2s)
  expect heard() == "" and tally(tab)[0] == "0" and marks(tab, ".foreseen") == ""
  tab.tap("Strike E, 8 notches")
  wait(3s)
  expect heard() == "EDC" and tally(tab)[0] == "1" and marks(tab, ".foreseen") == ""
}
