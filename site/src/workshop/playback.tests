// What's heard in the workshop: Play it, and Mute.
import test_tabs { css, open_tab, wait }
import ../helpers/drafts { choose_note, compose, open_bench, open_with }
import ../helpers/player { Ear, click_all, heard, marks, strike }
import ../speaker { Speaker }

with test_tabs, Speaker = Ear {}

test "notes are played back at the lengths that were chosen, until the workshop closes" {
  tab = compose([])
  tab.click("4 half beats")
  click_all(tab, ["Add C", "Add D", "Add E"])
  tab.click("Play it")
  wait(800ms)
  expect heard() == "CDE" + "C"
  wait(100ms)
  tab.click("Close")
  wait(5s)
  expect heard() == "CDE" + "CD"
}

test "Stop it, or a change to the tune, cuts the playback short" {
  tab = compose(["C", "D", "E"])
  tab.click("Play it")
  tab.click(each("Stop it", "Remove a note"))
  wait(5s)
  expect heard() == "CDE" + "C"
}

test "changing a note cuts the playback short" {
  tab = open_with("C2D2E2")
  choose_note(tab, 3)
  click_all(tab, ["Play it", "4 half beats"])
  wait(5s)
  expect heard() == "C"
}

test "Play it waits for the game's drum to stop" {
  tab = compose(["G", "A", "B"])
  tab.click("Close")
  strike(tab, "E3 E3 D1")
  click_all(tab, ["Workshop", "Play it"])
  expect tab.is_visible("Stop it")
  wait(10s)
  expect heard() == "GAB" + "EDCED" + "GAB"
}

test "a playback that's waiting for the drum can be called off" {
  tab = open_tab("/")
  strike(tab, "E8")
  click_all(tab, ["Workshop", "Start from Hot Cross Buns", "Play it"])
  tab.click(each("Stop it", "Remove a note", "Close"))
  wait(10s)
  expect heard() == "EDC"
}

test "bringing a tune back after the workshop has closed leaves the game's tune playing" {
  tab = compose(["G"])
  click_all(tab, ["Clear", "Close", "Listen", "Bring it back"])
  wait(10s)
  expect heard() == "G" + "EDCEDC"
}

test "Mute silences the workshop too" {
  tab = open_tab("/")
  tab.click("Mute")
  tab.click("Workshop")
  tab.click("Add C")
  tab.click("Play it")
  wait(5s)
  expect heard() == "" and marks(tab, ".draft .bead") == "C"
}

test "Mute can be pressed inside the workshop" {
  tab = open_bench("/")
  mute = css("dialog [aria-label=Mute]")
  click_all(tab, ["Add C", mute, "Add D", "Notch 1: bare", "Set the notch to E"])
  expect heard() == "C" and Speaker.silence.calls.size == 1
  click_all(tab, [mute, "Set the notch to F"])
  expect heard() == "CF"
}
