import test_tabs { css, open_tab, wait }
import ../helpers/drafts { compose, save_elsewhere }
import ../helpers/player { Ear, click_all, follow_hints_to_par, heard, marks, status, strike }
import ../speaker { Speaker }

with test_tabs, Speaker = Ear {}

test "a composed tune becomes a puzzle that a friend can open and solve" {
  set_time_limit(120s)
  tab = compose(["low G", "C", "E", "G", "high C", "G", "E"])
  tab.type("Title", "50% / #1 für Ana?")
  tab.type("Machine", "Fiendish")
  tab.click("Pin the drum")
  wait(5s)
  tab.click("Copy link")
  link = tab.copied() else panic("nothing was copied")

  friend = open_tab("/#{link.cut('#').1 else ""}", browser: "friend")
  expect marks(friend, "h2") == "50% / #1 für Ana?"
  expect marks(friend, ".bead") == "g C E G C′ G E"
  expect friend.count(css(".baton")) == 5 * 3
  follow_hints_to_par(friend)
  expect status(friend).starts_with("Par!")
}

test "the link of a tune with no title ends in the usual one" {
  set_time_limit(120s)
  tab = compose(["C", "D", "E", "C", "D", "E"])
  tab.type("Title", each("", "  "))
  tab.click("Pin the drum")
  wait(5s)
  expect tab.address().ends_with("/A%20Tune%20of%20Your%20Own")
}

test "a tune that's too short can't be pinned, and a full one takes no more" {
  tab = compose(["C", "D", "E", "F", "G", "A"])
  expect tab.is_enabled("Pin the drum")
  tab.click("Remove a note")
  expect tab.is_disabled("Pin the drum") and tab.is_visible("A puzzle needs 1 more note.")
  save_elsewhere(tab, :tune, "C1".repeat(47))
  tab.click("Add D")
  expect tab.is_disabled("Add D") and tab.is_visible("48 notes, which is all that will fit.")
}

test "notes are played back at the lengths that were chosen, until the workshop closes" {
  tab = compose([])
  tab.click("4 half beats")
  click_all(tab, ["Add C", "Add D", "Add E"])
  tab.click("Play it")
  wait(800ms)
  expect heard() == "CDE" + "C"
  wait(100ms)
  tab.click("Close")
  wait(5s)
  expect heard() == "CDE" + "CD"
}

test "Stop it, or a change to the tune, cuts the playback short" {
  tab = compose(["C", "D", "E"])
  tab.click("Play it")
  tab.click(each("Stop it", "Remove a note"))
  wait(5s)
  expect heard() == "CDE" + "C"
}

test "Play it waits for the game's drum to stop" {
  tab = compose(["G", "A", "B"])
  tab.click("Close")
  strike(tab, "E3 E3 D1")
  click_all(tab, ["Workshop", "Play it"])
  expect tab.is_visible("Stop it")
  wait(10s)
  expect heard() == "GAB" + "EDCED" + "GAB"
}

test "a playback that's waiting for the drum can be called off" {
  tab = open_tab("/")
  strike(tab, "E8")
  click_all(tab, ["Workshop", "Start from Hot Cross Buns", "Play it"])
  tab.click(each("Stop it", "Remove a note", "Close"))
  wait(10s)
  expect heard() == "EDC"
}

test "bringing a tune back after the workshop has closed leaves the game's tune playing" {
  tab = compose(["G"])
  click_all(tab, ["Clear", "Close", "Listen", "Bring it back"])
  wait(10s)
  expect heard() == "G" + "EDCEDC"
}

test "Mute silences the workshop too" {
  tab = open_tab("/")
  tab.click("Mute")
  tab.click("Workshop")
  tab.click("Add C")
  tab.click("Play it")
  wait(5s)
  expect heard() == "" and marks(tab, ".draft .bead") == "C"
}

test "a look at the workshop leaves the game in hand, and its drum turning" {
  tab = open_tab("/")
  strike(tab, "E8")
  tab.click("Workshop")
  tab.click("Start from Hot Cross Buns")
  tab.type("Title", "deeds 1 2")
  tab.press("backspace")
  tab.click("Clear")
  tab.click("Close")
  wait(10s)
  expect heard() == "EDC" and status(tab) == "3 of 6 notes. The next is E."
}

test "closing the workshop calls off the pinning" {
  tab = compose([])
  tab.click("Start from Hot Cross Buns")
  expect marks(tab, ".draft .bead") == "E D C E D C"
  tab.click("Pin the drum")
  expect tab.is_disabled("Add C")
  tab.click("Close")
  wait(5s)
  expect marks(tab, "h2") == "1. Hot Cross Buns"
}
