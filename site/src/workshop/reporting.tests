// The report on the draft's own machine, and the note that it marks.
import test_tabs { css, open_tab }
import ../helpers/drafts {
  choose_notch, choose_note, copy_of_song_1, drafted_drum, drafted_levers, marked, open_bench,
  report,
}
import ../helpers/player { Ear, click_all, marks, status, strike, tally }
import ../speaker { Speaker }

with test_tabs, Speaker = Ear {}

test "the report begins at six notes, and follows the tune" {
  tab = copy_of_song_1()
  expect report(tab) == "Par 2, in 3 ways." and marked(tab) is none
  tab.click("Remove a note")
  expect report(tab) == "" and marked(tab) is none
  tab.click("Add G")
  expect report(tab) == "No solution: 5 of 6 notes can be rung." and marked(tab) == 6
  click_all(tab, ["Clear", "Add E", "Add D", "Add C", "Add E", "Add D", "Add C"])
  expect report(tab) == "Par 2, in 3 ways."
}

test "there's no report and no mark while the draft has no levers and its controls are folded" {
  tab = open_tab("/")
  tab.click("Workshop")
  expect tab.count(css(".report")) == 0
  click_all(tab, ["Add E", "Add D", "Add C", "Add E", "Add D", "Add C"])
  expect tab.count(css(".report")) == 0 and marked(tab) is none
  expect tab.name_of(css(".note:first-child")) == "Note 1: E, 2 half beats"
  tab.click("Make the machine by hand")
  expect report(tab) == "No solution: 0 of 6 notes can be rung." and marked(tab) == 1
  click_all(tab, ["Add a lever to E", "Make the machine by hand"])
  expect report(tab) == "No solution: 1 of 6 notes can be rung." and marked(tab) == 2

  // Pins alone don't bring it back, and another tab's change counts too.
  click_all(open_bench("/"), [
    "Lever E +1", "Remove the lever", "Add a notch", "Set the notch to D",
  ])
  expect tab.count(css(".report")) == 0 and marked(tab) is none
}

test "the report follows a pin, and the game in hand keeps its strike and its own drum" {
  tab = open_tab("/#1")
  strike(tab, "E3")
  click_all(tab, ["Workshop", "Start from Hot Cross Buns", "Make the machine by hand"])
  expect drafted_drum(tab) == "D.C....." and report(tab) == "Par 2, in 3 ways."
  click_all(tab, ["Notch 3: C", "Leave the notch bare"])
  expect report(tab) == "Par 4, in 4 ways."
  tab.click("Set the notch to E")
  expect report(tab) == "No solution: 0 of 6 notes can be rung." and marked(tab) == 1
  expect tab.is_disabled("Keep this machine")
  tab.click("Close")
  expect tally(tab) == ["1", "2", "–"] and marks(tab, ".pin-mark") == "D C"
  expect status(tab) == "3 of 6 notes. The next is E."
}

test "the report follows the notches and the levers" {
  tab = copy_of_song_1()
  click_all(tab, ["Notch 1: D", "Insert a notch before it"])
  expect drafted_drum(tab) == ".D.C....." and report(tab) == "Par 2, in 1 way."
  click_all(tab, ["Remove the notch", "Lever E +8", "Remove the lever"])
  expect report(tab) == "Par 4, in 1 way."
  for lever in ["C +1", "C +2", "D +1", "D +4"] {
    click_all(tab, ["Lever {lever}", "Remove the lever"])
  }

  expect report(tab) == "No solution: 4 of 6 notes can be rung." and marked(tab) == 5
}

test "a tune of one bell has ever more ways, up to every limit" {
  set_time_limit(120s)
  tab = open_bench("/")
  for _ in 0..6 { tab.click("Add C") }
  for _ in 1..12 { click_all(tab, ["Notch 1: bare", "Remove the notch"]) }

  click_all(tab, ["Notch 1: bare", "Set the notch to C", "Add a lever to C", "Turn 3 notches"])
  expect report(tab) == "No solution: 4 of 6 notes can be rung."
  click_all(tab, ["Notch 1: C", "Leave the notch bare", "Add a lever to C", "Add a lever to C"])
  expect drafted_levers(tab) == "C1 C2 C3" and report(tab) == "Par 6, in 729 ways."
  tab.click("Add C")
  expect report(tab) == "Par 7, in over 999 ways."
  for _ in 7..48 { tab.click("Add C") }

  expect report(tab) == "Par 48, in over 999 ways." and tab.is_disabled("Add C")
  choose_note(tab, 1)
  expect tab.is_disabled("Insert a note before it") and not tab.is_visible("Add a lever to C")
  tab.click("Lever C +1")
  expect tab.is_disabled("Turn 2 notches") and tab.is_enabled("Turn 4 notches")
  choose_notch(tab, 1)
  expect tab.is_disabled("Remove the notch")
}
