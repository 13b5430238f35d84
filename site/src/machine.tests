// The draft's machine, and the report on it.
import test_tabs { css, open_tab, wait }
import ./helpers/drafts {
  choose_notch, choose_note, chosen_part, copy_of_song_1, drafted_drum, drafted_levers,
  drafted_tune, marked, open_bench, report,
}
import ./helpers/player { Ear, click_all, heard, marks, status, strike, tally }
import ./speaker { Speaker }

with test_tabs, Speaker = Ear {}

test "the report begins at six notes, and follows the tune" {
  tab = copy_of_song_1()
  expect report(tab) == "Par 2, in 3 ways." and marked(tab) is none
  tab.click("Remove a note")
  expect report(tab) == "" and marked(tab) is none
  tab.click("Add G")
  expect report(tab) == "No solution: 5 of 6 notes can be rung." and marked(tab) == 6
  click_all(tab, ["Clear", "Add E", "Add D", "Add C", "Add E", "Add D", "Add C"])
  expect report(tab) == "Par 2, in 3 ways."
}

test "there's no report and no mark while the draft has no levers and its controls are folded" {
  tab = open_tab("/")
  tab.click("Workshop")
  expect tab.count(css(".report")) == 0
  click_all(tab, ["Add E", "Add D", "Add C", "Add E", "Add D", "Add C"])
  expect tab.count(css(".report")) == 0 and marked(tab) is none
  expect tab.name_of(css(".note:first-child")) == "Note 1: E, 2 half beats"
  tab.click("Make the machine by hand")
  expect report(tab) == "No solution: 0 of 6 notes can be rung." and marked(tab) == 1
  click_all(tab, ["Add a lever to E", "Make the machine by hand"])
  expect report(tab) == "No solution: 1 of 6 notes can be rung." and marked(tab) == 2

  // Pins alone don't bring it back, and another tab's change counts too.
  click_all(open_bench("/"), [
    "Lever E +1", "Remove the lever", "Add a notch", "Set the notch to D",
  ])
  expect tab.count(css(".report")) == 0 and marked(tab) is none
}

test "a pinning keeps the title that it began with, though another tab replaces the draft" {
  set_time_limit(120s)
  (first, second) = (copy_of_song_1(), open_tab("/#2"))
  first.click("Pin the drum")
  click_all(second, ["Workshop", "Start from Three Blind Mice"])
  wait(1s)
  expect marks(first, "h2") == "Hot Cross Buns"
}

test "the machine is folded away until it's asked for, and begins as 12 bare notches" {
  tab = open_tab("/")
  tab.click("Workshop")
  expect not tab.is_visible("Add a notch")
  tab.click("Make the machine by hand")
  expect tab.is_visible("Add a notch") and drafted_drum(tab) == "............"
}

test "a notch is set, bared, put in or removed, and the tune is left alone" {
  tab = copy_of_song_1()
  expect tab.is_disabled("Set the notch to G") and tab.is_disabled("Remove the notch")
  choose_notch(tab, 3)
  click_all(tab, ["Insert a notch before it", "Set the notch to low B"])
  expect drafted_drum(tab) == "D.bC....." and heard() == "b"
  click_all(tab, ["Add a notch", "Set the notch to G", "Notch 1: D", "Leave the notch bare"])
  expect drafted_drum(tab) == "..bC.....G"
  click_all(tab, ["Notch 3: low B", "Remove the notch"])
  expect drafted_drum(tab) == "..C.....G" and tab.is_focused("Notch 3: C")
  expect drafted_tune(tab) == "E2 D2 C4 E2 D2 C4"
  tab.click("Clear")
  expect drafted_drum(tab) == "..C.....G"
}

test "the drum keeps from 1 to 32 notches" {
  tab = open_bench("/")
  for _ in 12..32 { tab.click("Add a notch") }

  expect tab.is_disabled("Add a notch") and tab.is_disabled("Insert a notch before it")
  for _ in 1..32 { click_all(tab, ["Notch 1: bare", "Remove the notch"]) }

  choose_notch(tab, 1)
  expect drafted_drum(tab) == "." and tab.is_disabled("Remove the notch")
}

test "another tab's change to the tune or the machine lets go of whatever was chosen" {
  (first, second) = (copy_of_song_1(), open_bench("/#2"))
  first.click(each("Notch 3: C", "Note 3: C, 4 half beats", "Lever E +3"))
  expect first.count(chosen_part()) == 1
  second.click(each("Add C", "Add a notch", "Add a lever to G"))
  expect first.count(chosen_part()) == 0
  expect drafted_drum(first) == drafted_drum(second)
  expect drafted_levers(first) == drafted_levers(second)
}

test "a lever is added at its bell's shortest free turn, and is changed or removed" {
  tab = copy_of_song_1()
  tab.click("Add a lever to D")
  expect drafted_levers(tab) == "C1 C2 D1 D2 D4 E3 E8" and marks(tab, ".turns :disabled") == "+1 +4"
  tab.click("Turn 9 notches")
  expect marks(tab, ".lever[aria-pressed=true]") == "+9"
  click_all(tab, ["Lever C +1", "Remove the lever"])
  expect drafted_levers(tab) == "C2 D1 D4 D9 E3 E8" and tab.is_focused("Lever C +2")
  expect drafted_drum(tab) == "D.C....." and tab.is_disabled("Remove the lever")
}

test "the report follows a pin, and the game in hand keeps its strike and its own drum" {
  tab = open_tab("/#1")
  strike(tab, "E3")
  click_all(tab, ["Workshop", "Start from Hot Cross Buns", "Make the machine by hand"])
  expect drafted_drum(tab) == "D.C....." and report(tab) == "Par 2, in 3 ways."
  click_all(tab, ["Notch 3: C", "Leave the notch bare"])
  expect report(tab) == "Par 4, in 4 ways."
  tab.click("Set the notch to E")
  expect report(tab) == "No solution: 0 of 6 notes can be rung." and marked(tab) == 1
  expect tab.is_disabled("Keep this machine")
  tab.click("Close")
  expect tally(tab) == ["1", "2", "–"] and marks(tab, ".pin-mark") == "D C"
  expect status(tab) == "3 of 6 notes. The next is E."
}

test "the report follows the notches and the levers" {
  tab = copy_of_song_1()
  click_all(tab, ["Notch 1: D", "Insert a notch before it"])
  expect drafted_drum(tab) == ".D.C....." and report(tab) == "Par 2, in 1 way."
  click_all(tab, ["Remove the notch", "Lever E +8", "Remove the lever"])
  expect report(tab) == "Par 4, in 1 way."
  for lever in ["C +1", "C +2", "D +1", "D +4"] {
    click_all(tab, ["Lever {lever}", "Remove the lever"])
  }

  expect report(tab) == "No solution: 4 of 6 notes can be rung." and marked(tab) == 5
}

test "a tune of one bell has ever more ways, up to every limit" {
  set_time_limit(120s)
  tab = open_bench("/")
  for _ in 0..6 { tab.click("Add C") }
  for _ in 1..12 { click_all(tab, ["Notch 1: bare", "Remove the notch"]) }

  click_all(tab, ["Notch 1: bare", "Set the notch to C", "Add a lever to C", "Turn 3 notches"])
  expect report(tab) == "No solution: 4 of 6 notes can be rung."
  click_all(tab, ["Notch 1: C", "Leave the notch bare", "Add a lever to C", "Add a lever to C"])
  expect drafted_levers(tab) == "C1 C2 C3" and report(tab) == "Par 6, in 729 ways."
  tab.click("Add C")
  expect report(tab) == "Par 7, in over 999 ways."
  for _ in 7..48 { tab.click("Add C") }

  expect report(tab) == "Par 48, in over 999 ways." and tab.is_disabled("Add C")
  choose_note(tab, 1)
  expect tab.is_disabled("Insert a note before it") and not tab.is_visible("Add a lever to C")
  tab.click("Lever C +1")
  expect tab.is_disabled("Turn 2 notches") and tab.is_enabled("Turn 4 notches")
  choose_notch(tab, 1)
  expect tab.is_disabled("Remove the notch")
}

test "folding the machine's controls away lets go of a notch or a lever, but not a note" {
  tab = copy_of_song_1()
  tab.click(each("Notch 3: C", "Lever E +3"))
  expect tab.count(chosen_part()) == 1
  click_all(tab, ["Make the machine by hand", "Make the machine by hand"])
  expect tab.count(chosen_part()) == 0
  choose_note(tab, 2)
  click_all(tab, ["Make the machine by hand", "Change the note to G"])
  expect drafted_tune(tab) == "E2 G2 C4 E2 D2 C4"
  expect report(tab) == "No solution: 0 of 6 notes can be rung."
}
