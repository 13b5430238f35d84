// When a note, a notch or a lever stops being chosen.
import test_tabs
import ../helpers/drafts {
  choose_note, chosen_bell, chosen_part, copy_of_song_1, drafted_drum, drafted_levers, drafted_tune,
  open_bench, open_with, report,
}
import ../helpers/player { Ear, click_all }
import ../speaker { Speaker }

with test_tabs, Speaker = Ear {}

test "the choice is let go by Clear, by an offer, and by closing the workshop" {
  tab = open_with("C2D2")
  choose_note(tab, 2)
  click_all(tab, ["Clear", "Add G"])
  choose_note(tab, 1)
  tab.click("Bring it back")
  expect drafted_tune(tab) == "C2 D2" and chosen_bell(tab) == ""
  choose_note(tab, 1)
  click_all(tab, ["Close", "Workshop"])
  expect chosen_bell(tab) == ""
}

test "it's let go when another tab changes the tune, but not the title" {
  (first, second) = (open_with("C2D2E2"), open_with("C2D2E2"))
  choose_note(first, 2)
  second.type("Title", "Mine")
  expect chosen_bell(first) == "D"
  choose_note(second, 1)
  second.click("Remove the note")
  expect drafted_tune(first) == "D2 E2" and chosen_bell(first) == ""
}

test "another tab's change to the tune or the machine lets go of whatever was chosen" {
  (first, second) = (copy_of_song_1(), open_bench("/#2"))
  first.click(each("Notch 3: C", "Note 3: C, 4 half beats", "Lever E +3"))
  expect first.count(chosen_part()) == 1
  second.click(each("Add C", "Add a notch", "Add a lever to G"))
  expect first.count(chosen_part()) == 0
  expect drafted_drum(first) == drafted_drum(second)
  expect drafted_levers(first) == drafted_levers(second)
}

test "folding the machine's controls away lets go of a notch or a lever, but not a note" {
  tab = copy_of_song_1()
  tab.click(each("Notch 3: C", "Lever E +3"))
  expect tab.count(chosen_part()) == 1
  click_all(tab, ["Make the machine by hand", "Make the machine by hand"])
  expect tab.count(chosen_part()) == 0
  choose_note(tab, 2)
  click_all(tab, ["Make the machine by hand", "Change the note to G"])
  expect drafted_tune(tab) == "E2 G2 C4 E2 D2 C4"
  expect report(tab) == "No solution: 0 of 6 notes can be rung."
}
