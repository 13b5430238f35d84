// Changing any note of the workshop's tune.
import test_tabs { wait }
import ./helpers/drafts { choose_note, chosen_bell, drafted_tune, open_with }
import ./helpers/player { Ear, click_all, heard, marks, press_all }
import ./speaker { Speaker }

with test_tabs, Speaker = Ear {}

test "a note is added at any of the six lengths, which the tune shows" {
  tab = open_with("")
  expect marks(tab, ".lengths button") == "1 2 3 4 6 8"
  for length in ["1 half beat", "3 half beats", "6 half beats", "8 half beats"] {
    click_all(tab, [length, "Add G"])
  }

  expect drafted_tune(tab) == "G1 G3 G6 G8" and tab.is_visible("Note 3: G, 6 half beats")
}

test "the chosen note's bell and length change, and a length that isn't on offer is kept" {
  tab = open_with("C2D5E9")
  choose_note(tab, 2)
  expect marks(tab, ".lengths [aria-pressed=true]") == "" and tab.is_disabled("Remove a note")
  tab.click("Change the note to low A")
  expect drafted_tune(tab) == "C2 a5 E9" and heard() == "a"
  tab.click("8 half beats")
  expect drafted_tune(tab) == "C2 a8 E9" and marks(tab, ".lengths [aria-pressed=true]") == "8"
  tab.click(each("Done", "Note 2: low A, 8 half beats"))
  tab.click("Add F")
  tab.reload()
  tab.click("Workshop")
  expect drafted_tune(tab) == "C2 a8 E9 F2"
}

test "a note is put before the chosen one, or that one is removed" {
  tab = open_with("C2D5E9")
  choose_note(tab, 2)
  tab.click("Insert a note before it")
  expect drafted_tune(tab) == "C2 D2 D5 E9"
  tab.click("Change the note to G")
  choose_note(tab, 1)
  tab.click("Remove the note")
  expect drafted_tune(tab) == "G2 D5 E9" and chosen_bell(tab) == ""
  expect tab.is_disabled("Remove the note") and tab.is_focused("Note 1: G, 2 half beats")
}

test "a full tune can be changed, but takes no note anywhere" {
  tab = open_with("C1".repeat(48))
  choose_note(tab, 48)
  expect tab.is_disabled("Insert a note before it")
  tab.click("Change the note to D")
  expect drafted_tune(tab) == "C1 ".repeat(47) + "D1"
}

test "changing a note cuts the playback short" {
  tab = open_with("C2D2E2")
  choose_note(tab, 3)
  click_all(tab, ["Play it", "4 half beats"])
  wait(5s)
  expect heard() == "C"
}

test "the choice is let go by Clear, by an offer, and by closing the workshop" {
  tab = open_with("C2D2")
  choose_note(tab, 2)
  click_all(tab, ["Clear", "Add G"])
  choose_note(tab, 1)
  tab.click("Bring it back")
  expect drafted_tune(tab) == "C2 D2" and chosen_bell(tab) == ""
  choose_note(tab, 1)
  click_all(tab, ["Close", "Workshop"])
  expect chosen_bell(tab) == ""
}

test "it's let go when another tab changes the tune, but not the title" {
  (first, second) = (open_with("C2D2E2"), open_with("C2D2E2"))
  choose_note(first, 2)
  second.type("Title", "Mine")
  expect chosen_bell(first) == "D"
  choose_note(second, 1)
  second.click("Remove the note")
  expect drafted_tune(first) == "D2 E2" and chosen_bell(first) == ""
}

test "the notes are one Tab stop, which the arrows move through" {
  tab = open_with("C2D2E2F2")
  tab.focus("Clear")
  press_all(tab, ["tab", "end", "left", "up", "right", "enter"])
  expect chosen_bell(tab) == "E"
  press_all(tab, ["shift+tab", "shift+tab", "enter"])
  expect drafted_tune(tab) == "C2 D2 F2" and tab.is_focused("Note 3: F, 2 half beats")
}
