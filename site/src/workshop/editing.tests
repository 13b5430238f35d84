// Changing the notes, the notches and the levers, within their limits.
import test_tabs
import ../helpers/drafts {
  choose_notch, choose_note, chosen_bell, compose, copy_of_song_1, drafted_drum, drafted_levers,
  drafted_tune, open_bench, open_with, save_elsewhere,
}
import ../helpers/player { Ear, click_all, heard, marks }
import ../speaker { Speaker }

with test_tabs, Speaker = Ear {}

test "a note is added at any of the six lengths, which the tune shows" {
  tab = open_with("")
  expect marks(tab, ".lengths button") == "1 2 3 4 6 8"
  for length in ["1 half beat", "3 half beats", "6 half beats", "8 half beats"] {
    click_all(tab, [length, "Add G"])
  }

  expect drafted_tune(tab) == "G1 G3 G6 G8" and tab.is_visible("Note 3: G, 6 half beats")
}

test "the chosen note's bell and length change, and a length that isn't on offer is kept" {
  tab = open_with("C2D5E9")
  choose_note(tab, 2)
  expect marks(tab, ".lengths [aria-pressed=true]") == "" and tab.is_disabled("Remove a note")
  tab.click("Change the note to low A")
  expect drafted_tune(tab) == "C2 a5 E9" and heard() == "a"
  tab.click("8 half beats")
  expect drafted_tune(tab) == "C2 a8 E9" and marks(tab, ".lengths [aria-pressed=true]") == "8"
  tab.click(each("Done", "Note 2: low A, 8 half beats"))
  tab.click("Add F")
  tab.reload()
  tab.click("Workshop")
  expect drafted_tune(tab) == "C2 a8 E9 F2"
}

test "a note is put before the chosen one, or that one is removed" {
  tab = open_with("C2D5E9")
  choose_note(tab, 2)
  tab.click("Insert a note before it")
  expect drafted_tune(tab) == "C2 D2 D5 E9"
  tab.click("Change the note to G")
  choose_note(tab, 1)
  tab.click("Remove the note")
  expect drafted_tune(tab) == "G2 D5 E9" and chosen_bell(tab) == ""
  expect tab.is_disabled("Remove the note") and tab.is_focused("Note 1: G, 2 half beats")
}

test "a tune that's too short can't be pinned, and a full one takes no more" {
  tab = compose(["C", "D", "E", "F", "G", "A"])
  expect tab.is_enabled("Pin the drum")
  tab.click("Remove a note")
  expect tab.is_disabled("Pin the drum") and tab.is_visible("A puzzle needs 1 more note.")
  save_elsewhere(tab, :tune, "C1".repeat(47))
  tab.click("Add D")
  expect tab.is_disabled("Add D") and tab.is_visible("48 notes, which is all that will fit.")
}

test "a full tune can be changed, but takes no note anywhere" {
  tab = open_with("C1".repeat(48))
  choose_note(tab, 48)
  expect tab.is_disabled("Insert a note before it")
  tab.click("Change the note to D")
  expect drafted_tune(tab) == "C1 ".repeat(47) + "D1"
}

test "a notch is set, bared, put in or removed, and the tune is left alone" {
  tab = copy_of_song_1()
  expect tab.is_disabled("Set the notch to G") and tab.is_disabled("Remove the notch")
  choose_notch(tab, 3)
  click_all(tab, ["Insert a notch before it", "Set the notch to low B"])
  expect drafted_drum(tab) == "D.bC....." and heard() == "b"
  click_all(tab, ["Add a notch", "Set the notch to G", "Notch 1: D", "Leave the notch bare"])
  expect drafted_drum(tab) == "..bC.....G"
  click_all(tab, ["Notch 3: low B", "Remove the notch"])
  expect drafted_drum(tab) == "..C.....G" and tab.is_focused("Notch 3: C")
  expect drafted_tune(tab) == "E2 D2 C4 E2 D2 C4"
  tab.click("Clear")
  expect drafted_drum(tab) == "..C.....G"
}

test "the drum keeps from 1 to 32 notches" {
  tab = open_bench("/")
  for _ in 12..32 { tab.click("Add a notch") }

  expect tab.is_disabled("Add a notch") and tab.is_disabled("Insert a notch before it")
  for _ in 1..32 { click_all(tab, ["Notch 1: bare", "Remove the notch"]) }

  choose_notch(tab, 1)
  expect drafted_drum(tab) == "." and tab.is_disabled("Remove the notch")
}

test "a lever is added at its bell's shortest free turn, and is changed or removed" {
  tab = copy_of_song_1()
  tab.click("Add a lever to D")
  expect drafted_levers(tab) == "C1 C2 D1 D2 D4 E3 E8" and marks(tab, ".turns :disabled") == "+1 +4"
  tab.click("Turn 9 notches")
  expect marks(tab, ".lever[aria-pressed=true]") == "+9"
  click_all(tab, ["Lever C +1", "Remove the lever"])
  expect drafted_levers(tab) == "C2 D1 D4 D9 E3 E8" and tab.is_focused("Lever C +2")
  expect drafted_drum(tab) == "D.C....." and tab.is_disabled("Remove the lever")
}
