// The draft's machine, and the report on it.
import test_tabs { css, open_tab, wait }
import ./helpers/drafts {
  SavedPart, choose_notch, choose_note, chosen_part, copy_of_song_1, drafted_drum, drafted_levers,
  drafted_tune, marked, offers, open_bench, report, save_elsewhere, saved_part,
}
import ./helpers/player { Ear, click_all, heard, marks, status, strike, tally }
import ./speaker { Speaker }

with test_tabs, Speaker = Ear {}

test "the report begins at six notes, and follows the tune" {
  tab = copy_of_song_1()
  expect report(tab) == "Par 2, in 3 ways." and marked(tab) is none
  tab.click("Remove a note")
  expect report(tab) == "" and marked(tab) is none
  tab.click("Add G")
  expect report(tab) == "No solution: 5 of 6 notes can be rung." and marked(tab) == 6
  click_all(tab, ["Clear", "Add E", "Add D", "Add C", "Add E", "Add D", "Add C"])
  expect report(tab) == "Par 2, in 3 ways."
}

test "there's no report and no mark while the draft has no levers and its controls are folded" {
  tab = open_tab("/")
  tab.click("Workshop")
  expect tab.count(css(".report")) == 0
  click_all(tab, ["Add E", "Add D", "Add C", "Add E", "Add D", "Add C"])
  expect tab.count(css(".report")) == 0 and marked(tab) is none
  expect tab.name_of(css(".note:first-child")) == "Note 1: E, 2 half beats"
  tab.click("Make the machine by hand")
  expect report(tab) == "No solution: 0 of 6 notes can be rung." and marked(tab) == 1
  click_all(tab, ["Add a lever to E", "Make the machine by hand"])
  expect report(tab) == "No solution: 1 of 6 notes can be rung." and marked(tab) == 2

  // Pins alone don't bring it back, and another tab's change counts too.
  click_all(open_bench("/"), [
    "Lever E +1", "Remove the lever", "Add a notch", "Set the notch to D",
  ])
  expect tab.count(css(".report")) == 0 and marked(tab) is none
}

test "Start from makes an offer if any part of the draft isn't blank, which lasts ten seconds" {
  tab = open_tab("/#1")
  (part, saved) = each<(SavedPart, Str)>((:tune, "G2"), (:title, "Mine"), (:machine, "./"))
  save_elsewhere(tab, part, saved)
  click_all(tab, ["Workshop", "Start from Hot Cross Buns"])
  expect drafted_tune(tab) == "E2 D2 C4 E2 D2 C4" and tab.value("Title") == "Hot Cross Buns"
  wait(9900ms)
  tab.click("Bring it back")
  expect saved_part(tab, part) == saved and report(tab) == ""
  tab.hover("Close")
  wait(10100ms)
  expect not tab.is_visible("Bring it back")
}

test "a blank draft gets no offer" { expect not copy_of_song_1().is_visible("Bring it back") }

test "a tune and a title that were saved before there was a machine are kept" {
  tab = open_tab("/")
  save_elsewhere(tab, :tune, "C1D2E4C1D2E4")
  save_elsewhere(tab, :title, "Old")
  tab.reload()
  tab.click("Workshop")
  expect drafted_tune(tab) == "C1 D2 E4 C1 D2 E4" and tab.value("Title") == "Old"
  tab.click("Make the machine by hand")
  expect report(tab) == "No solution: 0 of 6 notes can be rung." and marked(tab) == 1
}

test "a pinning keeps the title that it began with, though another tab replaces the draft" {
  set_time_limit(120s)
  (first, second) = (copy_of_song_1(), open_tab("/#2"))
  first.click("Pin the drum")
  click_all(second, ["Workshop", "Start from Three Blind Mice"])
  wait(1s)
  expect marks(first, "h2") == "Hot Cross Buns"
}

test "two tabs share a draft, as one changes it, replaces it and brings it back" {
  (first, second) = (copy_of_song_1(), open_tab("/#12"))
  second.click("Workshop")
  choose_note(first, 5)
  choose_note(second, 6)
  second.click("Remove the note")
  expect [first, second].all(tab => drafted_tune(tab) == "E2 D2 C4 E2 D2")
  expect first.count(css(".note[aria-pressed=true]")) == 0
  second.click("Start from Ding Dong Merrily")
  expect [first, second].all(tab => report(tab) == "Par 13, in 1 way.")
  second.click("Bring it back")
  for _ in 0..2 {
    for tab in [first, second] {
      expect drafted_tune(tab) == "E2 D2 C4 E2 D2" and tab.value("Title") == "Hot Cross Buns"
      expect saved_part(tab, :machine) == "D.C...../C1C2D1D4E3E8"
      tab.reload()
      tab.click("Workshop")
    }
  }
}

test "the machine is folded away until it's asked for, and begins as 12 bare notches" {
  tab = open_tab("/")
  tab.click("Workshop")
  expect not tab.is_visible("Add a notch")
  tab.click("Make the machine by hand")
  expect tab.is_visible("Add a notch") and drafted_drum(tab) == "............"
}

test "a notch is set, bared, put in or removed, and the tune is left alone" {
  tab = copy_of_song_1()
  expect tab.is_disabled("Set the notch to G") and tab.is_disabled("Remove the notch")
  choose_notch(tab, 3)
  click_all(tab, ["Insert a notch before it", "Set the notch to low B"])
  expect drafted_drum(tab) == "D.bC....." and heard() == "b"
  click_all(tab, ["Add a notch", "Set the notch to G", "Notch 1: D", "Leave the notch bare"])
  expect drafted_drum(tab) == "..bC.....G"
  click_all(tab, ["Notch 3: low B", "Remove the notch"])
  expect drafted_drum(tab) == "..C.....G" and tab.is_focused("Notch 3: C")
  expect drafted_tune(tab) == "E2 D2 C4 E2 D2 C4"
  tab.click("Clear")
  expect drafted_drum(tab) == "..C.....G"
}

test "the drum keeps from 1 to 32 notches" {
  tab = open_bench("/")
  for _ in 12..32 { tab.click("Add a notch") }

  expect tab.is_disabled("Add a notch") and tab.is_disabled("Insert a notch before it")
  for _ in 1..32 { click_all(tab, ["Notch 1: bare", "Remove the notch"]) }

  choose_notch(tab, 1)
  expect drafted_drum(tab) == "." and tab.is_disabled("Remove the notch")
}

test "another tab's change to the tune or the machine lets go of whatever was chosen" {
  (first, second) = (copy_of_song_1(), open_bench("/#2"))
  first.click(each("Notch 3: C", "Note 3: C, 4 half beats", "Lever E +3"))
  expect first.count(chosen_part()) == 1
  second.click(each("Add C", "Add a notch", "Add a lever to G"))
  expect first.count(chosen_part()) == 0
  expect drafted_drum(first) == drafted_drum(second)
  expect drafted_levers(first) == drafted_levers(second)
}

test "a tab that slept through such a change alters no notch, but can add one" {
  sleeper = copy_of_song_1()
  choose_notch(sleeper, 3)
  save_elsewhere(sleeper, :machine, "GD.C/E3", is_heard: false)
  label = each("Set the notch to A", "Insert a notch before it", "Remove the notch", "Add a notch")
  sleeper.click(label)
  expect drafted_drum(sleeper) == if label == "Add a notch" { "GD.C." } else { "GD.C" }
}

test "the machine can be changed even if it can't be saved" {
  tab = copy_of_song_1()
  tab.set_storage_full(true)
  click_all(tab, ["Add a notch", "Set the notch to G", "Notch 1: D", "Remove the notch"])
  expect drafted_drum(tab) == ".C.....G"
}

test "a lever is added at its bell's shortest free turn, and is changed or removed" {
  tab = copy_of_song_1()
  tab.click("Add a lever to D")
  expect drafted_levers(tab) == "C1 C2 D1 D2 D4 E3 E8" and marks(tab, ".turns :disabled") == "+1 +4"
  tab.click("Turn 9 notches")
  expect marks(tab, ".lever[aria-pressed=true]") == "+9"
  click_all(tab, ["Lever C +1", "Remove the lever"])
  expect drafted_levers(tab) == "C2 D1 D4 D9 E3 E8" and tab.is_focused("Lever C +2")
  expect drafted_drum(tab) == "D.C....." and tab.is_disabled("Remove the lever")
}

test "a tab that slept while another filled a bell's levers breaks no limit" {
  sleeper = copy_of_song_1()
  sleeper.click("Lever C +1")
  save_elsewhere(sleeper, :machine, "D/C1C2C3", is_heard: false)
  sleeper.click(each("Add a lever to C", "Turn 3 notches", "Remove the lever"))
  expect drafted_levers(sleeper) == "C1 C2 C3"
}

test "the report follows a pin, and the game in hand keeps its strike and its own drum" {
  tab = open_tab("/#1")
  strike(tab, "E3")
  click_all(tab, ["Workshop", "Start from Hot Cross Buns", "Make the machine by hand"])
  expect drafted_drum(tab) == "D.C....." and report(tab) == "Par 2, in 3 ways."
  click_all(tab, ["Notch 3: C", "Leave the notch bare"])
  expect report(tab) == "Par 4, in 4 ways."
  tab.click("Set the notch to E")
  expect report(tab) == "No solution: 0 of 6 notes can be rung." and marked(tab) == 1
  expect tab.is_disabled("Keep this machine")
  tab.click("Close")
  expect tally(tab) == ["1", "2", "–"] and marks(tab, ".pin-mark") == "D C"
  expect status(tab) == "3 of 6 notes. The next is E."
}

test "the report follows the notches and the levers" {
  tab = copy_of_song_1()
  click_all(tab, ["Notch 1: D", "Insert a notch before it"])
  expect drafted_drum(tab) == ".D.C....." and report(tab) == "Par 2, in 1 way."
  click_all(tab, ["Remove the notch", "Lever E +8", "Remove the lever"])
  expect report(tab) == "Par 4, in 1 way."
  for lever in ["C +1", "C +2", "D +1", "D +4"] {
    click_all(tab, ["Lever {lever}", "Remove the lever"])
  }

  expect report(tab) == "No solution: 4 of 6 notes can be rung." and marked(tab) == 5
}

test "a tune of one bell has ever more ways, up to every limit" {
  set_time_limit(120s)
  tab = open_bench("/")
  for _ in 0..6 { tab.click("Add C") }
  for _ in 1..12 { click_all(tab, ["Notch 1: bare", "Remove the notch"]) }

  click_all(tab, ["Notch 1: bare", "Set the notch to C", "Add a lever to C", "Turn 3 notches"])
  expect report(tab) == "No solution: 4 of 6 notes can be rung."
  click_all(tab, ["Notch 1: C", "Leave the notch bare", "Add a lever to C", "Add a lever to C"])
  expect drafted_levers(tab) == "C1 C2 C3" and report(tab) == "Par 6, in 729 ways."
  tab.click("Add C")
  expect report(tab) == "Par 7, in over 999 ways."
  for _ in 7..48 { tab.click("Add C") }

  expect report(tab) == "Par 48, in over 999 ways." and tab.is_disabled("Add C")
  choose_note(tab, 1)
  expect tab.is_disabled("Insert a note before it") and not tab.is_visible("Add a lever to C")
  tab.click("Lever C +1")
  expect tab.is_disabled("Turn 2 notches") and tab.is_enabled("Turn 4 notches")
  choose_notch(tab, 1)
  expect tab.is_disabled("Remove the notch")
}

test "a double click on Start from makes one offer, which brings back the player's own draft" {
  tab = open_bench("/#1")
  click_all(tab, ["Add C", "Add D", "Add E", "Add F", "Add G", "Add A"])
  tab.type("Title", "Mine")
  tab.set_storage_full(each(false, true))
  tab.double_click("Start from Hot Cross Buns")
  expect tab.count(css(".toast")) == 1
  tab.click("Bring it back")
  expect drafted_tune(tab) == "C2 D2 E2 F2 G2 A2" and tab.value("Title") == "Mine"
  expect drafted_drum(tab) == "............" and drafted_levers(tab) == ""
}

test "a double click on a blank draft makes no offer, but a press after a change does" {
  tab = open_bench("/#1")
  tab.double_click("Start from Hot Cross Buns")
  expect tab.count(css(".toast")) == 0
  click_all(tab, ["Add G", "Start from Hot Cross Buns"])
  expect tab.count(css(".toast")) == 1
  tab.click("Bring it back")
  expect drafted_tune(tab) == "E2 D2 C4 E2 D2 C4 G2"
}

test "a second Start from leaves the first one's offer the rest of its ten seconds" {
  tab = open_bench("/#1")
  click_all(tab, ["Add G", "Start from Hot Cross Buns"])
  wait(6s)
  tab.click("Start from Hot Cross Buns")
  wait(3900ms)
  expect tab.count(css(".toast")) == 1
  wait(1s)
  expect tab.count(css(".toast")) == 0
}

test "folding the machine's controls away lets go of a notch or a lever, but not a note" {
  tab = copy_of_song_1()
  tab.click(each("Notch 3: C", "Lever E +3"))
  expect tab.count(chosen_part()) == 1
  click_all(tab, ["Make the machine by hand", "Make the machine by hand"])
  expect tab.count(chosen_part()) == 0
  choose_note(tab, 2)
  click_all(tab, ["Make the machine by hand", "Change the note to G"])
  expect drafted_tune(tab) == "E2 G2 C4 E2 D2 C4"
  expect report(tab) == "No solution: 0 of 6 notes can be rung."
}

test "Clear's offer brings back just the tune, and offers what that replaced" {
  tab = copy_of_song_1()
  tab.click("Clear")
  expect offers(tab) == ["The tune was cleared."]
  click_all(tab, ["Add G", "Add a notch"])
  tab.type("Title", "Mine")
  tab.click("Bring it back")
  expect drafted_tune(tab) == "E2 D2 C4 E2 D2 C4" and drafted_drum(tab) == "D.C......"
  expect tab.value("Title") == "Mine" and offers(tab) == ["The tune was replaced."]
  tab.click("Bring it back")
  expect drafted_tune(tab) == "G2" and offers(tab) == ["The tune was replaced."]
}

test "a damaged tune and machine start afresh, and the title is kept" {
  tab = open_tab("/")
  save_elsewhere(tab, :tune, "C2H2")
  save_elsewhere(tab, :machine, "DC/C1C1")
  save_elsewhere(tab, :title, "Mine")
  tab.reload()
  click_all(tab, ["Workshop", "Make the machine by hand"])
  expect drafted_tune(tab) == "" and tab.value("Title") == "Mine"
  expect drafted_drum(tab) == "............" and drafted_levers(tab) == ""
  click_all(tab, ["Add E", "Add a lever to E"])
  tab.reload()
  click_all(tab, ["Workshop", "Make the machine by hand"])
  expect drafted_tune(tab) == "E2"
  expect drafted_drum(tab) == "............" and drafted_levers(tab) == "E1"
}
