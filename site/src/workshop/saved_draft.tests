// The draft outlasts a reload, a full or damaged store, and what other tabs do to it.
import test_tabs { css, open_tab }
import ../helpers/drafts {
  choose_notch, choose_note, chosen_bell, compose, copy_of_song_1, drafted_drum, drafted_levers,
  drafted_tune, marked, open_with, report, save_elsewhere, saved_part,
}
import ../helpers/player { Ear, click_all, heard, marks }
import ../speaker { Speaker }

with test_tabs, Speaker = Ear {}

test "a half-written tune survives a reload, and can be brought back after Clear" {
  tab = compose(["C", "low A"])
  tab.reload()
  tab.click("Workshop")
  tab.click("Clear")
  expect marks(tab, ".draft .bead") == ""
  tab.click("Bring it back")
  expect marks(tab, ".draft .bead") == "C a"
}

test "a tune's title survives a reload with it" {
  tab = compose(["C"])
  tab.type("Title", "For Ana")
  tab.reload()
  tab.click("Workshop")
  expect tab.value("Title") == "For Ana"
}

test "a tune and a title that were saved before there was a machine are kept" {
  tab = open_tab("/")
  save_elsewhere(tab, :tune, "C1D2E4C1D2E4")
  save_elsewhere(tab, :title, "Old")
  tab.reload()
  tab.click("Workshop")
  expect drafted_tune(tab) == "C1 D2 E4 C1 D2 E4" and tab.value("Title") == "Old"
  tab.click("Make the machine by hand")
  expect report(tab) == "No solution: 0 of 6 notes can be rung." and marked(tab) == 1
}

test "a damaged tune and machine start afresh, and the title is kept" {
  tab = open_tab("/")
  save_elsewhere(tab, :tune, "C2H2")
  save_elsewhere(tab, :machine, "DC/C1C1")
  save_elsewhere(tab, :title, "Mine")
  tab.reload()
  click_all(tab, ["Workshop", "Make the machine by hand"])
  expect drafted_tune(tab) == "" and tab.value("Title") == "Mine"
  expect drafted_drum(tab) == "............" and drafted_levers(tab) == ""
  click_all(tab, ["Add E", "Add a lever to E"])
  tab.reload()
  click_all(tab, ["Workshop", "Make the machine by hand"])
  expect drafted_tune(tab) == "E2"
  expect drafted_drum(tab) == "............" and drafted_levers(tab) == "E1"
}

test "a tune can be tapped out even if it can't be saved" {
  tab = compose(["C"])
  tab.set_storage_full(true)
  click_all(tab, ["Add D", "Add E", "Remove a note", "Clear", "Bring it back"])
  expect marks(tab, ".draft .bead") == "C D"
}

test "the machine can be changed even if it can't be saved" {
  tab = copy_of_song_1()
  tab.set_storage_full(true)
  click_all(tab, ["Add a notch", "Set the notch to G", "Notch 1: D", "Remove the notch"])
  expect drafted_drum(tab) == ".C.....G"
}

test "two tabs share a draft, as one changes it, replaces it and brings it back" {
  (first, second) = (copy_of_song_1(), open_tab("/#12"))
  second.click("Workshop")
  choose_note(first, 5)
  choose_note(second, 6)
  second.click("Remove the note")
  expect [first, second].all(tab => drafted_tune(tab) == "E2 D2 C4 E2 D2")
  expect first.count(css(".note[aria-pressed=true]")) == 0
  second.click("Start from Ding Dong Merrily")
  expect [first, second].all(tab => report(tab) == "Par 13, in 1 way.")
  second.click("Bring it back")
  for _ in 0..2 {
    for tab in [first, second] {
      expect drafted_tune(tab) == "E2 D2 C4 E2 D2" and tab.value("Title") == "Hot Cross Buns"
      expect saved_part(tab, :machine) == "D.C...../C1C2D1D4E3E8"
      tab.reload()
      tab.click("Workshop")
    }
  }
}

test "a tab that slept while another added notes doesn't save over them" {
  sleeper = compose(["C"])
  save_elsewhere(sleeper, :tune, "C2D2E2", is_heard: false)
  sleeper.click("Add F")
  expect marks(sleeper, ".draft .bead") == "C D E F"
}

test "a tab that slept while another filled the tune adds nothing to it" {
  sleeper = compose([])
  save_elsewhere(sleeper, :tune, "C1".repeat(48), is_heard: false)
  sleeper.click("Add F")
  expect marks(sleeper, ".draft .bead") == "C ".repeat(48).trim() and heard() == ""
}

test "a tab that slept while another changed the tune doesn't alter the wrong note" {
  sleeper = open_with("C2D2E2")
  choose_note(sleeper, 2)
  save_elsewhere(sleeper, :tune, "D2E2", is_heard: false)
  sleeper.click(
    each("Change the note to G", "8 half beats", "Insert a note before it", "Remove the note")
  )
  expect drafted_tune(sleeper) == "D2 E2" and chosen_bell(sleeper) == "" and heard() == ""
}

test "a tab that slept while another changed the machine alters no notch, but can add one" {
  sleeper = copy_of_song_1()
  choose_notch(sleeper, 3)
  save_elsewhere(sleeper, :machine, "GD.C/E3", is_heard: false)
  label = each("Set the notch to A", "Insert a notch before it", "Remove the notch", "Add a notch")
  sleeper.click(label)
  expect drafted_drum(sleeper) == if label == "Add a notch" { "GD.C." } else { "GD.C" }
}

test "a tab that slept while another filled a bell's levers breaks no limit" {
  sleeper = copy_of_song_1()
  sleeper.click("Lever C +1")
  save_elsewhere(sleeper, :machine, "D/C1C2C3", is_heard: false)
  sleeper.click(each("Add a lever to C", "Turn 3 notches", "Remove the lever"))
  expect drafted_levers(sleeper) == "C1 C2 C3"
}
