// The workshop has to work by keyboard alone.
import test_tabs { BrowserTab, open_tab }
import ../helpers/drafts { chosen_bell, drafted_drum, drafted_levers, drafted_tune, open_with }
import ../helpers/player { Ear, press_all }
import ../speaker { Speaker }

with test_tabs, Speaker = Ear {}

// Presses Tab until `label` has the focus, and then Enter.
fn press_by_keys(tab: BrowserTab, label: Str) {
  reach_by_keys(tab, label)
  tab.press("enter")
}

fn reach_by_keys(tab: BrowserTab, label: Str) {
  for _ in 0..70 {
    if tab.is_focused(label) { return }
    tab.press("tab")
  }

  panic("Tab never comes to {label}")
}

test "a puzzle can be made and kept by keyboard alone" {
  set_time_limit(120s)
  tab = open_tab("/#1")
  for label in ["Workshop", "Start from Hot Cross Buns"] { press_by_keys(tab, label) }

  reach_by_keys(tab, "Note 1: E, 2 half beats")
  press_all(tab, ["right", "right", "right", "enter"])
  for label in [
    "Insert a note before it",
    "Change the note to G",
    "6 half beats",
    "Done",
    "Make the machine by hand",
  ] {
    press_by_keys(tab, label)
  }

  reach_by_keys(tab, "Notch 1: D")
  press_all(tab, ["end", "enter"])
  press_by_keys(tab, "Remove the notch")
  reach_by_keys(tab, "Add a lever to low G")
  press_all(tab, ["end", "left", "left", "left", "enter"])
  press_by_keys(tab, "Turn 4 notches")
  expect drafted_tune(tab) == "E2 D2 C4 G6 E2 D2 C4" and drafted_drum(tab) == "D.C...."
  expect drafted_levers(tab) == "C1 C2 D1 D4 E3 E8 G4"
  press_by_keys(tab, "Keep this machine")
  expect tab.address() == "/#E2D2C4G6E2D2C4/D.C..../C1C2D1D4E3E8G4/Hot%20Cross%20Buns"
}

test "the notes are one Tab stop, which the arrows move through" {
  tab = open_with("C2D2E2F2")
  tab.focus("Clear")
  press_all(tab, ["tab", "end", "left", "up", "right", "enter"])
  expect chosen_bell(tab) == "E"
  press_all(tab, ["shift+tab", "shift+tab", "enter"])
  expect drafted_tune(tab) == "C2 D2 F2" and tab.is_focused("Note 3: F, 2 half beats")
}
