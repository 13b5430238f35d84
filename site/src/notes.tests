// Changing any note of the workshop's tune.
import test_tabs
import ./helpers/drafts { chosen_bell, drafted_tune, open_with }
import ./helpers/player { Ear, press_all }
import ./speaker { Speaker }

with test_tabs, Speaker = Ear {}

test "the notes are one Tab stop, which the arrows move through" {
  tab = open_with("C2D2E2F2")
  tab.focus("Clear")
  press_all(tab, ["tab", "end", "left", "up", "right", "enter"])
  expect chosen_bell(tab) == "E"
  press_all(tab, ["shift+tab", "shift+tab", "enter"])
  expect drafted_tune(tab) == "C2 D2 F2" and tab.is_focused("Note 3: F, 2 half beats")
}
