import test_tabs { open_tab, wait }
import ./helpers/player { marks, strike }

// If the browser refused any call, the machine would stop at that note.
test "the browser's own audio takes every sound" with test_tabs {
  tab = open_tab("/")
  strike(tab, "E8")
  wait(2s)
  expect marks(tab, ".rung .bead") == "E D C"
}
