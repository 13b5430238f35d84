import test_tabs { css, open_tab, wait }
import ./bell { Bell }
import ./helpers/player { Ear, heard, marks, press_all, sounds, status, tally }
import ./helpers/samples { puzzle_of }
import ./speaker { Speaker }

test "every lever of the largest keyboard has a key of its own" {
  levers = Bell.all.map(bell => "{bell.letter}1 {bell.letter}2 {bell.letter}3").join("")
  puzzle = puzzle_of("C1", ".", levers)
  expect Set.of(puzzle.levers.map(lever => key_for(puzzle, lever))).size == 33
}

test "each key of the largest keyboard strikes the lever that shows it"
    with test_tabs, Speaker = Ear {} {
  levers = Bell.all.map(bell => "{bell.letter}3{bell.letter}1{bell.letter}2").join("")
  tab = open_tab("/#C1C1/./{levers}/")
  shown = tab.texts(css(".baton kbd"))
  expect shown.size == 33
  for index, key in shown {
    earlier = sounds()
    tab.press(key.lower_ascii())
    wait(1s)
    expect sounds() == earlier + Bell.all[index / 3].letter + ".".repeat(1 + index % 3)
    tab.press("backspace")
  }
}

test "a song can be played with the keys that the page shows" with test_tabs, Speaker = Ear {} {
  tab = open_tab("/")
  expect marks(tab, ".baton kbd").lower_ascii() == "q a w s e d"
  press_all(tab, ["e", "e", "s", "backspace", "w", "q"])
  expect status(tab) == "Rung in 4 strikes. It can be done in 2."
  tab.press("shift+backspace")
  expect tally(tab)[0] == "0"
  tab.press("2")
  expect status(tab).starts_with("Hint")
  tab.press("1")
  expect tab.is_visible("Stop")
}

test "a key that's held down strikes once" with test_tabs, Speaker = Ear {} {
  tab = open_tab("/")
  tab.key_down("e")
  tab.key_repeat("e")
  tab.key_up("e")
  wait(5s)
  expect heard() == "EDC"
}

test "keys strike nothing while the help is open" with test_tabs, Speaker = Ear {} {
  tab = open_tab("/")
  tab.click("How to play")
  tab.press("e")
  tab.press("escape")
  expect tally(tab)[0] == "0"
  tab.press("e")
  expect tally(tab)[0] == "1"
}
