// Opening the workshop over a game, and bringing out the machine's controls.
import test_tabs { css, open_tab, wait }
import ../helpers/drafts { drafted_drum }
import ../helpers/player { Ear, click_all, heard, status, strike, tally }
import ../speaker { Speaker }

with test_tabs, Speaker = Ear {}

test "a look at the workshop leaves the game in hand, and its drum turning" {
  tab = open_tab("/")
  strike(tab, "E8")
  tab.click("Workshop")
  tab.click("Start from Hot Cross Buns")
  tab.type("Title", "deeds 1 2")
  tab.press("backspace")
  tab.click("Clear")
  tab.click("Close")
  wait(10s)
  expect heard() == "EDC" and status(tab) == "3 of 6 notes. The next is E."
}

test "keys don't reach the game, even after the workshop's focused button is disabled or gone" {
  set_time_limit(120s)
  tab = open_tab("/#1")

  // This moves the test to Chromium, which takes the focus from such a button.
  tab.set_reduced_motion(true)
  strike(tab, "E3")
  click_all(tab, ["Workshop", "Add C"])
  click_all(
    tab,
    each(["Clear"][..], ["Clear", "Bring it back"][..], [css(".note"), "Remove the note"][..]),
  )
  wait(1s)
  for key in ["backspace", "shift+backspace", "e", "e"] {
    tab.press(key)
    expect tally(tab)[0] == "1"
  }
}

test "the machine is folded away until it's asked for, and begins as 12 bare notches" {
  tab = open_tab("/")
  tab.click("Workshop")
  expect not tab.is_visible("Add a notch")
  tab.click("Make the machine by hand")
  expect tab.is_visible("Add a notch") and drafted_drum(tab) == "............"
}
