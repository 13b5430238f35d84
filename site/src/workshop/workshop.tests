import test_tabs { css, open_tab, wait }
import ../helpers/drafts { compose }
import ../helpers/player { Ear, follow_hints_to_par, heard, marks, status, strike }
import ../speaker { Speaker }

with test_tabs, Speaker = Ear {}

test "a composed tune becomes a puzzle that a friend can open and solve" {
  set_time_limit(120s)
  tab = compose(["low G", "C", "E", "G", "high C", "G", "E"])
  tab.type("Title", "50% / #1 für Ana?")
  tab.type("Machine", "Fiendish")
  tab.click("Pin the drum")
  wait(5s)
  tab.click("Copy link")
  link = tab.copied() else panic("nothing was copied")

  friend = open_tab("/#{link.cut('#').1 else ""}", browser: "friend")
  expect marks(friend, "h2") == "50% / #1 für Ana?"
  expect marks(friend, ".bead") == "g C E G C′ G E"
  expect friend.count(css(".baton")) == 5 * 3
  follow_hints_to_par(friend)
  expect status(friend).starts_with("Par!")
}

test "the link of a tune with no title ends in the usual one" {
  set_time_limit(120s)
  tab = compose(["C", "D", "E", "C", "D", "E"])
  tab.type("Title", each("", "  "))
  tab.click("Pin the drum")
  wait(5s)
  expect tab.address().ends_with("/A%20Tune%20of%20Your%20Own")
}

test "a look at the workshop leaves the game in hand, and its drum turning" {
  tab = open_tab("/")
  strike(tab, "E8")
  tab.click("Workshop")
  tab.click("Start from Hot Cross Buns")
  tab.type("Title", "deeds 1 2")
  tab.press("backspace")
  tab.click("Clear")
  tab.click("Close")
  wait(10s)
  expect heard() == "EDC" and status(tab) == "3 of 6 notes. The next is E."
}

test "closing the workshop calls off the pinning" {
  tab = compose([])
  tab.click("Start from Hot Cross Buns")
  expect marks(tab, ".draft .bead") == "E D C E D C"
  tab.click("Pin the drum")
  expect tab.is_disabled("Add C")
  tab.click("Close")
  wait(5s)
  expect marks(tab, "h2") == "1. Hot Cross Buns"
}
