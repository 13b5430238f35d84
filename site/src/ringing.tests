import test_tabs { css, open_tab, wait }
import ./player { Ear, heard, marks, strike }

with test_tabs, Speaker = Ear {}

test "strikes that come faster than the drum turns still sound each pin once, in order" {
  tab = open_tab("/")
  strike(tab, "E3 E3 D1 C2")
  wait(10s)
  expect heard() == "EDCEDCD"
  expect Speaker.click.calls.size == 9
}

test "winding back is silent, and a pin that never passed never sounds" {
  tab = open_tab("/")
  strike(tab, "E8")
  wait(300ms)
  tab.click(each("Undo", "Start over"))
  wait(10s)
  expect heard() == "ED"
}

test "undoing a strike that's still waiting lets the one before it finish" {
  tab = open_tab("/")
  strike(tab, "E8 C1")
  tab.click("Undo")
  wait(10s)
  expect heard() == "EDC"
}

test "a muted page plays in silence, even after a reload" {
  tab = open_tab("/")
  tab.click("Mute")
  tab.reload()
  strike(tab, "E3")
  wait(10s)
  expect heard() == "" and Speaker.click.calls.is_empty()
  expect marks(tab, ".rung .bead") == "E D C"
  tab.click("Mute")
  strike(tab, "E3")
  expect heard() == "E"
}

test "the bells that swing are the ones that have sounded" {
  tab = open_tab("/")
  expect tab.count(css(".bell")) == 3 and tab.count(css(".swinging")) == 0
  strike(tab, "E8")
  wait(300ms)
  expect marks(tab, ".swinging text") == "D E"
}
