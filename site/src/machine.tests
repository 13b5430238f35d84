// The draft's machine, and the report on it.
import test_tabs { BrowserTab, css, open_tab, wait }
import ./player { Ear, choose_note, drafted_tune, marked, marks, report }
import ./speaker { Speaker }

with test_tabs, Speaker = Ear {}

fn click_all(tab: BrowserTab, labels: [Str]) {
  for label in labels { tab.click(label) }
}

fn copy_of_song_1() -> BrowserTab {
  tab = open_tab("/#1")
  click_all(tab, ["Workshop", "Start from Hot Cross Buns"])
  tab
}

test "the report begins at six notes, and follows the tune" {
  tab = copy_of_song_1()
  expect report(tab) == "Par 2, in 3 ways." and marked(tab) is none
  tab.click("Remove a note")
  expect report(tab) == "" and marked(tab) is none
  tab.click("Add G")
  expect report(tab) == "No solution: 5 of 6 notes can be rung." and marked(tab) == 6
  click_all(tab, ["Clear", "Add E", "Add D", "Add C", "Add E", "Add D", "Add C"])
  expect report(tab) == "Par 2, in 3 ways."
}

test "Start from makes an offer if any part of the draft isn't blank, which lasts ten seconds" {
  tab = open_tab("/#1")
  (key, saved) = each(("draft", `"G2"`), ("title", `"Mine"`), ("machine", `"./"`))
  tab.store(:local, "carillon-{key}", saved)
  click_all(tab, ["Workshop", "Start from Hot Cross Buns"])
  expect drafted_tune(tab) == "E2 D2 C4 E2 D2 C4" and tab.value("Title") == "Hot Cross Buns"
  wait(9900ms)
  tab.click("Bring it back")
  expect tab.stored(:local, "carillon-{key}") == saved and report(tab) == ""
  tab.hover("Close")
  wait(10100ms)
  expect not tab.is_visible("Bring it back")
}

test "a blank draft gets no offer" { expect not copy_of_song_1().is_visible("Bring it back") }

test "a tune and a title that were saved before there was a machine are kept" {
  tab = open_tab("/")
  tab.store(:local, "carillon-draft", `"C1D2E4C1D2E4"`)
  tab.store(:local, "carillon-title", `"Old"`)
  tab.reload()
  tab.click("Workshop")
  expect drafted_tune(tab) == "C1 D2 E4 C1 D2 E4" and tab.value("Title") == "Old"
  expect report(tab) == "No solution: 0 of 6 notes can be rung." and marked(tab) == 1
}

test "a pinning keeps the title that it began with, though another tab replaces the draft" {
  set_time_limit(120s)
  (first, second) = (copy_of_song_1(), open_tab("/#2"))
  first.click("Pin the drum")
  click_all(second, ["Workshop", "Start from Three Blind Mice"])
  wait(1s)
  expect marks(first, "h2") == "Hot Cross Buns"
}

test "two tabs share a draft, as one changes it, replaces it and brings it back" {
  (first, second) = (copy_of_song_1(), open_tab("/#12"))
  second.click("Workshop")
  choose_note(first, 5)
  choose_note(second, 6)
  second.click("Remove the note")
  expect [first, second].all(tab => drafted_tune(tab) == "E2 D2 C4 E2 D2")
  expect first.count(css(".note[aria-pressed=true]")) == 0
  second.click("Start from Ding Dong Merrily")
  expect [first, second].all(tab => report(tab) == "Par 13, in 1 way.")
  second.click("Bring it back")
  for _ in 0..2 {
    for tab in [first, second] {
      expect drafted_tune(tab) == "E2 D2 C4 E2 D2" and tab.value("Title") == "Hot Cross Buns"
      expect tab.stored(:local, "carillon-machine") == `"D.C...../C1C2D1D4E3E8"`
      tab.reload()
      tab.click("Workshop")
    }
  }
}
