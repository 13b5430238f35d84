import test_tabs { BrowserTab, css, open_tab, wait }
import ./player { Ear, marks }
import ./speaker { Speaker }

with test_tabs, Speaker = Ear {}

// Pins a tune that has a letter for each note.
fn pin(tab: BrowserTab, tune: Str, title: Str) {
  tab.store(:local, "carillon-draft", "\"{tune.bytes.map(letter => "{Char(letter)}2").join("")}\"")
  tab.click("Workshop")
  tab.type("Title", title)
  tab.type("Machine", "Gentle")
  tab.click("Pin the drum")
  wait(1s)
}

// What the songbook lists, which has to be open.
fn titles(tab: BrowserTab) -> List<Text> { tab.texts(css(".shelf strong")) }

test "a pinned puzzle is kept in the songbook with its best, apart from the twelve songs" {
  set_time_limit(120s)
  tab = open_tab("/")
  tab.click("Songbook")
  expect not tab.is_visible("Your puzzles")
  tab.click("Close")
  pin(tab, "CDECDE", "")
  (drum, levers) = (tab.name_of(css(".wheel")), marks(tab, ".baton"))
  par = tab.texts(css(".tally dd"))[1]

  tab.visit("/#2")
  tab.reload()
  tab.click("Songbook")
  expect tab.is_visible("Your puzzles") and titles(tab) == ["A Tune of Your Own"]
  expect marks(tab, ".shelf .size") == "6 notes, par {par}" and marks(tab, ".result") == ""
  tab.click(css(".shelf a"))
  expect tab.name_of(css(".wheel")) == drum and marks(tab, ".baton") == levers

  while tab.is_visible("Hint") {
    tab.click("Hint")
    tab.click(css(".hinted"))
  }

  tab.click("Songbook")
  expect marks(tab, ".shelf [aria-current] .result") == "Par"
  expect tab.is_visible("0 of 12 rung at par")

  tab.visit("/#E2D2C4E2D2C4/D.C...../C1C2D1D4E3E8/Buns")
  tab.click("Songbook")
  expect titles(tab) == ["A Tune of Your Own"] and marks(tab, ".shelf [aria-current]") == ""
}
