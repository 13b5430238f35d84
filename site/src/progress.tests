// The player's best result for each puzzle.
import test_tabs { open_tab, wait }
import ./helpers/player { Ear, follow_hints_to_par, heard, strike, tally }
import ./speaker { Speaker }

with test_tabs, Speaker = Ear {}

test "the best result is kept, and a worse or a spoiled one doesn't replace it" {
  tab = open_tab("/")
  strike(tab, "E3 E3 D1 C2")
  expect tally(tab) == ["4", "2", "–"]
  for (strikes, best) in [("E3 E3 D1 C1", "4"), ("E8 E8", "2"), ("E3 E3 D1 C1", "2")] {
    tab.reload()
    strike(tab, strikes)
    expect tally(tab)[2] == best
  }
}

test "two tabs that play at the same time keep each other's results" {
  (first, second, third) = (open_tab("/#1"), open_tab("/#1"), open_tab("/#C1D1/D/C1/"))
  strike(first, "E8")
  strike(second, "E3 E3 D1")
  strike(first, "E8")
  strike(third, "C1")
  strike(second, "C1")
  expect tally(second) == ["4", "2", "2"]
  for tab in [first, third] { tab.reload() }

  expect tally(first)[2] == "2" and tally(third)[2] == "1"
}

test "a tab that slept through another's result doesn't save over it" {
  sleeper = open_tab("/#C1D1/D/C1/")
  other = open_tab("/#1", browser: "other")
  strike(other, "E8 E8")
  results = other.stored(:local, "carillon-progress")
  sleeper.store(:local, "carillon-progress", results, is_heard: false)
  strike(sleeper, "C1")
  expect tally(open_tab("/#1"))[2] == "2"
}

test "a result that was saved earlier counts for just the same tune, drum and levers" {
  tab = open_tab("/#C1D1/D/C1/")
  tab.store(:local, "carillon-progress", `{"fewest_strikes":{"C1D1/D/C1":1}}`)
  expect tally(tab)[2] == "1"
  for code in ["C1D2/D/C1", "C1D1/D./C1", "C1D1/D/C1D1"] {
    tab.visit("/#{code}/")
    expect tally(tab) == ["0", "1", "–"]
  }
}

test "the order of the levers makes no difference to a best, and the lowest saved one counts" {
  tab = open_tab("/#C1C1C1C1/.C../{each("C1C2C3", "C3C1C2")}/")
  results = `{"C1C1C1C1/.C../C2C1C3":4,"C1C1C1C1/.C../C3C2C1":3,"C1C1C1C1/.C../C2C3C1":4,"junk":1}`
  tab.store(:local, "carillon-progress", "\{\"fewest_strikes\":{results}}")
  expect tally(tab)[2] == "3"
  strike(tab, "C3 C3")
  tab.visit("/#C1C1C1C1/.C../C1C3C2/")
  expect tally(tab) == ["0", "2", "2"]
}

test "a best on song 8's old machine doesn't carry over, and the hints reach par on the new one" {
  tab = open_tab("/#1")
  buns = "E2D2C4E2D2C4/D.C...../C1C2D1D4E3E8"
  jacques = "C2D2E2C2C2D2E2C2E2F2G4E2F2G4G1A1G1F1E2C2G1A1G1F1E2C2C2g2C4C2g2C4"
    + "/DCCDCEGEFGGEGGECC.CCgC/g1g5C1C5D2D4E2E3F1F3G1G6A1A3"
  tab.store(:local, "carillon-progress", "\{\"fewest_strikes\":\{\"{buns}\":2,\"{jacques}\":11}}")
  expect tally(tab) == ["0", "2", "2"]
  tab.visit("/#{jacques}/")
  expect tally(tab) == ["0", "11", "11"]
  tab.visit("/#8")
  expect tally(tab) == ["0", "11", "–"]
  follow_hints_to_par(tab)
  expect tally(tab) == ["11", "11", "11"]
}

test "the tune rings out even if its result can't be saved" {
  tab = open_tab("/")
  tab.set_storage_full(true)
  strike(tab, "E8 E8")
  wait(30s)
  expect heard() == "EDCEDC".repeat(2)
}
