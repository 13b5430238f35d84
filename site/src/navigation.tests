import test_tabs { css, open_tab, wait }
import ./helpers/player { Ear, heard, marks, status, strike, tally }
import ./par { best_solution }
import ./speaker { Speaker }
import ./wording

with test_tabs, Speaker = Ear {}

test "the whole songbook can be played at par, one tune after another" {
  set_time_limit(120s)
  tab = open_tab("/")
  for index, song in songs {
    if index > 0 { tab.click("Next tune") }
    expect marks(tab, "h2") == "{index + 1}. {song.title}"
    earlier = heard()
    for lever in best_solution(song.puzzle) else [] { tab.click(wording.lever_name(lever)) }

    wait(60s)
    expect status(tab).starts_with("Par!")
    expect heard() == earlier + song.puzzle.tune.map(note => note.bell.letter).join("").repeat(2)
  }

  expect not tab.is_visible("Next tune")
  tab.click("Songbook")
  expect tab.is_visible("12 of 12 rung at par")
}

test "the songbook shows each result, and opens a song" {
  tab = open_tab("/")
  strike(tab, "E3 E3 D1 C1")
  tab.click("Songbook")
  expect tab.is_visible("0 of 12 rung at par") and marks(tab, ".result") == "Best 4"
  expect tab.texts(css(".size"))[2] == "16 notes, par 6"
  tab.click(css(".contents li:nth-child(3) a"))
  expect marks(tab, "h2") == "3. Westminster Quarters" and tally(tab) == ["0", "6", "–"]
  tab.back()
  expect marks(tab, "h2") == "1. Hot Cross Buns"
}

test "coming back opens the first song that hasn't been rung" {
  strike(open_tab("/"), "E8 E8")
  expect marks(open_tab("/"), "h2") == "2. Three Blind Mice"
}

test "leaving a song silences it, from the last lever's bell on" {
  tab = open_tab("/")
  strike(tab, "E8 E8")
  tab.click("Next tune")
  wait(30s)
  expect heard() == "EDC" + "E"
}

test "a link brings its own puzzle, whose par is searched for" {
  tab = open_tab("/#E1C1C1D1E1/.CD.ED/E2E1C1C4/For%20Ana")
  expect marks(tab, "h2") == "For Ana" and tally(tab) == ["0", "2", "–"]
  expect marks(tab, ".toast") == ""
}

test "a broken link says so" {
  tab = open_tab(each("/#99", "/#C2/D/C1/"))
  expect tab.has_text(css(".toast"), "That link has no tune that can be played")
  expect marks(tab, "h2") == "1. Hot Cross Buns"
}

test "a link that's cut among its levers, or just after them, is refused" {
  tab = open_tab("/#E2D2C4E2D2C4/D.C...../C1C2D1D4{each("E3", "E3E8")}")
  expect marks(tab, "h2") == "1. Hot Cross Buns"
  expect tab.has_text(css(".toast"), "That link has no tune that can be played")
}

test "a link that's cut in the middle of a title's letter still opens" {
  tab = open_tab("/#C1D1/D/C1/f{each("%", "%C", "%C3", "%C3%B")}")
  expect marks(tab, ".bead") == "C D" and marks(tab, ".toast") == ""
}

test "a link that has lost only its title, or some of it, still opens" {
  (ending, title) = each(("Buns", "Buns"), ("Bu", "Bu"), ("", "A Tune of Your Own"))
  tab = open_tab("/#E2D2C4E2D2C4/D.C...../C1C2D1D4E3E8/{ending}")
  expect marks(tab, "h2") == title and tally(tab) == ["0", "2", "–"]
  expect marks(tab, ".toast") == ""
}

test "song 1 is the same puzzle with spaces and its levers in another order, and there's no 13" {
  tab = open_tab("/#E2D2C4%20E2D2C4/D.C.%20..../E8%20E3%20D4%20D1%20C2%20C1/Mine")
  strike(tab, "E8 E3")
  expect marks(tab, "h2") == "Mine" and tally(tab) == ["2", "2", "2"]
  tab.click("Copy link")
  expect tab.is_visible("Copied. The link holds the whole puzzle.")
  tab.click("Songbook")
  expect tab.is_visible("1 of 12 rung at par") and not tab.is_visible("Your puzzles")
  tab.click("Close")
  tab.visit("/#13")
  expect tab.is_visible(
    "That link has no tune that can be played, so here's one from the songbook."
  )
  expect marks(tab, "h2") == "2. Three Blind Mice" and tab.address() == "/#2"
}
