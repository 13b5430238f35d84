// What the game's screen shows and says, as a song is played.
import test_tabs { BoundingBox, BrowserTab, css, open_tab, wait }
import ./helpers/player { Ear, click_all, marks, sounds, status, strike, tally }
import ./speaker { Speaker }

with test_tabs, Speaker = Ear {}

test "the first screen has the first tune, its levers and its par" {
  tab = open_tab("/")
  expect marks(tab, ".tune .bead") == "E D C E D C"
  expect marks(tab, ".baton .cap") == "C C D D E E"
  expect marks(tab, ".baton .turn") == "+1 +2 +1 +4 +3 +8"
  expect tally(tab) == ["0", "2", "–"]
  expect status(tab) == "The tune begins on E. Strike one of its levers."
  expect tab.is_disabled("Undo") and tab.is_disabled("Start over")
}

test "README.md's example plays as it's shown, from the songbook and from its link" {
  (address, heading) =
    each(("/", "1. Hot Cross Buns"), ("/#E2D2C4E2D2C4/D.C...../C1C2D1D4E3E8/My%20Buns", "My Buns"))

  tab = open_tab(address)
  expect marks(tab, "h2") == heading
  tab.press("e")
  wait(2s)
  expect sounds() == "E.D..C"
  tab.press("d")
  wait(1s)
  expect sounds() == "E.D..C" + "E......D..C"
  expect status(tab) == "Par! Nobody can ring it in fewer than 2 strikes."
}

test "a strike fills in its notes, and numbers the one that was struck" {
  tab = open_tab("/")
  tab.click("Strike E, 3 notches")
  tab.click("Strike E, 3 notches")
  wait(5s)
  expect marks(tab, ".rung .bead") == "E D C E"
  expect marks(tab, ".tune li:nth-child(4) .struck") == "2" and marks(tab, ".struck") == "1 2"
  expect marks(tab, "li:nth-child(5)[aria-current] .bead") == "D"
  expect status(tab) == "4 of 6 notes. The next is D."
}

test "finishing says whether it was par" {
  tab = open_tab("/")
  strike(tab, "E3 E3 D1 C1")
  expect status(tab) == "Rung in 4 strikes. It can be done in 2."
  expect tab.count(css(".medal")) == 1 and tab.count(css(".medal.gold")) == 0
  tab.click("Start over")
  strike(tab, "E8 E3")
  expect status(tab) == "Par! Nobody can ring it in fewer than 2 strikes."
  expect tab.count(css(".medal.gold")) == 1
}

test "a wrong note is named, and locks the levers until it's undone" {
  tab = open_tab("/")
  strike(tab, "E3 C1 E3")
  wait(5s)
  expect status(tab) == "Note 4 should be E, but C rang. Undo that strike."
  expect marks(tab, ".stray") == "C" and tally(tab)[0] == "2"
  tab.click("Undo")
  expect marks(tab, ".stray") == "" and tally(tab)[0] == "1"
  expect status(tab) == "3 of 6 notes. The next is E."
}

test "a note after the end spoils the tune" {
  tab = open_tab("/")
  strike(tab, "E3 E3 D1 C2")
  wait(5s)
  expect status(tab) == "The tune was over, but the drum rang on with D. Undo that strike."
  expect marks(tab, ".tune li:nth-child(7) .stray") == "D"
}

fn drum_label(tab: BrowserTab) -> Text { tab.name_of(css(".wheel")) }

test "the drum turns a notch at a time, and the tune fills in as its pins pass" {
  tab = open_tab("/")
  expect marks(tab, ".pin-mark") == "D C" and marks(tab, ".dial-number") == "1 2 3 4 5 6 7 8"
  strike(tab, "E3")
  expect marks(tab, ".rung .bead") == "E"
  wait(300ms)
  expect marks(tab, ".rung .bead") == "E D"
  expect drum_label(tab).ends_with(": bare, C, bare, bare, bare, bare, bare, D")
  wait(1s)
  expect drum_label(tab).ends_with(": bare, bare, bare, bare, bare, D, bare, C")
  expect tab.attribute(css(".rim"), "style")?.contains("-135") == true
}

// The number on the dial that each pin is drawn beside.
fn dial_readings(tab: BrowserTab) -> List<Int> {
  numbers = tab.bounding_boxes(css(".dial-number"))
  tab.bounding_boxes(css(".pin")).map(pin => {
    distances = numbers.map(number => distance(pin, number))
    1 + (distances.find_where(found => found == distances.min()) else panic("there's no dial"))
  })
}

fn distance(a: BoundingBox, b: BoundingBox) -> F64 {
  (a.x - b.x + (a.width - b.width) / 2.0).hypot(a.y - b.y + (a.height - b.height) / 2.0)
}

test "each pin is drawn beside its distance from the reader, counted clockwise" {
  tab = open_tab("/#3")
  tab.set_reduced_motion(true)
  expect marks(tab, ".pin-mark") == "D g D E C" and dial_readings(tab) == [2, 5, 6, 7, 9]
  expect tab.bounding_boxes(css(".dial-number"))[0].x > tab.bounding_box(css(".reader")).x
  strike(tab, "C1")
  wait(2s)
  expect dial_readings(tab) == [1, 4, 5, 6, 8]
}

test "a higher note is drawn higher" {
  beads = open_tab("/").bounding_boxes(css(".bead"))
  expect beads[0].y < beads[1].y < beads[2].y and beads[3].y == beads[0].y
}

test "undoing a strike while it plays winds the drum back" {
  tab = open_tab("/")
  strike(tab, "E8")
  wait(300ms)
  tab.click("Undo")
  wait(5s)
  expect marks(tab, ".rung .bead") == ""
  expect drum_label(tab).ends_with(": D, bare, C, bare, bare, bare, bare, bare")
}

test "the whole town wakes for the whole tune" {
  tab = open_tab("/")
  strike(tab, "E3")
  wait(2s)
  expect tab.count(css(".town .lit")) < tab.count(css(".town rect"))
  strike(tab, "E3 D1 C1")
  wait(30s)
  expect tab.count(css(".town .lit")) == tab.count(css(".town rect"))
}

test "pointing at a lever shows its notches and its notes, and which of them would clash" {
  tab = open_tab("/#3")
  strike(tab, "C1")
  wait(2s)
  expect marks(tab, ".foreseen") == ""
  tab.hover("Strike E, 4 notches")
  expect marks(tab, ".foreseen") == "E D g" and marks(tab, ".clash") == ""
  expect marks(tab, ".swept") == "1 2 3 4"
    and tab.attribute(css(".sweep"), "stroke-dasharray") == "4 12"
  tab.focus("Strike low G, 5 notches")
  expect marks(tab, ".foreseen") == "g D g D" and marks(tab, ".clash") == "g D"
  tab.focus("Undo")
  expect marks(tab, ".foreseen") == "" and marks(tab, ".swept") == ""
}

test "a preview waits for the drum to stop" {
  tab = open_tab("/")
  strike(tab, "E8")
  tab.hover("Strike E, 3 notches")
  expect marks(tab, ".foreseen") == ""
  wait(2s)
  expect marks(tab, ".foreseen") == "E D C"
}

test "a preview doesn't follow the player to another song" {
  tab = open_tab("/#2")
  tab.click("Songbook")
  tab.click(css(".contents li:nth-child(1) a"))
  tab.hover("Strike E, 8 notches")
  expect marks(tab, ".foreseen") == "E D C"
  tab.back()
  expect marks(tab, "h2") == "2. Three Blind Mice" and marks(tab, ".foreseen") == ""
}

test "a hint counts down the strikes to undo, then points at a lever until one is struck" {
  tab = open_tab("/")
  strike(tab, "E3 E3 D1")
  tab.click("Hint")
  expect status(tab) == "Hint: par is out of reach from here. Undo 2 strikes."
  tab.click("Undo")
  expect status(tab) == "Hint: par is out of reach from here. Undo 1 strike."
  tab.click("Undo")
  expect status(tab) == "Hint: strike E +8." and marks(tab, ".hinted .turn") == "+8"
  strike(tab, "E3")
  expect status(tab) == "4 of 6 notes. The next is D." and marks(tab, ".hinted .turn") == ""
}

test "the low bells are named as low, and a link that's rung in one strike has no Next tune" {
  tab = open_tab("/#g2c2a2/cab/g2g3a1/Ends")
  expect status(tab) == "The tune begins on low G. Strike one of its levers."
  strike(tab, "a1")
  expect status(tab) == "Note 1 should be low G, but low A rang. Undo that strike."
  tab.click("Undo")
  strike(tab, "g3")
  expect status(tab) == "The tune was over, but the drum rang on with low B. Undo that strike."
  click_all(tab, ["Undo", "Hint"])
  expect status(tab) == "Hint: strike low G +2."
  strike(tab, "g2")
  expect status(tab) == "Par! Nobody can ring it in fewer than 1 strike."
  expect tab.is_visible("Copy link") and not tab.is_visible("Next tune")
}

test "a dead end is announced" {
  tab = open_tab("/#C2D2/..E/C1C2D1/")
  strike(tab, "C2")
  expect status(tab) == "A dead end: every lever would ring a wrong note. Undo a strike."
}

test "random play never panics, or breaks the claims in session.stet" {
  set_time_limit(120s)
  open_tab(each("/", "/#9")).run_random_steps(120)
}
