// Making a puzzle of the draft, by Keep this machine or by Pin the drum.
import test_tabs { BrowserTab, css, open_tab, wait }
import ../helpers/drafts {
  choose_note, compose, copy_of_song_1, drafted_drum, drafted_levers, drafted_tune, open_bench,
  report,
}
import ../helpers/player { Ear, click_all, follow_hints_to_par, marks, status, strike, tally }
import ../speaker { Speaker }

with test_tabs, Speaker = Ear {}

fn listed(tab: BrowserTab) -> List<Text> {
  tab.click("Songbook")
  cards = tab.texts(css(".shelf strong, .shelf small"))
  tab.click("Close")
  cards
}

test "a kept machine opens with its link, heads Your puzzles, and can be rung at its par" {
  tab = copy_of_song_1()
  tab.store_file("carillon-puzzles/C1D1/D/C1", `{"title":"Old","par":1,"order":1}`.bytes)
  choose_note(tab, 4)
  click_all(tab, ["Insert a note before it", "Change the note to G", "6 half beats"])
  expect report(tab) == "No solution: 3 of 7 notes can be rung."
  click_all(tab, ["Add a lever to G", "Turn 5 notches"])
  expect report(tab) == "Par 3, in 2 ways."
  tab.click("Turn 1 notch")
  expect report(tab) == "Par 3, in 1 way."
  tab.type("Title", "Buns and More")
  tab.click("Keep this machine")
  expect tab.address() == "/#E2D2C4G6E2D2C4/D.C...../C1C2D1D4E3E8G1/Buns%20and%20More"
  expect listed(tab) == ["Buns and More", "7 notes, par 3", "Old", "2 notes, par 1"]
  strike(tab, "E3 G1 E8")
  expect status(tab) == "Par! Nobody can ring it in fewer than 3 strikes."
}

test "a machine is made from nothing, and stays in the draft through Keep and Pin the drum" {
  set_time_limit(120s)
  tab = open_bench("/")
  click_all(tab, ["Add E", "Add D", "Add C", "Add E", "Add D"])
  expect report(tab) == "" and tab.is_disabled("Keep this machine")
  tab.click("Add C")
  expect report(tab) == "No solution: 0 of 6 notes can be rung."
  for _ in 2..12 { click_all(tab, ["Notch 1: bare", "Remove the notch"]) }

  click_all(tab, ["Notch 1: bare", "Set the notch to D", "Notch 2: bare", "Set the notch to C"])
  click_all(tab, ["Add a lever to E", "Turn 2 notches"])
  expect report(tab) == "Par 2, in 1 way."
  tab.click("Keep this machine")
  expect tab.count(css(".bell")) == 3 and tab.count(css(".baton")) == 1
  strike(tab, "E2 E2")
  expect status(tab).starts_with("Par!")

  click_all(tab, ["Workshop", "Pin the drum"])
  wait(1s)
  expect tab.count(css(".baton")) == 6
  tab.click("Workshop")
  expect drafted_tune(tab) == "E2 D2 C2 E2 D2 C2"
  expect drafted_drum(tab) == "DC" and drafted_levers(tab) == "E2"
}

test "a tune of five notes can't be kept, though its machine rings it" {
  tab = open_bench("/#C1C1C1C1C1/./C1/Five")
  tab.click("Start from Five")
  expect tab.is_disabled("Keep this machine")
  tab.click("Add C")
  expect tab.is_enabled("Keep this machine")
}

test "a puzzle that an older page listed is still listed once, with its best, when it's kept again" {
  code = "C2C2D2b3C1D2E2E2F2E3D1C2D2C2b2C6/CbCDEE.D.C../b1b4C1C5D5D1E3E1F1F3"
  tab = open_tab("/")
  tab.store_file("carillon-puzzles/{code}", `{"title":"Anthem","par":5,"order":1}`.bytes)
  tab.store(:local, "carillon-progress", "\{\"fewest_strikes\":\{\"{code}\":5}}")
  tab.reload()
  click_all(tab, ["Songbook", css(".shelf a"), "Workshop", "Start from Anthem"])
  expect report(tab) == "Par 5, in 1 way."
  click_all(tab, ["Make the machine by hand", "Lever D +5", "Remove the lever"])
  click_all(tab, ["Add a lever to D", "Turn 5 notches", "Keep this machine"])
  expect listed(tab) == ["Anthem", "16 notes, par 5", "Par"] and tally(tab) == ["0", "5", "5"]
  click_all(tab, ["Songbook", "Remove Anthem"])
  tab.reload()
  expect listed(tab) == []
}

test "going on with the draft changes neither the kept puzzle, its best nor its game" {
  tab = copy_of_song_1()
  tab.click("Keep this machine")
  strike(tab, "E3 E8")
  address = tab.address()
  click_all(tab, ["Workshop", "Add G", "Notch 1: D", "Remove the notch", "Add a lever to G"])
  tab.type("Title", "Other")
  tab.click("Close")
  expect listed(tab) == ["Hot Cross Buns", "6 notes, par 2", "Par"]
  expect tally(tab) == ["2", "2", "2"] and tab.address() == address
}

test "Enter in the title pins the drum, unless the machine is being made by hand" {
  set_time_limit(120s)
  tab = copy_of_song_1()
  tab.press_in("Title", "enter")
  wait(1s)
  expect marks(tab, "h2") == "1. Hot Cross Buns Workshop"
  tab.click("Make the machine by hand")
  tab.press_in("Title", "enter")
  wait(1s)
  expect marks(tab, "h2") == "Hot Cross Buns"
}

test "nothing can be kept or changed while the drum is being pinned" {
  tab = copy_of_song_1()
  tab.click("Pin the drum")
  expect tab.is_disabled("Keep this machine") and tab.is_disabled("Add a notch")
  tab.click("Close")
}

test "keeping the puzzle that's being played leaves its game, unless the title has changed" {
  tab = copy_of_song_1()
  tab.click("Keep this machine")
  strike(tab, "E3")
  click_all(tab, ["Workshop", "Keep this machine"])
  expect tally(tab)[0] == "1" and status(tab) == "3 of 6 notes. The next is E."
  tab.click("Workshop")
  tab.type("Title", "  Buns  ")
  tab.click("Keep this machine")
  expect marks(tab, "h2") == "Buns" and tab.address().ends_with("/Buns") and tally(tab)[0] == "0"
  expect listed(tab) == ["Buns", "6 notes, par 2"]
}

test "each level has its own number of notches and levers, and its own longest turn" {
  set_time_limit(120s)
  (level, notches, levers, longest) =
    each(("Gentle", 12, 6, 5), ("Tricky", 18, 6, 7), ("Fiendish", 24, 9, 9))
  tab = copy_of_song_1()
  tab.type("Machine", level)
  tab.click("Pin the drum")
  wait(1s)
  expect tab.count(css(".wheel :is(.pin, .bare)")) == notches
  turns = tab.texts(css(".baton .turn")).filter_map(turn => turn.to_int())
  expect turns.size == levers and turns.all(turn => turn <= longest)
}

test "a composed tune becomes a puzzle that a friend can open and solve" {
  set_time_limit(120s)
  tab = compose(["low G", "C", "E", "G", "high C", "G", "E"])
  tab.type("Title", "50% / #1 für Ana?")
  tab.type("Machine", "Fiendish")
  tab.click("Pin the drum")
  wait(5s)
  tab.click("Copy link")
  link = tab.copied() else panic("nothing was copied")

  friend = open_tab("/#{link.cut('#').1 else ""}", browser: "friend")
  expect marks(friend, "h2") == "50% / #1 für Ana?"
  expect marks(friend, ".bead") == "g C E G C′ G E"
  expect friend.count(css(".baton")) == 5 * 3
  follow_hints_to_par(friend)
  expect status(friend).starts_with("Par!")
}

test "the link of a tune with no title ends in the usual one" {
  set_time_limit(120s)
  tab = compose(["C", "D", "E", "C", "D", "E"])
  tab.type("Title", each("", "  "))
  tab.click("Pin the drum")
  wait(5s)
  expect tab.address().ends_with("/A%20Tune%20of%20Your%20Own")
}

test "a pinning keeps the title that it began with, though another tab replaces the draft" {
  set_time_limit(120s)
  (first, second) = (copy_of_song_1(), open_tab("/#2"))
  first.click("Pin the drum")
  click_all(second, ["Workshop", "Start from Three Blind Mice"])
  wait(1s)
  expect marks(first, "h2") == "Hot Cross Buns"
}

test "closing the workshop calls off the pinning" {
  tab = compose([])
  tab.click("Start from Hot Cross Buns")
  expect marks(tab, ".draft .bead") == "E D C E D C"
  tab.click("Pin the drum")
  expect tab.is_disabled("Add C")
  tab.click("Close")
  wait(5s)
  expect marks(tab, "h2") == "1. Hot Cross Buns"
}
