import random
import test_tabs { BrowserTab, css, in_row, open_tab, role, wait }
import ./helpers/drafts { save_elsewhere }
import ./helpers/player { Ear, click_all, follow_hints_to_par, marks, strike, tally }
import ./helpers/samples { even_tune }
import ./speaker { Speaker }

with test_tabs, Speaker = Ear {}

// Pins a tune that has a letter for each note.
fn pin(tab: BrowserTab, tune: Str, title: Str) {
  save_elsewhere(tab, :tune, even_tune(tune))
  tab.click("Workshop")
  tab.type("Title", title)
  tab.type("Machine", "Gentle")
  tab.click("Pin the drum")
  wait(1s)
}

// What the songbook lists, which has to be open.
fn titles(tab: BrowserTab) -> List<Text> { tab.texts(css(".shelf strong")) }

test "a pinned puzzle is kept in the songbook with its best, apart from the twelve songs" {
  set_time_limit(120s)
  tab = open_tab("/")
  tab.click("Songbook")
  expect not tab.is_visible("Your puzzles")
  tab.click("Close")
  pin(tab, "CDECDE", "")
  (drum, levers) = (tab.name_of(css(".wheel")), marks(tab, ".baton"))
  par = tab.texts(css(".tally dd"))[1]

  tab.visit("/#2")
  tab.reload()
  tab.click("Songbook")
  expect tab.is_visible("Your puzzles") and titles(tab) == ["A Tune of Your Own"]
  expect marks(tab, ".shelf .size") == "6 notes, par {par}" and marks(tab, ".result") == ""
  tab.click(css(".shelf a"))
  expect tab.name_of(css(".wheel")) == drum and marks(tab, ".baton") == levers

  follow_hints_to_par(tab)
  tab.click("Songbook")
  expect marks(tab, ".shelf [aria-current] .result") == "Par"
  expect tab.is_visible("0 of 12 rung at par")
  tab.click("Close")

  tab.visit("/#E2D2C4E2D2C4/D.C...../C1C2D1D4E3E8/Buns")
  tab.click("Songbook")
  expect titles(tab) == ["A Tune of Your Own"] and marks(tab, ".shelf [aria-current]") == ""
}

// With this, the first puzzle that a tab makes of a tune is always the same.
data SameLuck {}

SameLuck is Random {
  fn below(self, _n: Int) -> Int { 0 }
  fn bytes(self, n: Int) -> List<u8> { List.filled(n, u8(7)) }
}

test "a puzzle that's pinned again is listed once, as the newest" with Random = SameLuck {} {
  set_time_limit(120s)
  (first, second) = (open_tab("/"), open_tab("/"))
  pin(first, "CDECDE", "Old")
  pin(first, "GABGAB", "Other")
  pin(second, "CDECDE", "50% / #1 für Ana?")
  first.click("Songbook")
  expect titles(first) == ["50% / #1 für Ana?", "Other"]
  first.click(css(".shelf li:first-child a"))
  expect marks(first, "h2") == "50% / #1 für Ana?" and first.address() == second.address()
}

test "a new puzzle comes first though the clock was set back, and damaged ones spoil nothing" {
  set_time_limit(120s)
  tab = open_tab("/")
  label = `{"title":"From 2100","par":1,"order":4102444800000}`
  tab.store_file("carillon-puzzles/C1D1/D/C1", label.bytes)
  tab.store_file("carillon-puzzles/no puzzle", label.bytes)
  tab.store_file("carillon-puzzles/C1/./C1", "no label".bytes)
  pin(tab, "CDECDE", "Today")
  tab.click("Songbook")
  expect titles(tab) == ["Today", "From 2100"]
}

test "a puzzle that can't be saved still opens, and the player is told" {
  set_time_limit(120s)
  tab = open_tab("/")
  click_all(tab, ["Workshop", "Start from Hot Cross Buns"])
  tab.set_storage_full(true)
  tab.click("Pin the drum")
  wait(1s)
  expect marks(tab, "h2") == "Hot Cross Buns"
  expect tab.has_text(role(:alert), "saved")
}

test "two tabs list the same puzzles, as one is removed and brought back to its place" {
  set_time_limit(120s)
  tabs = [open_tab("/"), open_tab("/")]
  pin(tabs[0], "CDECDE", "One")
  pin(tabs[1], "DEFDEF", "Two")
  pin(tabs[0], "EFGEFG", "Three")
  for tab in tabs { tab.click("Songbook") }

  expect tabs.all(tab => titles(tab) == ["Three", "Two", "One"])
  tabs[0].click("Remove Two")
  expect tabs.all(tab => titles(tab) == ["Three", "One"])
  tabs[0].click("Bring it back")
  expect tabs.all(tab => titles(tab) == ["Three", "Two", "One"])
}

test "two tabs that pin at the same moment keep both puzzles" {
  set_time_limit(120s)
  tabs = [open_tab("/"), open_tab("/")]
  for side, tab in tabs {
    save_elsewhere(tab, :tune, "C2D2E2C2D2E{side + 1}")
    click_all(tab, ["Workshop", "Pin the drum"])
  }

  wait(1s)
  for tab in tabs {
    tab.reload()
    tab.click("Songbook")
    expect titles(tab).size == 2
  }

  first = css(".shelf li:first-child a")
  expect tabs[0].attribute(first, "href") == tabs[1].attribute(first, "href")
}

// Lists a small puzzle, as if another tab had pinned it.
fn pin_elsewhere(tab: BrowserTab, title: Str, order: Int) {
  tab.store_file("carillon-puzzles/C1D1/D/C1", json.encode(Label { title, par: 1, order }).bytes)
}

test "removing a puzzle leaves its game and its best, and the offer lasts ten seconds" {
  tab = open_tab("/#C1D1/D/C1/Mine")
  pin_elsewhere(tab, "Mine", 1)
  strike(tab, "C1")
  click_all(tab, ["Songbook", "Remove Mine"])
  expect not tab.is_visible("Your puzzles")
  tab.click("Close")
  wait(9900ms)
  expect tab.is_visible("Bring it back")
  wait(200ms)
  expect not tab.is_visible("Bring it back")
  expect marks(tab, "h2") == "Mine" and tally(tab) == ["1", "1", "1"]
  tab.reload()
  expect tally(tab) == ["0", "1", "1"]
  tab.click("Songbook")
  expect titles(tab) == []
}

test "bringing back a puzzle that has been pinned again keeps its newer title" {
  tab = open_tab("/")
  pin_elsewhere(tab, "Old", 1)
  click_all(tab, ["Songbook", "Remove Old"])
  pin_elsewhere(tab, "New", 2)
  tab.click("Bring it back")
  expect titles(tab) == ["New"]
}

test "records that differ only in the order of their levers are listed, and removed, as one" {
  tab = open_tab("/#C1D1/D/C2D1C1/")
  for (levers, title, order) in [("C1C2D1", "Old", 1), ("D1C2C1", "New", 3), ("C2C1", "Other", 2)] {
    label = json.encode(Label { title, par: 1, order })
    tab.store_file("carillon-puzzles/C1D1/D/{levers}", label.bytes)
  }

  tab.click("Songbook")
  expect titles(tab) == ["New", "Other"] and marks(tab, ".shelf [aria-current] strong") == "New"
  tab.click("Remove New")
  expect titles(tab) == ["Other"]
  tab.click("Bring it back")
  expect titles(tab) == ["New", "Other"]
}

test "the end of a songbook that's taller than the window can be scrolled into view" {
  tab = open_tab("/")
  tab.resize(1280, 720)
  pin_elsewhere(tab, "Mine", 1)
  tab.click("Songbook")
  dialog = tab.bounding_box(css("dialog"))
  expect dialog.y + dialog.height <= 720.0
}

test "the offer to bring back a puzzle with the widest title fits a small phone" {
  tab = open_tab("/")
  tab.resize(360, 640)
  pin_elsewhere(tab, "W".repeat(40), 1)
  click_all(tab, ["Songbook", "Remove {"W".repeat(40)}"])
  button = tab.bounding_box("Bring it back")
  expect button.x + button.width <= 360.0
}

type Move = pin | remove | remove_and_bring_back | go_to_song | open_link | reload | reopen

data Listed { title: Text, address: Text }

// `listed` is what both tabs should show.
data Sitting { tabs: List<BrowserTab>, listed: List<Listed> = [] }

fn Sitting.make(edit self, move: Move, side: Size, turn: Size) {
  tab = copy @tabs[side]
  match move {
    :pin => {
      pin(tab, "CDEF" + "GAB"[turn % 3..][..1] + "CDEFGAB"[turn / 3..][..1], "No. {turn}")
      @listed.insert(0, Listed { title: "No. {turn}", address: tab.address() })
    }
    :remove | :remove_and_bring_back => {
      if @listed.is_empty() { return }
      index = turn % @listed.size
      click_all(tab, ["Songbook", "Remove {@listed[index].title}", "Close"])
      tab.click(if move == :remove { "Dismiss" } else { "Bring it back" })
      if move == :remove { _ = @listed.remove(index) }
    }
    :go_to_song => tab.visit("/#2")
    :open_link => tab.visit("{@listed.last()?.address else "/#C1D1/D/C1/"}-renamed")
    :reload => tab.reload()
    :reopen => {
      tab.close()
      @tabs[side] = open_tab("/")
    }
  }

  for looker in @tabs {
    looker.click("Songbook")
    expect titles(looker) == @listed.map(entry => entry.title)
    for entry in @listed {
      expect looker.attribute(in_row(entry.title, css("a")), "href") == entry.address[1..]
    }

    looker.click("Close")
  }
}

// The seeds are fixed, since each pinning takes seconds.
test "whatever two tabs do, both list just the puzzles that were pinned and not removed" {
  set_time_limit(120s)
  var rng = random.new(each(0..2)), sitting = Sitting { tabs: [open_tab("/"), open_tab("/")] }
  var moves = Move.all.flat_map(move => [move, move, move])
  rng.shuffle(edit moves)
  for turn, move in moves { sitting.make(move, rng.below(2), turn) }
}
