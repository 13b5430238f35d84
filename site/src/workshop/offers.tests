// Clear and Start from, and their offers to bring back what they replace.
import test_tabs { BrowserTab, css, open_tab, wait }
import ../helpers/drafts {
  SavedPart, compose, copy_of_song_1, drafted_drum, drafted_levers, drafted_tune, open_bench,
  report, save_elsewhere, saved_part,
}
import ../helpers/player { Ear, click_all, marks }
import ../helpers/samples { even_tune }
import ../speaker { Speaker }

with test_tabs, Speaker = Ear {}

// What each offer says, from the newest.
fn offers(tab: BrowserTab) -> List<Text> {
  tab.texts(css(".toast")).map(toast => Text(toast.cut_text(" Bring it back").0))
}

test "Clear's offer brings back just the tune, and offers what that replaced" {
  tab = copy_of_song_1()
  tab.click("Clear")
  expect offers(tab) == ["The tune was cleared."]
  click_all(tab, ["Add G", "Add a notch"])
  tab.type("Title", "Mine")
  tab.click("Bring it back")
  expect drafted_tune(tab) == "E2 D2 C4 E2 D2 C4" and drafted_drum(tab) == "D.C......"
  expect tab.value("Title") == "Mine" and offers(tab) == ["The tune was replaced."]
  tab.click("Bring it back")
  expect drafted_tune(tab) == "G2" and offers(tab) == ["The tune was replaced."]
}

test "notes that were added after Clear aren't lost by bringing the old tune back" {
  tab = compose(["C", "D"])
  click_all(tab, ["Clear", "Add G", "Add A", "Bring it back"])
  expect marks(tab, ".draft .bead") == "C D"
  tab.click("Bring it back")
  expect marks(tab, ".draft .bead") == "G A"
}

test "a blank draft gets no offer" { expect not copy_of_song_1().is_visible("Bring it back") }

test "Start from makes an offer if any part of the draft isn't blank, which lasts ten seconds" {
  tab = open_tab("/#1")
  (part, saved) = each<(SavedPart, Str)>((:tune, "G2"), (:title, "Mine"), (:machine, "./"))
  save_elsewhere(tab, part, saved)
  click_all(tab, ["Workshop", "Start from Hot Cross Buns"])
  expect drafted_tune(tab) == "E2 D2 C4 E2 D2 C4" and tab.value("Title") == "Hot Cross Buns"
  wait(9900ms)
  tab.click("Bring it back")
  expect saved_part(tab, part) == saved and report(tab) == ""
  tab.hover("Close")
  wait(10100ms)
  expect not tab.is_visible("Bring it back")
}

test "Start from makes an offer just when it changes the newest draft, apart from the levers' order" {
  tab = open_tab("/#C2D2E2/DE/D1C2C3/Scale")
  tab.click("Workshop")
  tab.click("Start from Scale")
  (part, saved, is_lost) = each<(SavedPart, Str, Bool)>(
    (:machine, "DE/D1C2C3", false),
    (:machine, "DE/C2C3D1", false),
    (:machine, "DE/C3D1C2", false),
    (:machine, "DE/D1C2", true),
    (:machine, "DE/D1C2C3E1", true),
    (:machine, "DE/D1C2C4", true),
    (:machine, "DE/D2C1C3", true),
    (:machine, "ED/D1C2C3", true),
    (:machine, "DE./D1C2C3", true),
    (:tune, "C2D2F2", true),
    (:tune, "C2D2E4", true),
    (:tune, "", true),
    (:title, "scale", true),
    (:title, "", true),
  )

  save_elsewhere(tab, part, saved, is_heard: each(true, false))
  for _ in 0..3 {
    tab.click("Start from Scale")
    expect tab.count(css(".toast")) == if is_lost { 1 } else { 0 }
  }

  if is_lost {
    tab.click("Bring it back")
    expect saved_part(tab, part) == saved
  }
}

test "a double click on Start from makes one offer, which brings back the player's own draft" {
  tab = open_bench("/#1")
  click_all(tab, ["Add C", "Add D", "Add E", "Add F", "Add G", "Add A"])
  tab.type("Title", "Mine")
  tab.set_storage_full(each(false, true))
  tab.double_click("Start from Hot Cross Buns")
  expect tab.count(css(".toast")) == 1
  tab.click("Bring it back")
  expect drafted_tune(tab) == "C2 D2 E2 F2 G2 A2" and tab.value("Title") == "Mine"
  expect drafted_drum(tab) == "............" and drafted_levers(tab) == ""
}

test "a double click on a blank draft makes no offer, but a press after a change does" {
  tab = open_bench("/#1")
  tab.double_click("Start from Hot Cross Buns")
  expect tab.count(css(".toast")) == 0
  click_all(tab, ["Add G", "Start from Hot Cross Buns"])
  expect tab.count(css(".toast")) == 1
  tab.click("Bring it back")
  expect drafted_tune(tab) == "E2 D2 C4 E2 D2 C4 G2"
}

test "a second Start from leaves the first one's offer the rest of its ten seconds" {
  tab = open_bench("/#1")
  click_all(tab, ["Add G", "Start from Hot Cross Buns"])
  wait(6s)
  tab.click("Start from Hot Cross Buns")
  wait(3900ms)
  expect tab.count(css(".toast")) == 1
  wait(1s)
  expect tab.count(css(".toast")) == 0
}

// The rest makes generated changes to the page and to a model, and checks that no notes go missing.
type Change = add | remove | clear | start_from_song | bring_back(pick: u8) | add_in_another_tab
type Changes = List<Change> where it.size <= 12

// The title and the machine are either blank or the song's. Clear's offer holds neither.
data Offer { tune: Text, is_copied: Bool? }

// A tune is a letter for each note. `offered` has what can be brought back, newest first.
data Sitting {
  tab: BrowserTab,
  tune: Text = "",
  is_copied: Bool = false,
  offered: List<Offer> = [],
}

fn Sitting.make(edit self, change: Change) {
  match change {
    :add => {
      @tab.click("Add G")
      @tune += "G"
    }
    :remove if @tab.is_enabled("Remove a note") => {
      @tab.click("Remove a note")
      @tune.truncate(@tune.size - 1)
    }
    :clear if @tab.is_enabled("Clear") => {
      @tab.click("Clear")
      @replace(Offer { tune: "", is_copied: none })
    }
    :start_from_song => {
      @tab.click("Start from Scale")
      if @tune != "CDE" or not @is_copied { @replace(Offer { tune: "CDE", is_copied: true }) }
    }
    :bring_back(pick) if not @offered.is_empty() => {
      index = Int(pick) % @offered.size
      @tab.click(css(".toast:nth-child({index + 1}) button", text: "Bring it back"))
      chosen = @offered.remove(index)
      @replace(chosen)
    }
    :add_in_another_tab => {
      @tune += "A"
      save_elsewhere(@tab, :tune, even_tune(@tune), is_heard: false)
      return
    }
    else => return
  }

  expect marks(@tab, ".draft .bead").replace(" ", "") == @tune
  expect saved_part(@tab, :tune) == even_tune(@tune)
  expect @tab.value("Title") == if @is_copied { "Scale" } else { "" }
  expect (saved_part(@tab, :machine) == "DE/C2") == @is_copied
  expect @tab.count(css(".toast")) == @offered.size
}

fn Sitting.replace(edit self, wanted: Offer) {
  replaced = Offer {
    tune: @tune,
    is_copied: if wanted.is_copied is none { none } else { some(@is_copied) },
  }

  if not replaced.tune.is_empty() or replaced.is_copied == true { @offered.insert(0, replaced) }
  @tune = wanted.tune
  @is_copied = wanted.is_copied else @is_copied
}

fn sit_through(changes: [Change]) {
  var sitting = Sitting { tab: open_tab("/#C2D2E2/DE/C2/Scale") }
  sitting.tab.click("Workshop")
  for change in changes { sitting.make(change) }
}

test "notes leave the tune only by Remove a note, or with an offer to bring them back" (
  changes: Changes,
) {
  set_time_limit(120s)
  sit_through(changes)
}

test "each of two offers brings back its own tune" {
  sit_through([:start_from_song, :clear, :add, :clear, :bring_back(each(0, 1)), :bring_back(0)])
}
