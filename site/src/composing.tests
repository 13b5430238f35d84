// Makes generated changes to the workshop's tune, and checks that no notes go missing.
import test_tabs { BrowserTab, css, open_tab }
import ./helpers/drafts { SavedPart, save_elsewhere, saved_part }
import ./helpers/player { Ear, marks }
import ./helpers/samples { even_tune }
import ./speaker { Speaker }

with test_tabs, Speaker = Ear {}

type Change = add | remove | clear | start_from_song | bring_back(pick: u8) | add_in_another_tab
type Changes = List<Change> where it.size <= 12

// The title and the machine are either blank or the song's. Clear's offer holds neither.
data Offer { tune: Text, is_copied: Bool? }

// A tune is a letter for each note. `offered` has what can be brought back, newest first.
data Sitting {
  tab: BrowserTab,
  tune: Text = "",
  is_copied: Bool = false,
  offered: List<Offer> = [],
}

fn Sitting.make(edit self, change: Change) {
  match change {
    :add => {
      @tab.click("Add G")
      @tune += "G"
    }
    :remove if @tab.is_enabled("Remove a note") => {
      @tab.click("Remove a note")
      @tune.truncate(@tune.size - 1)
    }
    :clear if @tab.is_enabled("Clear") => {
      @tab.click("Clear")
      @replace(Offer { tune: "", is_copied: none })
    }
    :start_from_song => {
      @tab.click("Start from Scale")
      if @tune != "CDE" or not @is_copied { @replace(Offer { tune: "CDE", is_copied: true }) }
    }
    :bring_back(pick) if not @offered.is_empty() => {
      index = Int(pick) % @offered.size
      @tab.click(css(".toast:nth-child({index + 1}) button", text: "Bring it back"))
      chosen = @offered.remove(index)
      @replace(chosen)
    }
    :add_in_another_tab => {
      @tune += "A"
      save_elsewhere(@tab, :tune, even_tune(@tune), is_heard: false)
      return
    }
    else => return
  }

  expect marks(@tab, ".draft .bead").replace(" ", "") == @tune
  expect saved_part(@tab, :tune) == even_tune(@tune)
  expect @tab.value("Title") == if @is_copied { "Scale" } else { "" }
  expect (saved_part(@tab, :machine) == "DE/C2") == @is_copied
  expect @tab.count(css(".toast")) == @offered.size
}

fn Sitting.replace(edit self, wanted: Offer) {
  replaced = Offer {
    tune: @tune,
    is_copied: if wanted.is_copied is none { none } else { some(@is_copied) },
  }

  if not replaced.tune.is_empty() or replaced.is_copied == true { @offered.insert(0, replaced) }
  @tune = wanted.tune
  @is_copied = wanted.is_copied else @is_copied
}

fn sit_through(changes: [Change]) {
  var sitting = Sitting { tab: open_tab("/#C2D2E2/DE/C2/Scale") }
  sitting.tab.click("Workshop")
  for change in changes { sitting.make(change) }
}

test "notes leave the tune only by Remove a note, or with an offer to bring them back" (
  changes: Changes,
) {
  set_time_limit(120s)
  sit_through(changes)
}

test "each of two offers brings back its own tune" {
  sit_through([:start_from_song, :clear, :add, :clear, :bring_back(each(0, 1)), :bring_back(0)])
}

test "Start from makes an offer just when it changes the newest draft, apart from the levers' order" {
  tab = open_tab("/#C2D2E2/DE/D1C2C3/Scale")
  tab.click("Workshop")
  tab.click("Start from Scale")
  (part, saved, is_lost) = each<(SavedPart, Str, Bool)>(
    (:machine, "DE/D1C2C3", false),
    (:machine, "DE/C2C3D1", false),
    (:machine, "DE/C3D1C2", false),
    (:machine, "DE/D1C2", true),
    (:machine, "DE/D1C2C3E1", true),
    (:machine, "DE/D1C2C4", true),
    (:machine, "DE/D2C1C3", true),
    (:machine, "ED/D1C2C3", true),
    (:machine, "DE./D1C2C3", true),
    (:tune, "C2D2F2", true),
    (:tune, "C2D2E4", true),
    (:tune, "", true),
    (:title, "scale", true),
    (:title, "", true),
  )

  save_elsewhere(tab, part, saved, is_heard: each(true, false))
  for _ in 0..3 {
    tab.click("Start from Scale")
    expect tab.count(css(".toast")) == if is_lost { 1 } else { 0 }
  }

  if is_lost {
    tab.click("Bring it back")
    expect saved_part(tab, part) == saved
  }
}
