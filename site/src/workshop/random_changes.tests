// Makes the same random changes to a draft in two tabs and to a plain model, and compares them.
import random
import test_tabs { BrowserTab, css }
import ../helpers/drafts {
  choose_notch, choose_note, chosen_part, copy_of_song_1, drafted_drum, drafted_levers,
  drafted_tune, open_bench, report,
}
import ../helpers/player { Ear, click_all, tally }
import ../speaker { Speaker }

with test_tabs, Speaker = Ear {}

type Move =
  | add_note
  | set_bell
  | set_length
  | insert_note
  | remove_note
  | add_notch
  | set_pin
  | bare_notch
  | insert_notch
  | remove_notch
  | add_lever
  | set_turn
  | remove_lever

// Each part is written as it is in a link. The bells are C, D and E, which sort by their letters.
data Model { notes: List<Text>, notches: List<Text>, levers: List<Text> }

fn Model.make(edit self, move: Move, tab: BrowserTab, edit rng: random.Rng) {
  bell = "CDE"[rng.below(3)..][..1]
  (note, notch) = (rng.below(@notes.size), rng.below(@notches.size))
  lever = rng.below(@levers.size)
  (owner, turn) = (copy @levers[lever][..1], 1 + rng.below(9))
  match move {
    :set_bell | :set_length | :insert_note | :remove_note => choose_note(tab, note + 1)
    :set_pin | :bare_notch | :insert_notch | :remove_notch => choose_notch(tab, notch + 1)
    :set_turn | :remove_lever => tab.click("Lever {owner} +{@levers[lever][1..]}")
    :add_note | :add_notch | :add_lever => {}
  }

  match move {
    :add_note => {
      tab.click("Add {bell}")
      @notes.push("{bell}2")
    }
    :set_bell => {
      tab.click("Change the note to {bell}")
      @notes[note] = "{bell}{@notes[note][1..]}"
    }
    :set_length => {
      tab.click("6 half beats")
      @notes[note] = "{@notes[note][..1]}6"
    }
    :insert_note => {
      tab.click("Insert a note before it")
      @notes.insert(note, "{@notes[note][..1]}2")
    }
    :remove_note => {
      tab.click("Remove the note")
      _ = @notes.remove(note)
    }
    :add_notch => {
      tab.click("Add a notch")
      @notches.push(".")
    }
    :set_pin => {
      tab.click("Set the notch to {bell}")
      @notches[notch] = bell
    }
    :bare_notch => {
      tab.click("Leave the notch bare")
      @notches[notch] = "."
    }
    :insert_notch => {
      tab.click("Insert a notch before it")
      @notches.insert(notch, ".")
    }
    :remove_notch => {
      tab.click("Remove the notch")
      _ = @notches.remove(notch)
    }
    :add_lever if @levers.count(other => other.starts_with(bell)) == 3 =>
      expect not tab.is_visible("Add a lever to {bell}")
    :add_lever => {
      tab.click("Add a lever to {bell}")
      @levers.push(
        ["1", "2", "3"].map(free => "{bell}{free}").filter(new => not @levers.has(new))[0]
      )
    }
    :set_turn if @levers.find("{owner}{turn}") is some(taken) and taken != lever =>
      expect tab.is_disabled(css(".turns button", text: "+{turn}"))
    :set_turn => {
      tab.click(css(".turns button", text: "+{turn}"))
      @levers[lever] = "{owner}{turn}"
    }
    :remove_lever => {
      tab.click("Remove the lever")
      _ = @levers.remove(lever)
    }
  }

  @levers.sort()
}

test "whatever two tabs do to a draft, both show it, and Keep opens it at the par reported" {
  set_time_limit(5m)
  var rng = random.new(each(0..4)), kept = 0
  tabs = [copy_of_song_1(), open_bench("/#2")]
  var model = Model {
    notes: ["E2", "D2", "C4", "E2", "D2", "C4"],
    notches: ["D", ".", "C", ".", ".", ".", ".", "."],
    levers: ["C1", "C2", "D1", "D4", "E3", "E8"],
  }

  var moves = Move.all.flat_map(move => [move, move, move])
  rng.shuffle(edit moves)
  for move in moves {
    tab = tabs[rng.below(2)]
    if tab.count(chosen_part()) == 1 { tab.click(chosen_part()) }

    model.make(move, tab, edit rng)
    for looker in tabs {
      expect drafted_tune(looker) == model.notes.join(" ")
      expect drafted_drum(looker) == model.notches.join("")
      expect drafted_levers(looker) == model.levers.join(" ")
    }

    said = report(tab)
    expect said == report(tabs[0]) and said == report(tabs[1])
    expect tab.is_enabled("Keep this machine") == said.starts_with("Par")
    if not said.starts_with("Par") { continue }
    click_all(tab, ["Keep this machine", "Workshop"])
    code = [model.notes, model.notches, model.levers].map(part => part.join("")).join("/")
    expect tab.address() == "/#{code}/Hot%20Cross%20Buns"
      and said.starts_with("Par {tally(tab)[1]},")
    kept += 1
  }

  expect kept > 0
}
