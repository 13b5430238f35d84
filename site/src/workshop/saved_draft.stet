// The draft, as the browser keeps it for every tab. A change is made to the newest saved draft,
// which may be another tab's that this one has yet to show.
import storage
import ../draft {
  Draft, Machine, MachineChange, TuneChange, bare_machine, changed_tune, machine_of,
}
import ../notation
import ../puzzle { Note }
import ./choice

live saved_tune = storage.slot("carillon-draft", "", on.outside_change: choice.clear())
live saved_title = storage.slot("carillon-title", "")
live saved_machine = storage.slot("carillon-machine", "", on.outside_change: choice.clear())

pub live tune = read_tune(@saved_tune.value)
pub live title = @saved_title.value
pub live machine = read_machine(@saved_machine.value)
pub live puzzle = @machine.puzzle_with(@tune)

// A part that's missing or damaged starts afresh.
fn read_tune(saved: Str) -> List<Note> { notation.parse_tune(saved) else [] }

fn read_machine(saved: Str) -> Machine {
  (drum, levers) = notation.parse_machine(saved) else return bare_machine
  machine_of(drum, levers) else bare_machine
}

pub fn set_title(text: Str) { @saved_title.set(text) }

// What a change found saved, and what it left.
pub data Changed<T> { earlier: T, later: T }

// Returns none if the change was dropped.
pub fn change_tune(change: TuneChange) -> Changed<List<Note>>? {
  shown = copy @tune
  @saved_tune.change(it => {
    earlier = read_tune(it)

    // In a tune that this tab has yet to see, the same place may be another note's.
    if earlier != shown and change is :at(_, _) { return none }
    later = try changed_tune(earlier, change)
    it = notation.write_tune(later)
    some(Changed { earlier, later })
  })
}

// Returns none if the change was dropped.
pub fn change_machine(change: MachineChange) -> Changed<Machine>? {
  shown = copy @machine
  @saved_machine.change(it => {
    earlier = read_machine(it)

    // On a machine that this tab has yet to see, only adding a part is sure to do what was meant.
    if earlier != shown and change is not (:add_notch | :add_lever(_)) { return none }
    later = try earlier.changed(change)
    it = notation.write_machine(later.drum, later.levers)
    some(Changed { earlier, later })
  })
}

// Returns the tune that was saved until now.
pub fn swap_tune(notes: [Note]) -> List<Note> {
  change_tune(:replace(notes))?.earlier else panic("a song's or a draft's tune fits")
}

// Returns the draft that was saved until now.
pub fn swap_draft(take wanted: Draft) -> Draft {
  written = notation.write_machine(wanted.machine.drum, wanted.machine.levers)
  earlier_machine = @saved_machine.change(it => replace(edit it, written))
  Draft {
    tune: swap_tune(wanted.tune),
    title: @saved_title.change(it => replace(edit it, wanted.title)),
    machine: read_machine(earlier_machine),
  }
}
