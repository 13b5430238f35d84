// A puzzle that's being made, and the changes to it. None of them can break a limit.
import ./bell { Bell }
import ./drum { Drum, Lever, Turn, longest_turn }
import ./identity { is_same_puzzle }
import ./notation { fits_keyboard, most_notches, most_notes }
import ./puzzle { Length, Note, Puzzle }

// A shorter tune can be drafted, but not made into a puzzle.
pub const fewest_notes = 6

pub data Draft { tune: List<Note>, title: Text, machine: Machine }

pub type Machine { pub readonly drum: Drum, pub readonly levers: List<Lever> }
  claim is_within_limits(@drum.notches, @levers)

// The numbers are README.md's, so that a slip in a constant can't change the claims too.
spec fn is_within_limits(notches: [Bell?], levers: [Lever]) -> Bool {
  1 <= notches.size <= 32
    and every bell: Bell { levers.count(lever => lever.bell == bell) <= 3 }
    and every later in 0..levers.size {
      every earlier in 0..later { levers[earlier] != levers[later] }
    }
}

pub const bare_machine = Machine { drum: Drum { notches: List.filled(12, none) }, levers: [] }

pub fn Draft.is_blank(self) -> Bool {
  @tune.is_empty() and @title.is_blank() and @machine == bare_machine
}

pub fn Draft.is_same_as(self, other: Draft) -> Bool {
  @title == other.title
    and is_same_puzzle(@machine.puzzle_with(@tune), other.machine.puzzle_with(other.tune))
}

pub fn Machine.puzzle_with(self, tune: [Note]) -> Puzzle {
  Puzzle { tune, drum: @drum, levers: @levers }
}

// Returns none if that would break a limit.
pub fn machine_of(drum: Drum, levers: [Lever]) -> Machine? {
  claim (result is not none) == is_within_limits(drum.notches, levers)
  claim if result is some(machine) { machine.drum == drum and machine.levers == levers }

  if drum.notches.size > most_notches or not fits_keyboard(levers) { return none }
  Machine { drum, levers }
}

pub type TuneChange = add(Note) | remove_last | replace(List<Note>) | at(place: Size, NoteChange)

// `put_before` makes a note of the same bell.
pub type NoteChange = set_bell(Bell) | set_length(Length) | put_before(Length) | remove

// Returns none if there's no such note, or no room for another.
pub fn changed_tune(tune: [Note], change: TuneChange) -> List<Note>? {
  claim if result is some(after) { after.size <= 48 }

  // A change to one note leaves all those before it and after it as they were.
  claim if change is :at(place, _) and result is some(after) {
    place < tune.size and tune[..place].is_prefix_of(after) and after.ends_with(tune[place + 1..])
  }

  var notes: List<Note> = tune
  match change {
    :add(note) => notes.push(note)
    :remove_last => _ = try notes.pop()
    :replace(others) => notes = others
    :at(place, _) if place >= notes.size => return none
    :at(place, :set_bell(bell)) => notes[place].bell = bell
    :at(place, :set_length(length)) => notes[place].length = length
    :at(place, :put_before(length)) => notes.insert(place, Note { ..tune[place], length })
    :at(place, :remove) => _ = notes.remove(place)
  }

  if notes.size > most_notes { return none }
  notes
}

pub type MachineChange =
  | add_notch
  | set_pin(index: Size, pin: Bell?)
  | put_notch_before(index: Size)
  | remove_notch(index: Size)
  | add_lever(Bell)
  | set_turn(lever: Lever, turn: Turn)
  | remove_lever(Lever)

// Returns none if there's no such notch or lever, or the change would break a limit.
pub fn Machine.changed(self, change: MachineChange) -> Machine? {
  // No change reaches beyond its own notch or lever.
  claim if result is some(after) {
    match change {
      :add_notch => after.levers == @levers and after.drum.notches == @drum.notches + [none]
      :set_pin(index, _) | :put_notch_before(index) | :remove_notch(index) => after.levers
          == @levers
        and @drum.notches[..index].is_prefix_of(after.drum.notches)
        and after.drum.notches.ends_with(@drum.notches[index + 1..])
      :add_lever(_) => after.drum == @drum and @levers.is_prefix_of(after.levers)
      :set_turn(lever, _) | :remove_lever(lever) => after.drum == @drum
        and every other in @levers { other == lever or after.levers.has(other) }
    }
  }

  var notches = @drum.notches, levers = @levers
  match change {
    :add_notch => notches.push(none)
    :set_pin(index, _) | :put_notch_before(index) | :remove_notch(index) if index >= notches.size =>
      return none
    :set_pin(index, pin) => notches[index] = pin
    :put_notch_before(index) => notches.insert(index, none)
    :remove_notch(index) => _ = notches.remove(index)
    :add_lever(bell) => levers.push(try @spare_lever(bell))
    :set_turn(lever, turn) => levers[try @levers.find(lever)].turn = turn
    :remove_lever(lever) => _ = levers.remove(try @levers.find(lever))
  }

  if notches.is_empty() { return none }
  machine_of(Drum { notches }, levers)
}

// The bell's shortest turn that isn't taken.
fn Machine.spare_lever(self, bell: Bell) -> Lever? {
  for turn in 1..=longest_turn {
    if not @levers.has(Lever { bell, turn }) { return Lever { bell, turn } }
  }

  none
}
