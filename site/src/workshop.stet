// The draft that the player is working on, and the work of making a puzzle of it.
import router
import storage
import widgets/toasts
import ./bell { Bell }
import ./draft {
  Draft, MachineChange, NoteChange, TuneChange, bare_machine, changed_tune, machine_of,
  parse_machine, write_machine,
}
import ./drum { Lever }
import ./links
import ./notation { most_notes }
import ./par { best_solution }
import ./pinsmith { Level, Pinsmith, rounds_for_a_draft }
import ./puzzle { Length, Note, Puzzle }
import ./report { report_on }
import ./ringing
import ./session
import ./shelf
import ./songbook { Song }

pub const fewest_notes = 6
pub const batches = 100

const drafts = 6

pub type Choice = note(place: Size) | notch(index: Size) | lever(Lever)

live saved_tune = storage.slot("carillon-draft", "", on.outside_change: let_go())
pub live tune = notation.parse_tune(@saved_tune.value) else []

live saved_title = storage.slot("carillon-title", "")
pub live title = @saved_title.value

live saved_machine = storage.slot("carillon-machine", "", on.outside_change: let_go())
pub live machine = parse_machine(@saved_machine.value) else bare_machine

pub live drafted = Puzzle { tune: @tune, drum: @machine.drum, levers: @machine.levers }
pub live report = if @tune.size < fewest_notes { none } else { some(report_on(@drafted)) }
pub live can_keep = @report is some(:solvable(_, _))

pub var is_open = false
pub var batches_done = 0

pub var chosen: Choice? = none
pub live chosen_note = if @chosen is some(:note(place)) { some(place) } else { none }
pub live chosen_notch = if @chosen is some(:notch(index)) { some(index) } else { none }
pub live chosen_lever = if @chosen is some(:lever(lever)) { some(lever) } else { none }

// Whatever is chosen is there to be seen.
tested claim if @chosen_note is some(place) { @is_open and place < @tune.size }
tested claim if @chosen_notch is some(index) { @is_open and index < @machine.drum.notches.size }
tested claim if @chosen_lever is some(lever) { @is_open and @machine.levers.has(lever) }

pub fn open() {
  session.hush()
  @is_open = true
}

pub fn close() {
  pin_drum.stop()
  leave()
}

fn leave() {
  session.hush()
  let_go()
  @is_open = false
}

// Choosing the same one again lets it go.
pub fn choose(choice: Choice) {
  @chosen = if @chosen == choice { none } else { some(choice) }
}

pub fn let_go() { @chosen = none }

pub fn set_title(text: Str) { @saved_title.set(text) }

pub fn add_note(bell: Bell, length: Length) {
  if change_tune(:add(Note { bell, length })).size < most_notes { ringing.ring(bell) }
}

pub fn remove_note() { _ = change_tune(:remove_last) }

pub fn change_note(change: NoteChange) {
  place = @chosen_note else return
  shown = copy @tune
  if change_tune(:at(place, change)) != shown or change == :remove {
    let_go()
  } else if change is :set_bell(bell) {
    ringing.ring(bell)
  }
}

// Offers to bring back the tune that was there, which in turn offers to bring back this one.
pub action replace_tune(notes: List<Note>) {
  overlap if running

  var wanted = notes
  loop {
    notice = if wanted.is_empty() { "The tune was cleared." } else { "The tune was replaced." }
    let_go()
    wanted = change_tune(:replace(wanted))
    if wanted.is_empty() { return }
    if not await toasts.show_with_button(notice, "Bring it back") { return }
  }
}

// Offers to bring back the whole draft in the same way.
pub action start_from(song: Song) {
  overlap if running

  copied =
    machine_of(song.puzzle.drum, song.puzzle.levers) else panic("a song is within the limits")
  wanted = Draft { tune: song.puzzle.tune, title: song.title, machine: copied }
  var replaced = swap_draft(wanted)

  // An offer that brought back nothing would be mistaken for an earlier one.
  if replaced.is_same_as(wanted) { return }
  while not replaced.is_blank() {
    if not await toasts.show_with_button("The draft was replaced.", "Bring it back") { return }
    replaced = swap_draft(replaced)
  }
}

// Returns the newest saved draft, which may be another tab's.
fn swap_draft(take wanted: Draft) -> Draft {
  let_go()
  written = @saved_machine.change(it => replace(edit it, write_machine(wanted.machine)))
  Draft {
    tune: change_tune(:replace(wanted.tune)),
    title: @saved_title.change(it => replace(edit it, wanted.title)),
    machine: parse_machine(written) else bare_machine,
  }
}

// Changes the newest saved tune, which may be another tab's, and returns what that was.
fn change_tune(change: TuneChange) -> List<Note> {
  // An offer can be taken up after the workshop has closed, when it's the game's tune that plays.
  if @is_open { session.hush() }
  shown = copy @tune
  @saved_tune.change(it => {
    earlier = notation.parse_tune(it) else []

    // In a tune that this tab has yet to see, the same place may be another note's.
    if change is :at(_, _) and earlier != shown { return earlier }
    if changed_tune(earlier, change) is some(notes) { it = notation.write_tune(notes) }
    earlier
  })
}

pub fn allows(change: MachineChange) -> Bool { @machine.changed(change) is not none }

// Changes the newest saved machine, and chooses the part that was changed or added.
pub fn change_machine(change: MachineChange) {
  shown = copy @machine
  changed = @saved_machine.change(it => {
    earlier = parse_machine(it) else bare_machine

    // On a machine that this tab has yet to see, only adding a part is sure to do what was meant.
    if earlier != shown and change is not (:add_notch | :add_lever(_)) { return none }
    later = try earlier.changed(change)
    it = write_machine(later)
    some(later)
  })

  later = changed else return let_go()
  @chosen = match change {
    :add_notch => some(:notch(later.drum.notches.size - 1))
    :set_pin(index, _) | :put_notch_before(index) => some(:notch(index))
    :add_lever(_) => later.levers.last().map(lever => Choice.lever(lever))
    :set_turn(lever, turn) => some(:lever(Lever { ..lever, turn }))
    :remove_notch(_) | :remove_lever(_) => none
  }

  if change is :set_pin(_, some(bell)) {
    session.hush()
    ringing.ring(bell)
  }
}

// Opens the puzzle when it's ready. The work is done in batches, so that the page stays alive.
pub action pin_drum(level: Level) {
  skip if running

  if @tune.size < fewest_notes { return }

  // Meanwhile, an offer or another tab may put a different draft in this one's place.
  name = copy @title
  var smith = Pinsmith(@tune, level, Random.below(1_000_000_000))
  for batch in 0..batches {
    @batches_done = batch
    await sleep(1ms)
    smith.tinker(drafts * rounds_for_a_draft / batches)
  }

  puzzle = smith.best_puzzle()
  par = best_solution(puzzle)?.size else panic("the pinsmith's puzzles can be solved")
  list_and_open(puzzle, name, par)
}

pub fn keep_machine() {
  if @report is some(:solvable(par, _)) { list_and_open(@drafted, @title, par) }
}

fn list_and_open(puzzle: Puzzle, name: Str, par: Int) {
  proved require best_solution(puzzle)?.size == par

  shelf.add(puzzle, name, par)
  leave()
  router.push(links.address_of(puzzle, name))
}
