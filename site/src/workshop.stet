// The draft that the player is working on, and the work of making a puzzle of it.
import router
import storage
import widgets/toasts
import ./bell { Bell }
import ./draft {
  Draft, Machine, MachineChange, NoteChange, TuneChange, bare_machine, changed_tune, machine_of,
  parse_machine, write_machine,
}
import ./drum { Lever }
import ./links
import ./notation
import ./par { best_solution }
import ./pinsmith { Level, Pinsmith, rounds_for_a_draft }
import ./puzzle { Length, Note, Puzzle }
import ./report { report_on }
import ./ringing
import ./session
import ./shelf
import ./songbook { Song }

pub const fewest_notes = 6
pub const batches = 100

const drafts = 6

pub type Choice = note(place: Size) | notch(index: Size) | lever(Lever)

live saved_tune = storage.slot("carillon-draft", "", on.outside_change: let_go())
pub live tune = read_tune(@saved_tune.value)

live saved_title = storage.slot("carillon-title", "")
pub live title = @saved_title.value

live saved_machine = storage.slot("carillon-machine", "", on.outside_change: let_go())
pub live machine = read_machine(@saved_machine.value)

pub live drafted = Puzzle { tune: @tune, drum: @machine.drum, levers: @machine.levers }
pub live report = if @tune.size < fewest_notes { none } else { some(report_on(@drafted)) }
pub live can_keep = @report is some(:solvable(_, _))

pub var is_open = false
pub var batches_done = 0

pub var chosen: Choice? = none
pub live chosen_note = if @chosen is some(:note(place)) { some(place) } else { none }
pub live chosen_notch = if @chosen is some(:notch(index)) { some(index) } else { none }
pub live chosen_lever = if @chosen is some(:lever(lever)) { some(lever) } else { none }

// Whatever is chosen is there to be seen.
tested claim if @chosen_note is some(place) { @is_open and place < @tune.size }
tested claim if @chosen_notch is some(index) { @is_open and index < @machine.drum.notches.size }
tested claim if @chosen_lever is some(lever) { @is_open and @machine.levers.has(lever) }

pub fn open() {
  session.hush()
  @is_open = true
}

pub fn close() {
  pin_drum.stop()
  leave()
}

fn leave() {
  session.hush()
  let_go()
  @is_open = false
}

// Choosing the same one again lets it go.
pub fn choose(choice: Choice) {
  @chosen = if @chosen == choice { none } else { some(choice) }
}

pub fn let_go() { @chosen = none }

pub fn set_title(text: Str) { @saved_title.set(text) }

pub fn add_note(bell: Bell, length: Length) {
  stop_playback()
  if save_tune_change(:add(Note { bell, length })) is not none { ringing.ring(bell) }
}

pub fn remove_last_note() {
  stop_playback()
  _ = save_tune_change(:remove_last)
}

pub fn change_note(change: NoteChange) {
  place = @chosen_note else return
  stop_playback()
  _ = save_tune_change(:at(place, change)) else return let_go()
  match change {
    :set_bell(bell) => ringing.ring(bell)
    :remove => let_go()
    :set_length(_) | :put_before(_) => {}
  }
}

pub fn allows(change: MachineChange) -> Bool { @machine.changed(change) is not none }

// Chooses the part that was changed or added.
pub fn change_machine(change: MachineChange) {
  changed = save_machine_change(change) else return let_go()
  match change {
    :add_notch => @chosen = :notch(changed.later.drum.notches.size - 1)
    :set_pin(index, _) | :put_notch_before(index) => @chosen = :notch(index)
    :add_lever(_) => @chosen = changed.later.levers.last().map(lever => Choice.lever(lever))
    :set_turn(lever, turn) => @chosen = :lever(Lever { ..lever, turn })
    :remove_notch(_) | :remove_lever(_) => let_go()
  }

  if change is :set_pin(_, some(bell)) {
    stop_playback()
    ringing.ring(bell)
  }
}

fn stop_playback() {
  // An offer can be taken up after the workshop has closed, when it's the game's tune that plays.
  if @is_open { session.hush() }
}

// What an offer holds, and can bring back.
type Contents = tune(List<Note>) | draft(Draft)

table notice_of_putting_in(contents: Contents) -> Str {
  :tune([]) => "The tune was cleared."
  :tune(_)  => "The tune was replaced."
  :draft(_) => "The draft was replaced."
}

fn Contents.is_blank(self) -> Bool {
  match self {
    :tune(notes) => notes.is_empty()
    :draft(whole) => whole.is_blank()
  }
}

pub fn clear_tune() { replace_with_offer(:tune([])) }

pub fn start_from(song: Song) {
  copied =
    machine_of(song.puzzle.drum, song.puzzle.levers) else panic("a song is within the limits")
  replace_with_offer(:draft(Draft { tune: song.puzzle.tune, title: song.title, machine: copied }))
}

// Offers to bring back what was there. Taking up that offer makes another, and so on.
action replace_with_offer(wanted: Contents) {
  overlap if running

  var put_in = wanted, taken_out = swap(wanted)

  // An offer that brought back nothing would be mistaken for an earlier one.
  if wanted is :draft(copied) and taken_out is :draft(own) and own.is_same_as(copied) { return }
  while not taken_out.is_blank() {
    if not await toasts.show_with_button(notice_of_putting_in(put_in), "Bring it back") { return }
    put_in = taken_out
    taken_out = swap(put_in)
  }
}

fn swap(wanted: Contents) -> Contents {
  let_go()
  stop_playback()
  match wanted {
    :tune(notes) => :tune(swap_tune(notes))
    :draft(whole) => :draft(swap_draft(whole))
  }
}

// `earlier` is what was saved when a change was made, which may have been another tab's work.
data Changed<T> { earlier: T, later: T }

// Returns none if the change was dropped.
fn save_tune_change(change: TuneChange) -> Changed<List<Note>>? {
  shown = copy @tune
  @saved_tune.change(it => {
    earlier = read_tune(it)

    // In a tune that this tab has yet to see, the same place may be another note's.
    if earlier != shown and change is :at(_, _) { return none }
    later = try changed_tune(earlier, change)
    it = notation.write_tune(later)
    some(Changed { earlier, later })
  })
}

// Returns none if the change was dropped.
fn save_machine_change(change: MachineChange) -> Changed<Machine>? {
  shown = copy @machine
  @saved_machine.change(it => {
    earlier = read_machine(it)

    // On a machine that this tab has yet to see, only adding a part is sure to do what was meant.
    if earlier != shown and change is not (:add_notch | :add_lever(_)) { return none }
    later = try earlier.changed(change)
    it = write_machine(later)
    some(Changed { earlier, later })
  })
}

// Returns the tune that was saved until now.
fn swap_tune(notes: [Note]) -> List<Note> {
  save_tune_change(:replace(notes))?.earlier else panic("a song's or a draft's tune fits")
}

// Returns the draft that was saved until now.
fn swap_draft(take wanted: Draft) -> Draft {
  written = @saved_machine.change(it => replace(edit it, write_machine(wanted.machine)))
  Draft {
    tune: swap_tune(wanted.tune),
    title: @saved_title.change(it => replace(edit it, wanted.title)),
    machine: read_machine(written),
  }
}

// A part that's missing or damaged starts afresh.
fn read_tune(saved: Str) -> List<Note> { notation.parse_tune(saved) else [] }
fn read_machine(saved: Str) -> Machine { parse_machine(saved) else bare_machine }

// Opens the puzzle when it's ready. The work is done in batches, so that the page stays alive.
pub action pin_drum(level: Level) {
  skip if running

  if @tune.size < fewest_notes { return }

  // Meanwhile, an offer or another tab may put a different draft in this one's place.
  name = copy @title
  var smith = Pinsmith(@tune, level, Random.below(1_000_000_000))
  for batch in 0..batches {
    @batches_done = batch
    await sleep(1ms)
    smith.tinker(drafts * rounds_for_a_draft / batches)
  }

  puzzle = smith.best_puzzle()
  par = best_solution(puzzle)?.size else panic("the pinsmith's puzzles can be solved")
  list_and_open(puzzle, name, par)
}

pub fn keep_machine() {
  if @report is some(:solvable(par, _)) { list_and_open(@drafted, @title, par) }
}

fn list_and_open(puzzle: Puzzle, name: Str, par: Int) {
  proved require best_solution(puzzle)?.size == par

  shelf.add(puzzle, name, par)
  leave()
  router.push(links.address_of(puzzle, name))
}
