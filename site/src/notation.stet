// Puzzles in writing, for the songbook and for links. A tune is a letter and a length for each
// note, as in "E2 D2 C4". Levers are a letter and a turn each, as in "E3 C1". A drum has a letter
// for each pin and a dot for each bare notch, as in "DC..". Spaces mean nothing. A machine is
// "drum/levers", and a whole puzzle is "tune/drum/levers".
import ./bell { Bell }
import ./drum { Drum, Lever, Turn }
import ./puzzle { Length, Note, Puzzle }

// A link can come from anyone, and these are the most that the page has room to draw.
pub const most_notes = 48
pub const most_notches = 32
pub const most_levers_for_a_bell = 3

pub data Written { tune: Text, drum: Text, levers: Text }

pub fn write(puzzle: Puzzle) -> Text {
  "{write_tune(puzzle.tune)}/{write_machine(puzzle.drum, puzzle.levers)}"
}

pub fn write_machine(drum: Drum, levers: [Lever]) -> Text {
  "{write_drum(drum)}/{write_levers(levers)}"
}

pub fn write_tune(tune: [Note]) -> Text {
  tune.map(note => "{note.bell.letter}{note.length}").join("")
}

fn write_drum(drum: Drum) -> Text { drum.notches.map(pin => pin?.letter else ".").join("") }

fn write_levers(levers: [Lever]) -> Text {
  levers.map(lever => "{lever.bell.letter}{lever.turn}").join("")
}

// Reads the puzzle that `text` starts with. More may follow, after another slash.
pub fn parse_start(text: Str) -> Puzzle? {
  [tune, drum, levers, ..] = text.split('/').list() else return none
  parse(Written { tune, drum, levers })
}

pub fn parse_machine(text: Str) -> (Drum, List<Lever>)? {
  (drum, levers) = text.cut('/')
  (try parse_drum(drum), try parse_levers(try levers))
}

pub fn parse(written: Written) -> Puzzle? {
  // The numbers are README.md's, so that a slip in a constant can't change the claim too.
  claim if result is some(puzzle) {
    1 <= puzzle.tune.size <= 48
      and puzzle.drum.notches.size <= 32
      and every bell: Bell { puzzle.levers.count(lever => lever.bell == bell) <= 3 }
  }

  tune = try parse_tune(written.tune)
  drum = try parse_drum(written.drum)
  levers = try parse_levers(written.levers)
  if tune.is_empty() or not fits_keyboard(levers) { return none }
  Puzzle { tune, drum, levers }
}

pub fn parse_tune(text: Str) -> List<Note>? {
  var tune = List<Note>()
  for (bell, digit) in try parse_pairs(text) {
    tune.push(Note { bell, length: try Length.of(digit) })
  }

  if tune.size > most_notes { return none }
  tune
}

pub fn parse_levers(text: Str) -> List<Lever>? {
  var levers = List<Lever>()
  for (bell, digit) in try parse_pairs(text) {
    levers.push(Lever { bell, turn: try Turn.of(digit) })
  }

  levers
}

fn parse_drum(text: Str) -> Drum? {
  var notches = List<Bell?>()
  for letter in text.replace(" ", "").bytes {
    notches.push(if letter == '.' { none } else { some(try parse_bell(letter)) })
  }

  if notches.is_empty() or notches.size > most_notches { return none }
  Drum { notches }
}

pub fn fits_keyboard(levers: [Lever]) -> Bool {
  Set.of(levers).size == levers.size
    and Bell.all.all(bell => levers.count(lever => lever.bell == bell) <= most_levers_for_a_bell)
}

fn parse_pairs(text: Str) -> List<(Bell, Int)>? {
  var pairs = List<(Bell, Int)>()
  for pair in text.replace(" ", "").bytes.chunks(2) {
    [letter, digit] = pair else return none
    pairs.push((try parse_bell(letter), try digit.to_digit(10)))
  }

  pairs
}

fn parse_bell(letter: u8) -> Bell? { Bell.all.first_where(bell => bell.letter.bytes == [letter]) }
