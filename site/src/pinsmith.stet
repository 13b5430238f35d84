// Makes a puzzle of any tune. The pinsmith starts from a dull machine that can play it, and tinkers
// with the pins and levers by simulated annealing. It keeps no change that leaves the tune
// unplayable.
import random
import ./bell { Bell }
import ./drum { Drum, Lever, Turn }
import ./puzzle { Note, Puzzle }
import ./survey { survey }

pub table Level | label: Str | fewest_notches: Size | levers_for_a_bell: Turn | longest_turn: Turn {
  gentle        | "Gentle"   | 12                   | 2                       | 5
  tricky        | "Tricky"   | 18                   | 2                       | 7
  fiendish      | "Fiendish" | 24                   | 3                       | 9
}

// An attempt cools for this many rounds, and then the pinsmith starts on another.
pub const rounds_for_an_attempt = 10_000

data Attempt { puzzle: Puzzle, merit: F64 }

pub type Pinsmith {
  level: Level,
  rng: random.Rng,
  current: Attempt,
  best: Attempt,
  rounds: Int = 0,
}

pub fn Pinsmith.new(tune: [Note], level: Level, seed: Int) -> Pinsmith {
  require tune.size > 0

  attempt = fresh_attempt(tune, level, is_bare: true)
  Pinsmith { level, rng: random.new(seed), current: attempt, best: attempt }
}

// Either kind of fresh attempt can be solved. On a bare drum every note is struck, and otherwise
// every third note is struck with a lever that turns two notches.
fn fresh_attempt(tune: [Note], level: Level, is_bare: Bool) -> Attempt {
  var levers = List<Lever>()
  for bell in Bell.all.filter(bell => tune.any(note => note.bell == bell)) {
    for turn in 1..=level.levers_for_a_bell { levers.push(Lever { bell, turn }) }
  }

  var notches = List<Bell?>()
  for place, note in tune {
    if place % 3 != 0 {
      notches.push(if is_bare { none } else { some(note.bell) })
    }
  }

  while notches.size < max(level.fewest_notches, 2 * tune.size.ceil_div(3)) { notches.push(none) }

  puzzle = Puzzle { tune, drum: Drum { notches }, levers }
  Attempt { merit: merit_of(puzzle) else panic("a fresh attempt can be solved"), puzzle }
}

pub fn Pinsmith.best_puzzle(self) -> Puzzle { @best.puzzle }

pub fn Pinsmith.tinker(edit self, rounds: Size) {
  for _ in 0..rounds {
    (attempts, round) = (@rounds / rounds_for_an_attempt, @rounds % rounds_for_an_attempt)

    // A bare drum tends toward a few pins that are used many times, which suits a tune that repeats
    // itself.
    if round == 0 {
      @current = fresh_attempt(@best.puzzle.tune, @level, is_bare: attempts % 2 == 1)
    }

    heat = 2.5 * (1.0 - F64(round) / F64(rounds_for_an_attempt))
    @rounds += 1
    var puzzle = copy @current.puzzle
    for _ in 0..=@rng.below(3) { @alter(edit puzzle) }

    merit = merit_of(puzzle) else continue
    if merit < @current.merit + heat * (1.0 - @rng.float()).ln() { continue }
    @current = Attempt { puzzle, merit }
    if merit > @best.merit { @best = @current }
  }
}

// A good puzzle lets the drum ring most of the tune, and is easy to finish but hard to finish at
// par.
fn merit_of(puzzle: Puzzle) -> F64? {
  ending = try survey(puzzle)

  // With under a third of the notes left to strike, there's too little to work out.
  labor = F64(max(ending.fewest, puzzle.tune.size / 3))
  cunning = min(-ending.chance_of_fewest.ln(), 6.0)
  room_to_improve = F64(min(ending.most - ending.fewest, 4))
  cunning + room_to_improve + ending.chance.ln() - 2.0 * labor
}

fn Pinsmith.alter(edit self, edit puzzle: Puzzle) {
  notch = @rng.below(puzzle.drum.notches.size)
  match @rng.below(8) {
    0 | 1 => puzzle.drum.notches[notch] = puzzle.tune[@rng.below(puzzle.tune.size)].bell
    2 => puzzle.drum.notches[notch] = none
    3 | 4 => puzzle.drum = moved(puzzle.drum, notch, @rng.below(puzzle.drum.notches.size))
    else => @regear(edit puzzle.levers)
  }
}

fn moved(drum: Drum, from: Size, to: Size) -> Drum {
  var notches = drum.notches
  pin = notches.remove(from)
  notches.insert(to, pin)
  Drum { notches }
}

fn Pinsmith.regear(edit self, edit levers: List<Lever>) {
  index = @rng.below(levers.size)
  lever = Lever { bell: levers[index].bell, turn: 1 + @rng.below(@level.longest_turn) }
  if not levers.has(lever) { levers[index] = lever }
}
