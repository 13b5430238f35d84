// Makes a puzzle of any tune. The pinsmith starts from a bare drum, on which the tune can be played
// by hand, and tinkers with the pins and levers by simulated annealing. It keeps no change that
// leaves the tune unplayable.
import random
import ./bell { Bell }
import ./drum { Drum, Lever, Turn }
import ./puzzle { Note, Puzzle }
import ./survey { survey }

pub table Level | label: Str | notches: Size | levers_for_a_bell: Turn | longest_turn: Turn {
  gentle        | "Gentle"   | 12            | 2                       | 5
  tricky        | "Tricky"   | 18            | 2                       | 7
  fiendish      | "Fiendish" | 24            | 3                       | 9
}

// Drafts cool for this many rounds, and are then heated again to shake them out of a rut.
const rounds_to_cool = 10_000

data Draft { puzzle: Puzzle, merit: F64 }
pub type Pinsmith { level: Level, rng: random.Rng, current: Draft, best: Draft, rounds: Int = 0 }

pub fn Pinsmith.new(tune: [Note], level: Level, seed: Int) -> Pinsmith {
  require tune.size > 0

  var levers = List<Lever>()
  for bell in Bell.all.filter(bell => tune.any(note => note.bell == bell)) {
    for turn in 1..=level.levers_for_a_bell { levers.push(Lever { bell, turn }) }
  }

  puzzle = Puzzle { tune, drum: Drum { notches: List.filled(level.notches, none) }, levers }
  draft = Draft { merit: merit_of(puzzle) else panic("a bare drum plays any tune"), puzzle }
  Pinsmith { level, rng: random.new(seed), current: draft, best: draft }
}

pub fn Pinsmith.best_puzzle(self) -> Puzzle { @best.puzzle }

pub fn Pinsmith.tinker(edit self, rounds: Size) {
  for _ in 0..rounds {
    heat = 1.5 * (1.0 - F64(@rounds % rounds_to_cool) / F64(rounds_to_cool))
    @rounds += 1
    var puzzle = copy @current.puzzle
    for _ in 0..=@rng.below(3) { @alter(edit puzzle) }

    merit = merit_of(puzzle) else continue
    if merit < @current.merit + heat * (1.0 - @rng.float()).ln() { continue }
    @current = Draft { puzzle, merit }
    if merit > @best.merit { @best = @current }
  }
}

// A good puzzle lets the drum ring most of the tune, and is easy to finish but hard to finish at
// par.
fn merit_of(puzzle: Puzzle) -> F64? {
  ending = try survey(puzzle)
  drum_share = 1.0 - F64(ending.fewest) / F64(puzzle.tune.size)
  cunning = min(-ending.chance_of_fewest.ln(), 6.0)
  25.0 * drum_share + cunning + 1.5 * ending.chance.ln()
}

fn Pinsmith.alter(edit self, edit puzzle: Puzzle) {
  notch = @rng.below(@level.notches)
  match @rng.below(8) {
    0 | 1 => puzzle.drum.notches[notch] = puzzle.tune[@rng.below(puzzle.tune.size)].bell
    2 => puzzle.drum.notches[notch] = none
    3 | 4 => puzzle.drum = moved(puzzle.drum, notch, @rng.below(@level.notches))
    else => @regear(edit puzzle.levers)
  }
}

fn moved(drum: Drum, from: Size, to: Size) -> Drum {
  var notches = drum.notches
  pin = notches.remove(from)
  notches.insert(to, pin)
  Drum { notches }
}

fn Pinsmith.regear(edit self, edit levers: List<Lever>) {
  index = @rng.below(levers.size)
  lever = Lever { bell: levers[index].bell, turn: 1 + @rng.below(@level.longest_turn) }
  if not levers.has(lever) { levers[index] = lever }
}
