// Estimates how a puzzle would go for a hasty player, who never strikes a wrong note but doesn't
// look ahead. They choose at random among the levers that fit, and favor those that ring more
// notes.
import ./drum { Lever }
import ./puzzle { Puzzle }

// How the hasty player comes to some point: the chance that they get there at all, the most and the
// fewest strikes that it takes, and the chance that they get there in that few.
pub data Arrival { chance: F64, most: Int, fewest: Int, chance_of_fewest: F64 }

// Returns how the end of the tune is reached, or none if it can't be.
pub fn survey(puzzle: Puzzle) -> Arrival? {
  positions = puzzle.drum.notches.size
  var arrivals: List<Arrival?> = List.filled(puzzle.tune.size * positions + 1, none)
  end = arrivals.size - 1
  arrivals[0] = Arrival { chance: 1.0, most: 0, fewest: 0, chance_of_fewest: 1.0 }
  for point in 0..end {
    here = copy arrivals[point] else continue
    (place, position) = (point / positions, point % positions)
    choices = puzzle.levers.filter_map(
      lever => (lever.turn, try notes_fitted(puzzle, place, position, lever))
    )
    all_notes = choices.sum(((_, notes)) => notes)
    for (turn, notes) in choices {
      next = min(end, (place + notes) * positions + puzzle.drum.position_after(position, turn))
      arrivals[next] = here.after_strike(F64(notes) / F64(all_notes)).merged(arrivals[next])
    }
  }

  arrivals[end]
}

// How many notes a lever would ring, or none if one is wrong. This builds no lists, since the
// pinsmith asks it millions of times.
fn notes_fitted(puzzle: Puzzle, place: Size, position: Size, lever: Lever) -> Int? {
  if puzzle.tune[place].bell != lever.bell { return none }

  var count = 1
  for offset in 0..lever.turn {
    pin = puzzle.drum.notches[puzzle.drum.position_after(position, offset)] else continue
    if puzzle.tune.get(place + count)?.bell != pin { return none }
    count += 1
  }

  count
}

fn Arrival.after_strike(self, share: F64) -> Arrival {
  Arrival {
    chance: @chance * share,
    most: @most + 1,
    fewest: @fewest + 1,
    chance_of_fewest: @chance_of_fewest * share,
  }
}

fn Arrival.merged(self, earlier: Arrival?) -> Arrival {
  other = earlier else return self
  fewest = min(@fewest, other.fewest)
  Arrival {
    chance: @chance + other.chance,
    most: max(@most, other.most),
    fewest,
    chance_of_fewest: @chance_within(fewest) + other.chance_within(fewest),
  }
}

fn Arrival.chance_within(self, fewest: Int) -> F64 {
  if @fewest == fewest { @chance_of_fewest } else { 0.0 }
}
