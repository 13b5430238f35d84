// One attempt at a puzzle. A strike counts at once, but the machine takes time to play it, and
// `played` says how far it has got.
import ./bell { Bell }
import ./drum { Lever, Step, bells_of, movements, music }
import ./par { can_finish, is_playable }
import ./puzzle { Puzzle, Verdict, is_right_so_far, is_solution }

pub type Game {
  pub readonly puzzle: Puzzle,
  pub readonly strikes: List<Lever> = [],
  pub readonly steps: List<Step> = [],
  pub readonly played: Size = 0,
}
  // Only the puzzle's own levers are struck, so no game can beat par.
  claim is_playable(@puzzle, @strikes)
  claim @steps == @puzzle.drum.perform(@strikes)
  claim @steps == movements(@puzzle.drum, @strikes)
  claim @played <= @steps.size

pub fn Game.new(puzzle: Puzzle) -> Game {
  claim result.puzzle == puzzle and result.strikes == [] and result.played == 0

  Game { puzzle }
}

pub fn Game.verdict(self) -> Verdict {
  // The claims of `strike` call this, so a slip here would otherwise hide from them.
  claim (result == :solved) == is_solution(@puzzle, @strikes)
  claim (result is :astray(_)) == not is_right_so_far(@puzzle, @strikes)

  // The page names the next note or the wrong one from this, and not from `judge`.
  spec heard = music(@puzzle.drum, 0, @strikes)
  spec wanted = @puzzle.tune.map(note => note.bell)
  claim if result is :unfinished(rung) { rung == heard.size }
  claim if result is :astray(place) {
    place < heard.size and heard[..place].is_prefix_of(wanted) and wanted.get(place) != heard[place]
  }

  @puzzle.judge(@strikes)
}

pub fn Game.played_steps(self) -> [Step] { @steps[..@played] }

pub fn Game.notches_passed(self) -> Size { @played_steps().count(step => step is :notch(_)) }

// The notes that a lever would ring if it were struck next.
pub fn Game.phrase_of(self, lever: Lever) -> List<Bell> {
  claim music(@puzzle.drum, 0, @strikes + [lever]) == music(@puzzle.drum, 0, @strikes) + result

  bells_of(@puzzle.drum.steps_of(@puzzle.drum.position_left_by(@strikes), lever))
}

// Whether the tune is right so far, but every lever would spoil it.
pub fn Game.is_stuck(self) -> Bool {
  claim result
    == (@verdict() is :unfinished(_)
      and every lever in @puzzle.levers { not is_right_so_far(@puzzle, @strikes + [lever]) })

  // Nobody is told to turn back while they could still finish.
  claim every rest: List<Lever> {
    if can_finish(@puzzle, @strikes, rest) { not result }
  }

  :unfinished(rung) = @verdict() else return false
  melody = @puzzle.melody()

  // Any way to finish would begin with a lever that fits.
  spec position = @puzzle.drum.position_left_by(@strikes)
  prove every rest: List<Lever> {
    if is_solution(@puzzle, @strikes + rest) {
      rest.size > 0
        and music(@puzzle.drum, position, rest) == melody[rung..]
        and music(@puzzle.drum, position, [rest[0]]).is_prefix_of(melody[rung..])
        and is_right_so_far(@puzzle, @strikes + [rest[0]])
    }
  }

  not @puzzle.levers.any(lever => melody[rung..].starts_with(@phrase_of(lever)))
}

// The lever whose turn the drum is in the middle of.
pub fn Game.lever_down(self) -> Lever? {
  if @steps.get(@played) is not some(:notch(_)) { return none }
  some(:strike(lever)) = @played_steps().last_where(step => step is :strike(_))
    else panic("a notch passes only after a strike")
  lever
}

// The levers lock after a wrong note, and at the end of the tune.
pub fn Game.strike(edit self, lever: Lever) -> Bool {
  claim result == (@puzzle.levers.has(lever) and old @verdict() is :unfinished(_))
  claim @strikes == if result { old @strikes + [lever] } else { old @strikes }
  claim @played == old @played and @puzzle == old @puzzle

  // The machine may be partway through the steps, so to move one would repeat a pin or skip it.
  claim (old @steps).is_prefix_of(@steps)

  if not @puzzle.levers.has(lever) or @verdict() is not :unfinished(_) { return false }
  @strikes.push(lever)
  @steps = @puzzle.drum.perform(@strikes)
  true
}

pub fn Game.take_back(edit self) {
  claim @strikes == (old @strikes)[..max(0, old @strikes.size - 1)]
  claim @played == min(old @played, @steps.size) and @puzzle == old @puzzle
  claim @steps.is_prefix_of(old @steps)

  _ = @strikes.pop()
  @steps = @puzzle.drum.perform(@strikes)
  @played = min(@played, @steps.size)
}

pub fn Game.rewound(self) -> Game {
  claim result.puzzle == @puzzle and result.strikes == @strikes and result.played == 0
  claim result.steps == @steps

  Game { ..self, played: 0 }
}

// Hands out at once all the steps that are left before the latest strike's own notches.
pub fn Game.catch_up(edit self) -> List<Step> {
  // However it's hurried, no pin is skipped, repeated or out of order.
  claim @played_steps() == old @played_steps() + result
  claim @strikes == old @strikes and @puzzle == old @puzzle

  // No lever is left waiting, and none of the latest one's notches is hurried.
  claim every step in @steps[@played..] { step is :notch(_) }
  claim if result.size > 0 {
    @played_steps()
      == movements(@puzzle.drum, @strikes[..@strikes.size - 1])
        + [Step.strike(@strikes[@strikes.size - 1])]
  }

  lever = @strikes.last() else return []
  from = @played
  @played = max(from, @steps.size - lever.turn)
  @steps[from..@played]
}

// Hands out each step once, in order, and returns none when the machine has caught up.
pub fn Game.play_step(edit self) -> Step? {
  claim result == @steps.get(old @played)
  claim @played == min(old @played + 1, @steps.size)
  claim @strikes == old @strikes and @puzzle == old @puzzle

  step = try @steps.get(@played)
  @played += 1
  step
}
