// The two ways to make a puzzle of the draft: Pin the drum, and Keep this machine.
import router
import ../draft { fewest_notes }
import ../links
import ../par { best_solution }
import ../pinsmith { Level, Pinsmith, rounds_for_an_attempt }
import ../puzzle { Puzzle }
import ../shelf
import ./reporting
import ./saved_draft
import ./workshop

pub const batches = 100

const attempts = 6

pub var batches_done = 0

// Opens the puzzle when it's ready. The work is done in batches, so that the page stays alive.
pub action pin_drum(level: Level) {
  skip if running

  if saved_draft.tune.size < fewest_notes { return }

  // Meanwhile, an offer or another tab may put a different draft in this one's place.
  title = copy saved_draft.title
  var smith = Pinsmith(saved_draft.tune, level, Random.below(1_000_000_000))
  for batch in 0..batches {
    @batches_done = batch
    await sleep(1ms)
    smith.tinker(attempts * rounds_for_an_attempt / batches)
  }

  puzzle = smith.best_puzzle()
  par = best_solution(puzzle)?.size else panic("the pinsmith's puzzles can be solved")
  list_and_open(puzzle, title, par)
}

pub fn stop_pinning() { pin_drum.stop() }

pub fn keep_machine() {
  if reporting.report is some(:solvable(par, _)) {
    list_and_open(saved_draft.puzzle, saved_draft.title, par)
  }
}

fn list_and_open(puzzle: Puzzle, title: Str, par: Int) {
  proved require best_solution(puzzle)?.size == par

  shelf.add(puzzle, title, par)
  workshop.leave()
  router.push(links.address_of(puzzle, title))
}
