// The steps that the drum has been hurried past, and that have yet to be heard. They're played as a
// quick run, since a chord would have no order, and each lever's bell ends a run.
import ./drum { Step }

// The rest of the quarter of a second is for the press itself, a slow frame and the sound card.
const longest_wait = 100ms

data Owed { step: Step, due: MonotonicTime }

pub type Backlog { owed: List<Owed> = [] }

pub fn Backlog.new() -> Backlog { Backlog {} }

pub fn Backlog.is_empty(self) -> Bool { @owed.is_empty() }

// Adds the steps that lead up to a lever's bell, and that bell, which is last.
pub fn Backlog.add(edit self, steps: [Step], now: MonotonicTime) {
  claim @owed.map(owed => owed.step) == old @owed.map(owed => owed.step) + steps

  // No strike puts off an earlier one's bell, or waits long for its own.
  claim (old @owed).is_prefix_of(@owed)
  claim every owed in @owed[old @owed.size..] { owed.due <= now + 100ms }

  is_alone = @owed.is_empty() and steps.size == 1
  due = if is_alone { now } else { now + longest_wait }
  @owed.extend(steps.map(step => Owed { step, due }))
}

// The wait before the next step. It goes by the clock, so a timer that's late is made up for.
pub fn Backlog.pause(self, now: MonotonicTime) -> Duration {
  // No pause runs past the time when any step is due, and there's none once a step is late.
  claim result >= 0s
  claim every owed in @owed { result == 0s or now + result <= owed.due }

  first = @owed.first() else return 0s
  var pause = room_before(first.step), wanted = 0
  for at, owed in @owed {
    invariant pause >= 0 and wanted >= 0 and (at == 0 or wanted >= room_before(first.step))
    invariant every earlier in @owed[..at] { pause <= max(0, (earlier.due - now).ms()) }

    // If the steps up to this one want more time than is left, they all give up the same share.
    wanted += room_before(owed.step)
    left = max(0, (owed.due - now).ms())
    pause = min(pause, left * room_before(first.step) / wanted)
  }

  Duration.from_ms(pause)
}

pub fn Backlog.take_next(edit self) -> Step? {
  claim result == (old @owed).first()?.step
  claim @owed == (old @owed)[min(1, old @owed.size)..]

  if @owed.is_empty() { none } else { @owed.remove(0).step }
}

// In milliseconds. A bell needs more room than a click, to be told from the one before it.
fn room_before(step: Step) -> Int {
  if step.bell() is none { 10 } else { 40 }
}
