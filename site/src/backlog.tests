import ./drum { Lever }

const lever = Step.strike(Lever { bell: :c, turn: 9 })
const pin = Step.notch(:d)
const bare = Step.notch(none)

fn at(ms: Int) -> MonotonicTime { MonotonicTime.distant_past() + 1h + 1ms * ms }

// When each step is played, if every timer is `lag` milliseconds late.
fn times(take backlog: Backlog, from: Int = 0, lag: Int = 0) -> List<Int> {
  var found = List<Int>(), now = from
  while not backlog.is_empty() {
    pause = backlog.pause(at(now)).ms()
    if pause > 0 { now += pause + lag }
    _ = backlog.take_next()
    found.push(now)
  }

  found
}

fn backlog_of(steps: [Step]) -> Backlog {
  var backlog = Backlog()
  backlog.add(steps, at(0))
  backlog
}

test "a lever with nothing before it rings at once" { expect times(backlog_of([lever])) == [0] }

test "a short run takes only the time that it needs" {
  expect times(backlog_of([bare, pin, lever])) == [10, 50, 90]
}

test "a long run is squeezed evenly" {
  expect times(backlog_of([pin; 9] + [lever])) == [10, 20, 30, 40, 50, 60, 70, 80, 90, 100]
}

test "late timers don't add up" {
  lag = each(1..60)
  expect times(backlog_of([pin; 9] + [lever]), lag: lag).all(ms => ms <= 100 + lag)
}

test "a later strike has its own time, and doesn't hold up the one before it" {
  var backlog = backlog_of([pin, lever])
  backlog.add([pin, pin, lever], at(80))
  expect times(backlog, from: 80) == [90, 100, 126, 153, 180]
}

test "however many steps are owed, none is late" (runs: List<List<Step>>) {
  var backlog = Backlog()
  for run in runs { backlog.add(run + [lever], at(0)) }

  found = times(backlog)
  expect found.size == runs.sum(run => run.size + 1) and found.all(ms => 0 <= ms <= 100)
}
