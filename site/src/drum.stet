// The machinery: a lever rings its bell and turns the drum, and the pins that pass ring theirs.
import ./bell { Bell }

pub const longest_turn = 9

pub type Turn = Int where 1 <= it <= longest_turn
pub data Lever { bell: Bell, turn: Turn }

// Each notch is bare, or has a pin for one bell. The drum's position is the number of the notch
// that will pass the reader next, and it starts at 0.
pub data Drum { notches: List<Bell?> } where notches.size > 0

// One thing that the machine does: a lever goes down, or a notch passes the reader.
pub type Step = strike(Lever) | notch(Bell?)

pub fn Step.bell(self) -> Bell? {
  // `music` calls this too, so a slip here would otherwise hide from every claim.
  claim if self is :notch(pin) { result == pin }

  match self {
    :strike(lever) => lever.bell
    :notch(pin) => pin
  }
}

pub fn bells_of(steps: [Step]) -> List<Bell> { steps.filter_map(step => step.bell()) }

pub fn Drum.position_after(self, position: Size, turn: Size) -> Size {
  (position + turn) % @notches.size
}

// Where a run of strikes leaves the drum, which is where any later strikes take it up.
pub fn Drum.position_left_by(self, strikes: [Lever]) -> Size {
  claim result < @notches.size
  claim every later: List<Lever> {
    music(self, 0, strikes + later) == music(self, 0, strikes) + music(self, result, later)
  }

  prove every later: List<Lever> {
    music(self, 0, strikes + later)
      == music(self, 0, strikes) + music(self, travel(strikes) % @notches.size, later)
  } by {
    music_joins(self, 0, strikes, later)
  }

  @position_after(0, strikes.sum(lever => lever.turn))
}

// What one strike does, when the drum is at `position`.
pub fn Drum.steps_of(self, position: Size, lever: Lever) -> List<Step> {
  claim result == [Step.strike(lever)] + passing(self, position, lever.turn)

  var steps: List<Step> = [:strike(lever)]
  for offset in 0..lever.turn {
    steps.push(:notch(@notches[@position_after(position, offset)]))
  }

  steps
}

// All that a run of strikes does, from the drum's start.
pub fn Drum.perform(self, strikes: [Lever]) -> List<Step> {
  claim bells_of(result) == music(self, 0, strikes)
  claim result.size == strikes.size + travel(strikes)

  // However the turning is split among strikes, no notch is skipped, repeated or out of order.
  claim result.filter(step => step is :notch(_)) == passing(self, 0, travel(strikes))

  // Each lever goes down just before its own notches, whatever is struck later.
  claim result == movements(self, strikes)

  var steps = List<Step>(), position: Size = 0
  for at, lever in strikes {
    invariant bells_of(steps) + music(self, position, strikes[at..]) == music(self, 0, strikes)
    invariant steps.size == at + travel(strikes[..at])
    invariant position == travel(strikes[..at]) % @notches.size
    invariant steps.filter(step => step is :notch(_)) == passing(self, 0, travel(strikes[..at]))
    invariant steps == movements(self, strikes[..at])

    proof turns_join(self, travel(strikes[..at]), lever.turn)
    steps.extend(@steps_of(position, lever))
    position = @position_after(position, lever.turn)
  }

  steps
}

spec fn travel(strikes: [Lever]) -> Int { strikes.sum(lever => lever.turn) }

// The next `count` notches to pass the reader.
spec fn passing(drum: Drum, position: Int, count: Int) -> [Step] {
  require position >= 0

  range_list(0, count)
    .map(offset => Step.notch(drum.notches[(position + offset) % drum.notches.size]))
}

pub spec fn movements(drum: Drum, strikes: [Lever]) -> [Step] {
  lever = strikes.last() else return []
  earlier = strikes[..strikes.size - 1]
  position = travel(earlier) % drum.notches.size
  movements(drum, earlier) + [Step.strike(lever)] + passing(drum, position, lever.turn)
}

// The notes that `strikes` ring, when the drum starts at `position`.
pub spec fn music(drum: Drum, position: Int, strikes: [Lever]) -> [Bell] {
  require position >= 0

  lever = strikes.first() else return []
  pins = passing(drum, position, lever.turn).filter_map(step => step.bell())
  [lever.bell] + pins + music(drum, (position + lever.turn) % drum.notches.size, strikes[1..])
}

// Two turns pass the same notches as one turn that's as long as both.
proof fn turns_join(drum: Drum, first: Int, second: Int) {
  require first >= 0, second >= 0
  claim passing(drum, 0, first) + passing(drum, first % drum.notches.size, second)
    == passing(drum, 0, first + second)
}

proof fn music_joins(drum: Drum, position: Int, first: [Lever], second: [Lever]) {
  require 0 <= position < drum.notches.size
  claim music(drum, position, first + second)
    == music(drum, position, first)
      + music(drum, (position + travel(first)) % drum.notches.size, second)

  if first.size > 0 {
    music_joins(drum, (position + first[0].turn) % drum.notches.size, first[1..], second)
  }
}
