// Lines up what has rung with the tune, note by note, for the page to draw.
import ./bell { Bell }
import ./drum { Step }
import ./puzzle { Note }

// `strike` is the number of the strike, from 1, or none for a note that a pin rang.
pub data Sounded { bell: Bell, strike: Int? }

// `wanted` is none after the tune's end. `foreseen` is what would ring here, if the lever that the
// player is thinking about were struck.
pub data Place { wanted: Bell?, sounded: Sounded?, foreseen: Bell? }

pub fn Place.is_wrong(self) -> Bool { @sounded is some(sounded) and @wanted != sounded.bell }

// There's always one place past the end of the tune, so that the score keeps its size when a note
// too many rings.
pub fn places(tune: [Note], steps: [Step], phrase: [Bell]) -> List<Place> {
  notes = sounded_notes(steps)
  List.filled_by(tune.size + 1, i => Place {
    wanted: tune.get(i)?.bell,
    sounded: notes.get(i),
    foreseen: phrase.get(i - notes.size),
  })
}

// How high each of a tune's notes is drawn, from 0 for the lowest to 1 for the highest. A tune that
// spans less than a fifth stops short of 1, so that its small steps look small.
pub fn heights(bells: [Bell]) -> List<F64> {
  pitches = bells.map(bell => bell.semitones)
  lowest = pitches.min() else 0
  span = max(7, (pitches.max() else 0) - lowest)
  pitches.map(pitch => F64(pitch - lowest) / F64(span))
}

expect heights([:c, :high_c, :d, :c]) == [0.0, 1.0, 2.0 / 12.0, 0.0]
expect heights([:e, :c]) == [4.0 / 7.0, 0.0]

pub fn share_rung(all_places: [Place]) -> F64 {
  rung = all_places.count(place => place.sounded is not none and not place.is_wrong())
  F64(rung) / F64(all_places.count(place => place.wanted is not none))
}

fn sounded_notes(steps: [Step]) -> List<Sounded> {
  var notes = List<Sounded>(), strikes = 0
  for step in steps {
    match step {
      :strike(lever) => {
        strikes += 1
        notes.push(Sounded { bell: lever.bell, strike: strikes })
      }
      :notch(some(bell)) => notes.push(Sounded { bell, strike: none })
      :notch(none) => {}
    }
  }

  notes
}
