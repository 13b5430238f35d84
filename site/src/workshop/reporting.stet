// The report on the draft's own machine, and whether it shows.
import ../draft { fewest_notes }
import ../report { report_on }
import ./saved_draft
import ./workshop

pub live report = if saved_draft.tune.size < fewest_notes {
  none
} else {
  some(report_on(saved_draft.puzzle))
}

pub live can_keep = @report is some(:solvable(_, _))

// Nobody needs to be told that a machine which they never began has no solution.
pub live is_shown = workshop.is_unfolded or not saved_draft.machine.levers.is_empty()

// Whether this is the place in the tune where the machine stops short.
pub fn marks_note(place: Size) -> Bool { @is_shown and @report == :unsolvable(place) }
