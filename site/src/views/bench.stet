// The part of the workshop in which the draft's machine is made by hand.
import icons { Icon }
import ../draft { fewest_notes }
import ../wording
import ../workshop/finishing
import ../workshop/reporting
import ../workshop/saved_draft
import ../workshop/workshop
import ./draft_drum { DraftDrum }
import ./draft_levers { DraftLevers }

fn toggle_fold() {
  workshop.toggle_fold()
  if workshop.is_unfolded { Window.scroll_to("by-hand") }
}

pub view Bench() {
  <h3 id="by-hand">
    <button class="plain" aria-expanded={workshop.is_unfolded} on.click={toggle_fold()}>
      <Icon name={if workshop.is_unfolded { icons.chevron_down } else { icons.chevron_right }}/>
      "Make the machine by hand"
    </button>
  </h3>
  if reporting.is_shown { <ReportBar/> }
  if workshop.is_unfolded {
    <DraftDrum/>
    <DraftLevers/>
  }
}

view ReportBar() {
  <div
    class="report"
    class.solvable={reporting.can_keep}
    class.idle={reporting.report is none and not workshop.is_unfolded}
  >
    <span class="lamp">
      <Icon name={if reporting.can_keep { icons.bell_ring } else { icons.cog }}/>
    </span>
    <div class="finding">
      <small>"Your own machine"</small>
      <p role="status">
        if reporting.report is some(report) { {wording.finding(report, saved_draft.tune.size)} }
      </p>
      if reporting.report is none { <p>"It's tried once the tune has {fewest_notes} notes."</p> }
    </div>
    <button
      class.primary={workshop.is_unfolded}
      disabled={not reporting.can_keep}
      on.click={finishing.keep_machine()}
    >
      "Keep this machine"
    </button>
  </div>
}
