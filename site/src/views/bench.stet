// The part of the workshop in which the draft's machine is made by hand.
import icons { Icon }
import ../wording
import ../workshop { fewest_notes }
import ./barrel { Barrel }
import ./levers { Levers }

// Someone who only wants the drum pinned need never see the machine's controls.
pub var is_unfolded = false

// Nor need they be told that a machine which they never began has no solution.
pub live shows_report = @is_unfolded or not workshop.machine.levers.is_empty()

fn toggle_fold() {
  @is_unfolded = not @is_unfolded
  if @is_unfolded {
    Window.scroll_to("by-hand")
  } else if workshop.chosen_note is none {
    workshop.let_go()
  }
}

pub view Bench() {
  <h3 id="by-hand">
    <button class="plain" aria-expanded={@is_unfolded} on.click={toggle_fold()}>
      <Icon name={if @is_unfolded { icons.chevron_down } else { icons.chevron_right }}/>
      "Make the machine by hand"
    </button>
  </h3>
  if @shows_report { <ReportBar/> }
  if @is_unfolded {
    <Barrel/>
    <Levers/>
  }
}

view ReportBar() {
  <div
    class="report"
    class.solvable={workshop.can_keep}
    class.idle={workshop.report is none and not @is_unfolded}
  >
    <span class="lamp">
      <Icon name={if workshop.can_keep { icons.bell_ring } else { icons.cog }}/>
    </span>
    <div class="finding">
      <small>"Your own machine"</small>
      <p role="status">
        if workshop.report is some(report) { {wording.finding(report, workshop.tune.size)} }
      </p>
      if workshop.report is none { <p>"It's tried once the tune has {fewest_notes} notes."</p> }
    </div>
    <button
      class.primary={@is_unfolded}
      disabled={not workshop.can_keep}
      on.click={workshop.keep_machine()}
    >
      "Keep this machine"
    </button>
  </div>
}
