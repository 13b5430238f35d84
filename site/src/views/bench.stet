// The part of the workshop in which the draft's machine is made by hand.
import icons { Icon }
import ../wording
import ../workshop { fewest_notes }

pub view Bench() {
  <ReportBar/>
}

view ReportBar() {
  is_solvable = workshop.report is some(:solvable(_, _))

  <div class="report" class.solvable={is_solvable}>
    <span class="lamp"><Icon name={if is_solvable { icons.bell_ring } else { icons.cog }}/></span>
    <div class="finding">
      <small>"Your own machine"</small>
      <p role="status">
        if workshop.report is some(report) { {wording.finding(report, workshop.tune.size)} }
      </p>
      if workshop.report is none { <p>"It's tried once the tune has {fewest_notes} notes."</p> }
    </div>
  </div>
}
