// The evening behind the page. The town's windows light up as the tune goes on.
import random

const width = 2400
const ground = 240

// A window lights once the share of the tune that has rung is over `wakes_at`.
data Pane { x: Int, y: Int, wakes_at: F64 }
data House { outline: Text, panes: List<Pane> }

const far_houses = street(3, 130)
const near_houses = street(8, 60)
const stars = scatter_stars()

pub view Town(share_rung: F64) {
  <svg class="stars" aria-hidden="true">
    for i, (x, y) in stars key i { <circle cx="{x}%" cy="{y}%" r={0.6 + 0.35 * F64(i % 3)}/> }
  </svg>
  <svg
    class="town"
    viewBox="0 0 {width} {ground}"
    preserveAspectRatio="xMidYMax slice"
    aria-hidden="true"
  >
    <path class="far" d={far_houses.map(house => house.outline).join("")}/>
    <path class="near" d={near_houses.map(house => house.outline).join("")}/>
    for i, pane in near_houses.flat_map(house => house.panes) key i {
      <rect x={pane.x} y={pane.y} width="8" height="12" class.lit={share_rung > pane.wakes_at}/>
    }
  </svg>
}

fn scatter_stars() -> List<(F64, F64)> {
  var rng = random.new(1)
  List.filled_by(80, _ => (100.0 * rng.float(), 65.0 * rng.float()))
}

fn street(seed: Int, least_height: Int) -> List<House> {
  var rng = random.new(seed), houses = List<House>(), left = 0
  while left < width {
    bays = 2 + rng.below(2)
    eaves = ground - least_height - rng.below(50)
    var panes = List<Pane>()
    for y in eaves + 10..ground - 16 by 27 {
      for bay in 0..bays {
        panes.push(Pane { x: left + 11 + 20 * bay, y, wakes_at: rng.float() - 0.12 })
      }
    }

    frontage = 10 + 20 * bays
    roof = if rng.chance(0.5) {
      stepped_gable(frontage / 5)
    } else {
      "l{frontage / 2} -36 l{frontage / 2} 36"
    }

    houses.push(House { outline: "M{left} {ground} V{eaves} {roof} V{ground}Z", panes })
    left += frontage - 1
  }

  houses
}

fn stepped_gable(tread: Int) -> Text {
  "h{tread} v-13 ".repeat(2) + "h{tread} v13 ".repeat(2) + "h{tread}"
}
