// The graph of the rod's height against the crank's angle.
import vectors { vec2 }
import ./cam { crank_angle }
import ./crank
import ./design { Plan }
import ./motion { in_millimeters, tallest }
import ./paths
import ./results
import ./stretch { steps_per_turn }
import ./workshop

const top = in_millimeters(tallest)

// The grid has a line every 5 mm, up to the top.
const grid_heights = List.filled_by(tallest.units / 50 + 1, line => 5 * line)

live pauses = workshop.plan.motion.pauses(workshop.plan.delay)

// The drawing is in degrees and millimeters, and is stretched to fit. Words and dots would be
// stretched with it, so they're laid over it, at these percentages.
pub fn across(degrees: F64) -> F64 { degrees / 360.0 * 100.0 }
pub fn up(millimeters: F64) -> F64 { millimeters / top * 100.0 }

// The part of the curve between two steps.
fn curve_of(plan: Plan, first: Int, last: Int) -> Text {
  paths.through(List.filled_by(last - first + 1, count => {
    vec2(crank.degrees_at(first + count), plan.height_at(first + count))
  }))
}

pub view Plot() {
  live curve = curve_of(workshop.plan, 0, steps_per_turn)

  <svg viewBox="0 0 360 {top}" preserveAspectRatio="none" aria-hidden="true">
    <g transform="translate(0 {top}) scale(1 -1)">
      for degrees in 0..=360 by 30 { <path class="grid" d="M {degrees} 0 V {top}"/> }
      for height in grid_heights { <path class="grid" d="M 0 {height} H 360"/> }
      for index, plan in workshop.design.cams key index {
        if index != workshop.selected { <OtherCurve plan={plan}/> }
      }
      <path class="area" d="{@curve} V 0 H 0 Z"/>
      <path class="curve" d={@curve}/>
      <Pauses/>
      <Warnings/>
    </g>
  </svg>
  <div aria-hidden="true">
    <Ticks/>
    <CurveNumbers/>
    <PauseLabels/>
    <Playhead/>
  </div>
}

view OtherCurve(plan: Plan) {
  <path class="other" d={curve_of(plan, 0, steps_per_turn)}/>
}

// Where a curve first gets to its highest, in degrees and millimeters.
fn summit_of(plan: Plan) -> (F64, F64) {
  highest = plan.motion.points.max_by(point => (point.height, -point.angle)) else panic("no points")
  (F64(crank_angle(highest.angle, plan.delay)), in_millimeters(highest.height))
}

view CurveNumbers() {
  live summits = workshop.design.cams.map(summit_of)

  for index, (angle, height) in @summits key index {
    if index == workshop.selected { continue }

    // A copy has its summit in the same place, so their numbers go side by side. They run to the
    // left, since a pause at the summit has its label on the right.
    after = List.filled_by(@summits.size, i => i).count(later => {
      later > index
        and later != workshop.selected
        and (@summits[later].0 - angle).abs() < 12.0
        and (@summits[later].1 - height).abs() < 2.0
    })

    <span
      class="curve-number"
      style.left="{across(angle)}%"
      style.bottom="{up(height)}%"
      style.--after={after}
    >
      "{index + 1}"
    </span>
  }
}

view Ticks() {
  for degrees in 0..=360 by 30 {
    <span class="tick below" class.minor={degrees % 90 != 0} style.left="{across(F64(degrees))}%">
      "{degrees}°"
    </span>
  }
  for height in grid_heights {
    <span class="tick beside" style.bottom="{up(F64(height))}%">"{height} mm"</span>
  }
}

view Pauses() {
  for pause in @pauses key pause.from {
    <path class="pause" d="M {pause.from} {in_millimeters(pause.height)} H {pause.to}"/>
  }
}

view Warnings() {
  for finding in results.findings {
    <g class="check-{finding.check.name}">
      for i, zone in finding.zones key i {
        (from, to) = (crank.degrees_at(zone.first), crank.degrees_at(zone.last))
        <rect class="band" x={from} width={to - from} height={top}/>
        <path class="mark" d={curve_of(workshop.plan, zone.first, zone.last)}/>
      }
    </g>
  }
}

view PauseLabels() {
  for pause in @pauses key pause.from {
    if pause.to - pause.from >= 45 {
      <span
        class="pause-label"
        style.left="{across(F64(pause.from + pause.to) / 2.0)}%"
        style.bottom="{up(in_millimeters(pause.height))}%"
      >
        "pause"
      </span>
    }
  }
}

view Playhead() {
  <div class="playhead" style.left="{across(crank.degrees)}%">
    <span style.bottom="{up(workshop.plan.height_at(crank.step))}%"></span>
  </div>
}
