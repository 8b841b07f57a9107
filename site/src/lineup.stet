// The whole toy from the side: one crank and axle, with each cam edge on under its figure. It's
// only the lifts that are to scale, so that a large cam doesn't make the figures' movements hard to
// see.
import ./cam { Cam, motion_step }
import ./crank
import ./design { Plan }
import ./figures
import ./results
import ./workshop

// The picture's origin is the left end of the lid's top.
const headroom = 178.0
const axle_depth = 98.0
const floor_depth = 166.0
const crank_room = 64.0
const figure_width = 236.0

const units_a_millimeter = 1.6
const base_radius = 16.0

live bay_width = max(figure_width, 720.0 / F64(workshop.design.cams.size))
live box_width = @bay_width * F64(workshop.design.cams.size)

pub view Lineup() {
  <svg
    class="lineup"
    viewBox="-30 {-headroom} {@box_width + 30.0 + crank_room} {headroom + floor_depth + 16.0}"
    role="img"
    aria-label="All the figures, moving off one crank"
  >
    <rect class="back" width={@box_width} height={floor_depth}/>
    <rect
      class="spotlight"
      x={@bay_width * F64(workshop.selected)}
      width={@bay_width}
      height={floor_depth}
    />
    <Crank/>
    <g class="timber">
      <rect x="-12" width="14" height={floor_depth}/>
      <rect x={@box_width - 2.0} width="14" height={floor_depth}/>
      <rect x="-20" width={@box_width + 40.0} height="14" rx="3"/>
      <rect x="-20" y={floor_depth} width={@box_width + 40.0} height="14" rx="3"/>
    </g>
    for index, study in results.studies key index {
      plan = workshop.design.cams.get(index) else continue
      <g class="bay" transform="translate({@bay_width * (F64(index) + 0.5)} 0)">
        <Bay number={index + 1} plan={plan} cam={study.cam}/>
      </g>
    }
  </svg>
}

// Its handle points up at 0°, as the marks on the cams do.
view Crank() {
  live elbow = @box_width + 28.0
  live handle = axle_depth - 44.0 * crank.degrees.to_radians().cos()

  <path class="axle" d="M 0 {axle_depth} H {@elbow} V {@handle}"/>
  <rect class="knob" x={@elbow - 6.0} y={@handle - 8.0} width="34" height="16" rx="8"/>
}

view Bay(number: Int, plan: Plan, cam: Cam) {
  live travel = plan.motion.travel() * units_a_millimeter
  live middle = figures.middle(plan.toy, @travel)
  live lift = cam.lift(crank.step) * units_a_millimeter
  live cam_top = axle_depth - base_radius - @lift

  // The part of the cam that hangs under the axle is half a turn from the roller.
  live lift_below = cam.lift(motion_step(crank.step, 180)) * units_a_millimeter

  <g transform="translate({-@middle} 0)">
    <rect
      class="edge-on"
      x="-14"
      y={@cam_top}
      width="28"
      height={2.0 * base_radius + @lift + @lift_below}
      rx="3"
    />
    <rect
      class="rod"
      x="-4.5"
      y={-figures.rod_height - @lift}
      width="9"
      height={figures.rod_height + axle_depth - base_radius - 8.0}
      rx="4.5"
    />
    <rect class="roller" x="-9" y={@cam_top - 16.0} width="18" height="16" rx="4"/>
    <text x="26" y={floor_depth - 14.0}>"{number}"</text>
  </g>

  // This keeps a figure's scenery out of its neighbors' way.
  <svg
    x={-figure_width / 2.0}
    y={-headroom}
    width={figure_width}
    height={headroom}
    viewBox="{@middle - figure_width / 2.0} {-headroom} {figure_width} {headroom}"
  >
    <figures.Figure toy={plan.toy} lift={@lift} travel={@travel}/>
  </svg>
}
