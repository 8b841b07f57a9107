// The toy: its box, the cam and roller inside, and the controls for its crank.
import icons { Icon }
import vectors { Vec2 }
import ./checks { Check }
import ./crank
import ./figures
import ./lineup { Lineup }
import ./paths
import ./results
import ./wording
import ./workshop

const width = 400.0
const lid = -152.0

// The picture's origin is the axle. With several cams it stops at the lid, since the figures are in
// the lineup.
live axle_depth = if workshop.design.has_several() { 1.0 - lid } else { 324.0 }
live height = @axle_depth + 136.0

live travel = workshop.plan.motion.travel()
live widest = F64(workshop.plan.base) + @travel

// The picture's units to a millimeter. The cam has to clear the floor, the roller the lid, and the
// figure the top of the picture.
live scale = min(
  min(108.0 / @widest, 132.0 / (@widest + F64(results.cam.rig.roller))),
  44.0 / max(@travel, 11.0),
)

// The checks that fail where the crank is now.
live troubles = Check.all.filter(check => not check.passes_at(results.cam, crank.step))

pub view Stage() {
  <section class="panel stage" aria-label="The toy">
    if workshop.design.has_several() { <Lineup/> }
    <Scene/>
    <div class="crank">
      <button
        class="icon"
        aria-label={if crank.is_turning { "Pause" } else { "Play" }}
        on.click={crank.start_or_stop()}
      >
        <Icon name={if crank.is_turning { icons.pause } else { icons.play }}/>
      </button>
      <input
        type="range"
        aria-label="Crank angle"
        min="0"
        max="359"
        value={crank.degrees.floor()}
        on.input={crank.turn_to(value)}
      />
      <span class="number" id="crank-angle">"{crank.degrees.floor().to_fixed(0)}°"</span>
    </div>
  </section>
}

// The direction of the pointer from the axle, in degrees clockwise.
fn bearing(event: PointerEvent) -> F64 {
  across = event.x / event.width * width - width / 2.0
  down = event.y / event.height * @height - @axle_depth
  down.atan2(across).to_degrees()
}

view Scene() {
  var held_at: F64? = none

  <svg
    class="scene"
    viewBox="{-width / 2.0} {-@axle_depth} {width} {@height}"
    role="img"
    aria-label="The cam turning inside the toy"
    on.pointerdown={
      if event.button == 0 {
        @held_at = bearing(event)
        crank.turn_by(0.0)
      }
    }
    on.pointermove={
      if @held_at is some(last) {
        crank.turn_by(bearing(event) - last)
        @held_at = bearing(event)
      }
    }
    on.pointerup={@held_at = none}
    on.pointercancel={@held_at = none}
  >
    <rect class="back" x="-170" y={lid} width="340" height="280"/>
    <Ruler/>
    for i, check in @troubles key check.name {
      <text class="alarm check-{check.name}" x="154" y={lid + 36.0 + 17.0 * F64(i)}>
        {wording.trouble(check)}
      </text>
    }
    <g transform="scale({@scale})"><Wheel/></g>
    <Follower/>
    <Box/>
    if workshop.design.has_several() {
      <text class="cam-name" x="-154" y={lid + 42.0}>"Cam {workshop.selected + 1}"</text>
    } else {
      <g transform="translate(0 {lid})">
        <figures.Figure
          toy={workshop.plan.toy}
          lift={results.cam.lift(crank.step) * @scale}
          travel={@travel * @scale}
        />
      </g>
    }
  </svg>
}

view Box() {
  <g class="timber">
    <rect x="-178" y={lid + 12.0} width="14" height="258"/>
    <rect x="164" y={lid + 12.0} width="14" height="258"/>
    <rect x="-188" y={lid} width="376" height="14" rx="3"/>
    <rect x="-188" y="116" width="376" height="16" rx="3"/>
  </g>
}

view Ruler() {
  <g class="ruler" transform="translate(-152 102)">
    <path d="M 0 -4 V 0 H {10.0 * @scale} V -4"/>
    <text y="-9">"10 mm"</text>
  </g>
}

// This is drawn in millimeters.
view Wheel() {
  live edge = paths.through(results.outline) + " Z"
  live axle = results.cam.rig.common.axle_radius()
  live handle = F64(workshop.plan.base) * 0.62

  <pattern id="grain" width="90" height="7" x="-38" patternUnits="userSpaceOnUse">
    <rect class="maple" width="90" height="7"/>
    <path class="grain" d="M 0 2 Q 22 -0.5 45 2 T 90 2 M 0 5 Q 30 7.5 52 5 T 90 5"/>
  </pattern>
  <g id="wheel" transform="rotate({crank.degrees})">
    <path class="wood" fill="url(#grain)" d={@edge}/>
    for finding in results.findings {
      for i, zone in finding.zones key i {
        <path
          class="mark check-{finding.check.name}"
          d={paths.through(results.outline[zone.first..zone.last + 1])}
        />
      }
    }
    <circle class="base-circle" r={workshop.plan.base}/>
    <path class="handle" stroke-width={@axle * 1.3} d="M 0 0 V {-@handle}"/>
    <circle class="walnut" r={@axle}/>
    <circle class="knob" cy={-@handle} r={@axle * 0.95}/>
    if results.offer is :refused(:thin_lobe(neck)) {
      <NeckMark from={results.outline[neck.earlier]} to={results.outline[neck.later]}/>
    }
  </g>
}

// The thinnest necks are too short to see as a line, so there's a ring round it too.
view NeckMark(from: Vec2<F64>, to: Vec2<F64>) {
  live middle = (from + to) / 2.0

  <circle class="neck-ring" cx={@middle.x} cy={@middle.y} r={18.0 / @scale}/>
  <path class="mark neck" d={paths.through([from, to])}/>
}

view Follower() {
  live radius = results.cam.rig.roller_radius() * @scale
  live center = -results.cam.reach(crank.step) * @scale
  live top = lid - figures.rod_height - results.cam.lift(crank.step) * @scale

  <circle
    id="roller"
    class="roller"
    class.stuck={not @troubles.is_empty()}
    cy={@center}
    r={@radius}
  />
  <rect class="rod" x="-4.5" y={@top} width="9" height={@center - @top + 4.5} rx="4.5"/>
  <circle class="pin" cy={@center} r="2"/>
}
