// What can be wrong with a cam at a sampled angle, and where it is.
import ./cam { BaseRadius, Cam, Rig, Step }
import ./motion { Delay, Motion }
import ./stretch { steps_per_turn }

const sharpest_peak = 1.0
const thinnest_wall = 4.0

pub type Check = slope | hollow | peak | wall

// A slope is read in degrees, and the rest in millimeters. Where the wood doesn't curve inward, the
// hollow's radius is infinite, and so is the peak's where it doesn't curve outward.
pub fn Check.reading(self, cam: Cam, step: Step) -> F64 {
  match self {
    :slope => {
      // The rod only jams while it's pushed up, but a fall is a rise if the crank is turned back.
      gradient = cam.gradient(step)
      steepness = if cam.rig.common.is_one_way { max(gradient, 0.0) } else { gradient.abs() }
      steepness.atan().to_degrees()
    }
    :hollow => radius_of(-cam.curvatures(step).0) + cam.rig.roller_radius()

    // Below zero, the outline runs backward and makes a loop.
    :peak => radius_of(cam.curvatures(step).1) - cam.rig.roller_radius()
    :wall => cam.contact(step).length() - cam.rig.common.axle_radius()
  }
}

// A delay moves each reading round the turn, and doesn't change it.
pub proof fn delay_changes_no_reading(
  check: Check,
  motion: Motion,
  rig: Rig,
  base: BaseRadius,
  delay: Delay,
  step: Step,
) {
  spec delayed = check.reading(Cam(motion, rig, base, delay: delay), (step + 2 * delay) % 720)
  claim identical(delayed, check.reading(Cam(motion, rig, base), step))
}

fn radius_of(curvature: F64) -> F64 {
  if curvature <= 0.0 { F64.infinity() } else { 1.0 / curvature }
}

pub fn Check.limit(self, rig: Rig) -> F64 {
  match self {
    :slope => F64(rig.common.slope_limit)

    // A hollow that only just fits the roller is a notch that it drops into and sticks in. So its
    // radius has to be the roller's diameter.
    :hollow => F64(rig.roller)
    :peak => sharpest_peak
    :wall => thinnest_wall
  }
}

// How far a reading is on the safe side of its limit.
fn Check.margin(self, cam: Cam, step: Step) -> F64 {
  spare = @reading(cam, step) - @limit(cam.rig)
  if self == :slope { -spare } else { spare }
}

pub fn Check.passes_at(self, cam: Cam, step: Step) -> Bool {
  spec reading = @reading(cam, step)
  claim result == match self {
    :slope => reading <= F64(cam.rig.common.slope_limit)
    :hollow => reading >= F64(cam.rig.roller)
    :peak => reading >= 1.0
    :wall => reading >= 4.0
  }

  proof keeps_its_sign(reading, @limit(cam.rig))
  @margin(cam, step) >= 0.0
}

// Rounding never turns a reading that only just fails into a margin of zero.
proof fn keeps_its_sign(reading: F64, limit: F64) {
  require 1.0 <= limit <= 45.0
  claim (reading - limit >= 0.0) == (reading >= limit)
  claim (-(reading - limit) >= 0.0) == (reading <= limit)
}

pub fn Check.passes(self, cam: Cam) -> Bool {
  claim result == (every step in 0..steps_per_turn { @passes_at(cam, step) })

  for step in 0..steps_per_turn {
    if not @passes_at(cam, step) { return false }
  }

  true
}

// A run of steps, including both its ends.
pub data Zone { first: Step, last: Step }

// The runs of steps at which the check fails. One that goes through 0° is given as two.
pub fn Check.zones(self, cam: Cam) -> List<Zone> {
  claim every step in 0..steps_per_turn { @passes_at(cam, step) != is_marked(result, step) }
  claim result.is_empty() == @passes(cam)

  var zones = List<Zone>()
  for step in 0..steps_per_turn {
    if not @passes_at(cam, step) { mark(edit zones, step) }
  }

  zones
}

fn mark(edit zones: List<Zone>, step: Step) {
  proved require every zone in zones { zone.first <= zone.last < step }
  claim every zone in zones { zone.first <= zone.last <= step }
  claim every other: Int {
    is_marked(zones, other) == (other == step or is_marked(old zones, other))
  }

  if zones.last()?.last == step - 1 {
    zones[zones.size - 1].last = step
  } else {
    zones.push(Zone { first: step, last: step })
  }
}

spec fn is_marked(zones: [Zone], step: Int) -> Bool {
  any zone in zones { zone.first <= step <= zone.last }
}

// How a cam does at one check. `worst` is the reading with the least to spare.
pub data Finding { key check: Check, worst: F64, worst_step: Step, zones: List<Zone> }

pub fn Finding.has_failed(self) -> Bool { not @zones.is_empty() }

pub fn inspect(cam: Cam) -> List<Finding> {
  claim result.map(finding => finding.check) == Check.all
  claim every finding in result {
    finding.zones == finding.check.zones(cam)
      and finding.worst_step == finding.check.worst_step(cam)
      and identical(finding.worst, finding.check.reading(cam, finding.worst_step))
  }

  Check.all.map(check => {
    worst_step = check.worst_step(cam)
    Finding { check, worst: check.reading(cam, worst_step), worst_step, zones: check.zones(cam) }
  })
}

// What the page and the template have to warn of.
pub fn failures(findings: [Finding]) -> List<Finding> {
  findings.filter(finding => finding.has_failed())
}

pub proof fn warns_of_just_what_fails(cam: Cam, check: Check) {
  claim (any finding in failures(inspect(cam)) { finding.check == check })
    == (any step in 0..steps_per_turn { not check.passes_at(cam, step) })
}

fn Check.worst_step(self, cam: Cam) -> Step {
  claim not (any step: Step { @margin(cam, step) < @margin(cam, result) })

  var worst: Step = 0, least = F64.infinity()
  for step in 0..steps_per_turn {
    invariant least == F64.infinity() or least == @margin(cam, worst)
    invariant every earlier in 0..step { not (@margin(cam, earlier) < least) }

    margin = @margin(cam, step)
    if margin < least { (worst, least) = (step, margin) }
  }

  worst
}
