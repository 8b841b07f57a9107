// How a design and the checks' findings are put into words.
import ./cam { AxleDiameter, Rig }
import ./checks { Check, Finding, Zone, failures, inspect }
import ./design { Design, Plan }
import ./kerf { CutWidth }
import ./stretch { steps_per_degree }
import ./study { Obstacle }
import ./template { Refusal }

const most_zones_listed = 4

pub table title(check: Check) -> Str {
  :slope  => "Steepest slope"
  :hollow => "Tightest hollow"
  :peak   => "Sharpest peak"
  :wall   => "Wood round the axle"
}

pub table trouble(check: Check) -> Str {
  :slope  => "Would jam"
  :hollow => "Too tight for the roller"
  :peak   => "Too sharp to cut"
  :wall   => "Too thin"
}

pub table refusal(reason: Refusal) -> Str {
  :sharp_peak   => "a peak is too sharp"
  :thin_wall    => "the axle leaves too little wood"
  :crossing     => "the outline crosses itself"
  :thin_lobe(_) => "a lobe is too thin"
}

pub fn no_template(obstacle: Obstacle, design: Design) -> Text {
  subject = if design.has_several() { "Cam {obstacle.index + 1} has" } else { "There's" }
  "{subject} no template, since {refusal(obstacle.reason)}."
}

pub fn limit(check: Check, rig: Rig) -> Text {
  number = check.limit(rig).to_fixed(0)
  match check {
    :slope => "at most {number}°"
    :hollow | :peak => "radius at least {number} mm"
    :wall => "at least {number} mm"
  }
}

pub fn reading(finding: Finding, rig: Rig) -> Text {
  Finding { check, worst, zones, .. } = finding
  if not worst.is_finite() { return "none" }
  if worst < 0.0 {
    return if check == :peak { "crosses itself" } else { "breaks through" }
  }

  // A reading that only just fails mustn't be rounded to one that would pass.
  allowed = check.limit(rig)
  if check == :slope {
    "{(if zones.is_empty() { worst } else { max(worst, allowed + 0.1) }).to_fixed(1)}°"
  } else {
    "{(if zones.is_empty() { worst } else { min(worst, allowed - 0.1) }).to_fixed(1)} mm"
  }
}

// Such as "Would jam at 14°–37° and 73°–96°".
pub fn warning(finding: Finding) -> Text {
  var places = finding.zones.map(span)
  if places.size > most_zones_listed {
    places.truncate(most_zones_listed - 1)
    places.push("{finding.zones.size - places.size} more places")
  }

  last = places.pop() else return ""
  listed = if places.is_empty() { last } else { "{places.join(", ")} and {last}" }
  "{trouble(finding.check)} at {listed}"
}

fn span(zone: Zone) -> Text {
  (from, to) = (zone.first / steps_per_degree, zone.last.ceil_div(steps_per_degree))
  if from == to { "{from}°" } else { "{from}°–{to}°" }
}

pub fn not_taken(label: Str, wanted: Str) -> Text {
  "{label} has to be {wanted}, so it's been left as it was."
}

pub const gluing =
  "Glue the cams onto the axle in order, all facing the same way, with their 0° marks in line."

// What the dialog and the file both say of the cut's width, which is nothing if it's 0.
pub fn allowance(axle: AxleDiameter, width: CutWidth) -> List<Text> {
  if width == 0.0 { return [] }
  allowed = "The red lines allow for a cut {kerf.written(width)} mm wide. Cut along their middle."
  if kerf.hole_radius(axle, width) is not none { return [allowed] }
  [allowed, "Drill the {axle} mm hole by hand."]
}

// What a remark about one cam begins with.
pub fn whose(design: Design, index: Size) -> Text {
  if design.has_several() { "Cam {index + 1}: " } else { "" }
}

// What a template says of its cam. The printed sheet and the file both take it from here.
pub data Caption { title: Text, sizes: Text, warnings: List<Text>, turning: Text }

pub fn caption(design: Design, index: Size) -> Caption {
  Plan { motion, roller, base, delay, .. } = design.cams[index]
  sizes = [
    "Base radius {base} mm",
    "Roller diameter {roller} mm",
    "Axle diameter {design.common.axle} mm",
    "Travel {motion.travel().to_fixed(1)} mm",
    "Delay {delay}°",
  ]

  turning = "The cam turns as the arrow shows, with the roller straight above the axle."
  Caption {
    title: if design.has_several() {
      "Cam {index + 1} of {design.cams.size}"
    } else {
      "Cam template"
    },
    sizes: sizes.join(" · "),
    warnings: failures(inspect(design.cam(index))).map(finding => "Warning: {warning(finding)}"),
    turning: if design.common.is_one_way { "{turning} Never crank it backward." } else { turning },
  }
}
