// The numbers that can be typed, and what typing one does to a design.
import ./cam {
  highest_limit, largest_axle, largest_base, largest_roller, lowest_limit, smallest_axle,
  smallest_base, smallest_roller,
}
import ./design { Design, Plan }
import ./motion { longest_delay, nearest_height }

pub table Setting | label: Str        | hint: Str                 | unit: Str | least: Int      | most: Int {
  base            | "Base radius"     | "Axle to the lowest edge" | "mm"      | smallest_base   | largest_base
  roller          | "Roller diameter" | "It rides on the cam"     | "mm"      | smallest_roller | largest_roller
  delay           | "Delay"           | "Behind the crank"        | "°"       | 0               | longest_delay
  axle            | "Axle diameter"   | "The hole to drill"       | "mm"      | smallest_axle   | largest_axle
  slope_limit     | "Slope limit"     | "30° is usual"            | "°"       | lowest_limit    | highest_limit
}

pub fn Setting.value_in(self, design: Design, cam: Size) -> Int {
  match self {
    :base => design.cams[cam].base
    :roller => design.cams[cam].roller
    :delay => design.cams[cam].delay
    :axle => design.common.axle
    :slope_limit => design.common.slope_limit
  }
}

// Sets it as near to `wanted` as its range allows, though a delay wraps round. `cam` is the index
// of the cam that it's for.
pub fn Setting.set_in(self, edit design: Design, cam: Size, wanted: Int) {
  require cam < design.cams.size
  claim others_are_kept(old design, design, cam)
  claim if self is :axle | :slope_limit {
    identical(design.cams, old design.cams)
  } else {
    design.common == old design.common
  }

  claim if self == :delay { (design.cams[cam].delay - wanted) % 360 == 0 }

  number = wanted.clamp(@least, @most)
  match self {
    :base => design.cams[cam].base = number
    :roller => design.cams[cam].roller = number
    :delay => design.cams[cam].delay = wanted.floor_mod(360)
    :axle => design.common.axle = number
    :slope_limit => design.common.slope_limit = number
  }
}

// A point's field names its point, so what's typed there can't go to another.
pub type Field = angle(Size) | height(Size) | setting(Setting) | cut_width

pub fn Field.label(self) -> Str {
  match self {
    :angle(_) => "Angle"
    :height(_) => "Height"
    :setting(setting) => setting.label
    :cut_width => "Cut width"
  }
}

pub fn Field.unit(self) -> Str {
  match self {
    :angle(_) => "°"
    :height(_) | :cut_width => "mm"
    :setting(setting) => setting.unit
  }
}

// A part's size isn't rounded, since the cam would then be cut for a part that she hasn't got.
pub fn Field.takes_fractions(self) -> Bool { self is not :setting(_) }

pub fn Field.parse(self, text: Str) -> F64? {
  number = try text.trim().replace(",", ".").to_float()
  if @takes_fractions() or number == number.round() { number } else { none }
}

// Sets it as near to `number` as it can go.
pub fn Field.set_in(self, edit design: Design, cam: Size, number: F64) {
  require cam < design.cams.size and self != :cut_width
  claim others_are_kept(old design, design, cam)
  claim self is :setting(:axle | :slope_limit) or design.common == old design.common

  whole = number.round().to_int_clamped()
  edit motion = design.cams[cam].motion
  match self {
    :angle(index) => move_to_crank_angle(edit design.cams[cam], index, whole)
    :height(index) => motion.move(index, motion.points[index].angle, nearest_height(number))
    :setting(setting) => setting.set_in(edit design, cam, whole)
    :cut_width => panic("the cut's width isn't part of a design")
  }
}

// With no delay, the first point is at both ends of the graph, so nothing can go round past them.
fn move_to_crank_angle(edit plan: Plan, index: Size, angle: Int) {
  // The turn is cut opposite the point's leeway, so an angle that's outside it goes to the nearer
  // end.
  (earliest, latest) = plan.motion.leeway(index)
  cut = (earliest + latest).ceil_div(2) - 180
  round_the_turn = cut + (angle.floor_mod(360) - plan.delay - cut).floor_mod(360)
  wanted = if plan.delay == 0 { angle } else { round_the_turn }
  plan.motion.move(index, wanted, plan.motion.points[index].height)
}

spec fn others_are_kept(before: Design, after: Design, cam: Size) -> Bool {
  after.cams.size == before.cams.size
    and (every i in 0..before.cams.size { i == cam or identical(after.cams[i], before.cams[i]) })
}
