// Finds the smallest cam that works.
import ./cam { BaseRadius, Cam, largest_base, smallest_base }
import ./checks { Check }
import ./polygon { is_simple, never_meets_itself }
import ./stretch { steps_per_turn }
import ./template { can_be_cut, corners_of }

// Every check passes at every sampled angle, and the outline as a whole doesn't cross itself.
spec fn is_workable(cam: Cam) -> Bool {
  never_meets_itself(corners_of(cam))
    and (every check: Check {
      every step in 0..steps_per_turn { check.passes_at(cam, step) }
    })
}

fn works(cam: Cam) -> Bool {
  claim result == is_workable(cam)

  Check.all.all(check => check.passes(cam)) and is_simple(corners_of(cam))
}

// Each size is tried in turn, since nothing says that a cam which works still does when it's
// larger.
pub fn smallest_workable(cam: Cam) -> BaseRadius? {
  claim if result is some(found) { is_workable(cam.resized(found)) }
  claim every base: BaseRadius {
    if is_workable(cam.resized(base)) { result is some(found) and found <= base }
  }

  for base in smallest_base..=largest_base {
    if works(cam.resized(base)) { return base }
  }

  none
}

// Someone who takes the suggestion is never then refused a template.
pub proof fn suggestion_can_be_cut(cam: Cam) {
  claim if smallest_workable(cam) is some(found) { can_be_cut(cam.resized(found)) }
}
