// Says whether a cam works, and finds the smallest that does.
import ./cam { BaseRadius, Cam, largest_base, smallest_base }
import ./checks { Check, Finding, failures, inspect }
import ./necks { has_no_neck, narrowest_neck }
import ./polygon { is_simple, never_meets_itself }
import ./stretch { steps_per_turn }
import ./template { Offer, can_be_cut, corners_of, offer }

// Every check passes at every sampled angle, and the outline as a whole neither crosses itself nor
// has a lobe that's too thin.
spec fn is_workable(cam: Cam) -> Bool {
  never_meets_itself(corners_of(cam))
    and has_no_neck(corners_of(cam))
    and (every check: Check {
      every step in 0..steps_per_turn { check.passes_at(cam, step) }
    })
}

fn works(cam: Cam) -> Bool {
  claim result == is_workable(cam)

  if not Check.all.all(check => check.passes(cam)) { return false }
  corners = corners_of(cam)
  is_simple(corners) and narrowest_neck(corners) is none
}

// Each size is tried in turn, since nothing says that a cam which works still does when it's
// larger.
pub fn smallest_workable(cam: Cam) -> BaseRadius? {
  claim if result is some(found) { is_workable(cam.resized(found)) }
  claim every base: BaseRadius {
    if is_workable(cam.resized(base)) { result is some(found) and found <= base }
  }

  for base in smallest_base..=largest_base {
    if works(cam.resized(base)) { return base }
  }

  none
}

// Someone who takes the suggestion is never then refused a template.
pub proof fn suggestion_can_be_cut(cam: Cam) {
  claim if smallest_workable(cam) is some(found) { can_be_cut(cam.resized(found)) }
}

// The page's verdict, from what it has already worked out about the cam.
pub fn runs_smoothly(offered: Offer, findings: [Finding]) -> Bool {
  offered is :offered(_) and failures(findings).is_empty()
}

// The verdict and the suggestion go by the same rule, so they never contradict each other.
pub proof fn verdict_is_right(cam: Cam) {
  claim if offer(cam) returns offered { runs_smoothly(offered, inspect(cam)) == is_workable(cam) }
}
