// An outline that's fit to cut. Only this file can make a Template.
import ./cam { Cam }
import ./checks { Check }
import ./necks { Neck, has_no_neck, narrowest_neck }
import ./polygon { Corner, is_simple, nearest_corner, never_meets_itself }
import ./stretch { steps_per_turn }

pub type Template { pub readonly corners: List<Corner> }
  claim @corners.size == steps_per_turn and never_meets_itself(@corners)
  claim has_no_neck(@corners)

pub type Refusal = sharp_peak | thin_wall | crossing | thin_lobe(Neck)
pub type Offer = offered(Template) | refused(Refusal)

// A cam that would jam can still be cut, since its maker may know better than the limit does.
pub fn offer(cam: Cam) -> Offer {
  claim (result is :offered(_)) == can_be_cut(cam)
  claim if result is :offered(template) { template.corners == corners_of(cam) }

  // A loop that's smaller than a step wouldn't show among the corners, but it fails this check.
  if not Check.peak.passes(cam) { return :refused(:sharp_peak) }
  if not Check.wall.passes(cam) { return :refused(:thin_wall) }
  corners = corners_of(cam)
  if not is_simple(corners) { return :refused(:crossing) }
  if narrowest_neck(corners) is some(neck) { return :refused(:thin_lobe(neck)) }
  :offered(Template { corners })
}

pub spec fn can_be_cut(cam: Cam) -> Bool {
  Check.peak.passes(cam)
    and Check.wall.passes(cam)
    and never_meets_itself(corners_of(cam))
    and has_no_neck(corners_of(cam))
}

pub fn corners_of(cam: Cam) -> List<Corner> {
  cam.outline().map(point => nearest_corner(point.x * 1000.0, point.y * 1000.0))
}
