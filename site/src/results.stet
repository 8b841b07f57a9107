// What's worked out from the design: the selected cam's shape, checks and suggestion, and how every
// cam stands.
import ./sizing
import ./study { Study, first_obstacle }
import ./workshop

live study = Study(workshop.plan.cam(workshop.common))
pub live cam = @study.cam
pub live outline = @cam.outline()
pub live findings = @study.findings
pub live suggestion = sizing.smallest_workable(@cam)
pub live offer = @study.offer

// The other cams are studied apart, so that a drag on this one doesn't work them out again.
live other_plans =
  workshop.design.cams[..workshop.selected] + workshop.design.cams[workshop.selected + 1..]

live other_studies = @other_plans.map(other => Study(other.cam(workshop.common)))

pub live studies =
  @other_studies[..workshop.selected] + [@study] + @other_studies[workshop.selected..]

pub live obstacle = first_obstacle(@studies)
