// What the page has to know about every cam, whether or not it's the selected one.
import ./cam { Cam, Step }
import ./checks { Check, Finding, inspect }
import ./kerf { CutWidth }
import ./sizing { runs_smoothly }
import ./template { Offer, Refusal, can_be_cut, offer }

pub data Study { cam: Cam, findings: List<Finding>, offer: Offer }

pub fn Study.new(cam: Cam) -> Study { Study { cam, findings: inspect(cam), offer: offer(cam) } }

// Whether a cut this wide can't get to the bottom of some hollow.
pub fn Study.is_too_tight_for(self, width: CutWidth) -> Bool {
  @findings.any(finding => finding.check == :hollow and finding.worst < F64(width) / 2.0)
}

pub table Standing | words: Str {
  smooth           | "runs smoothly"
  warned           | "has warnings"
  refused          | "can't be cut"
}

pub fn Study.standing(self) -> Standing {
  if @offer is :refused(_) { return :refused }
  if runs_smoothly(@offer, @findings) { :smooth } else { :warned }
}

// A cam's tab is true to its checks.
pub proof fn standing_is_right(cam: Cam) {
  spec has_warning = any check: Check {
    any step: Step { not check.passes_at(cam, step) }
  }

  claim if Study(cam) returns study {
    study.standing()
      == if not can_be_cut(cam) {
        Standing.refused
      } else if has_warning {
        Standing.warned
      } else {
        Standing.smooth
      }
  }
}

pub data Obstacle { index: Size, reason: Refusal }

// The first cam that can't be cut.
pub fn first_obstacle(studies: [Study]) -> Obstacle? {
  claim (result is none) == (every study in studies { study.offer is :offered(_) })
  claim if result is some(Obstacle { index, reason }) {
    studies[index].offer == :refused(reason)
      and (every i in 0..index { studies[i].offer is :offered(_) })
  }

  for index, study in studies {
    if study.offer is :refused(reason) { return Obstacle { index, reason } }
  }

  none
}
