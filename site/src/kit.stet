// The templates for a whole design. Whatever is printed or downloaded is drawn from a Kit, and only
// this file can make one.
import ./design { Design }
import ./template { Template, can_be_cut, corners_of, offer }

pub type Kit { pub readonly design: Design, pub readonly templates: List<Template> }
  claim @templates.size == @design.cams.size
  claim every i in 0..@templates.size {
    can_be_cut(@design.cam(i)) and @templates[i].corners == corners_of(@design.cam(i))
  }

pub fn kit_for(design: Design) -> Kit? {
  claim (result is not none) == (every i in 0..design.cams.size { can_be_cut(design.cam(i)) })
  claim if result is some(kit) { identical(kit.design, design) }

  var templates = List<Template>()
  for index in 0..design.cams.size {
    :offered(template) = offer(design.cam(index)) else return none
    templates.push(template)
  }

  Kit { design, templates }
}
