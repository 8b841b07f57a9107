// A tab for each cam along the axle, and the buttons that add and remove one.
import icons { Icon }
import widgets/tabs
import ./results
import ./study { Standing }
import ./workshop

pub view CamTabs() {
  <div class="cams">
    <tabs.Tabs
      id="cams"
      aria-label="Cams"
      items={List.filled_by(workshop.design.cams.size, index => index)}
      selected={workshop.selected}
      on.select={workshop.select(value)}
    >
      view label(index) {
        if results.studies.get(index) is some(study) {
          <Label number={index + 1} standing={study.standing()}/>
        }
      }
    </tabs.Tabs>
    <div class="buttons">
      <button class="ghost" disabled={not workshop.design.has_room()} on.click={add_cam()}>
        <Icon name={icons.copy_plus}/>"Add cam"
      </button>
      <button class="ghost" disabled={not workshop.design.has_several()} on.click={remove_cam()}>
        <Icon name={icons.trash_2}/>"Remove cam"
      </button>
    </div>
  </div>
}

// Each standing has its own shape as well as its color, and they're all one size, so that the graph
// doesn't move in the middle of a drag.
view Label(number: Int, standing: Standing) {
  <span class="label {standing.name}" title="Cam {number} {standing.words}">
    match standing {
      :smooth => <Icon name={icons.check}/>
      :warned => <Icon name={icons.triangle_alert}/>
      :refused => <Icon name={icons.ban}/>
    }
    "Cam {number}"<span class="sr-only">" {standing.words}"</span>
  </span>
}

fn add_cam() {
  workshop.add_cam()
  if not workshop.design.has_room() { focus_on_tab() }
}

fn remove_cam() {
  workshop.remove_cam()
  if not workshop.design.has_several() { focus_on_tab() }
}

// A button that has just been disabled can't keep the focus.
fn focus_on_tab() { Window.focus_match(".cams [role=tab]", workshop.selected) }
