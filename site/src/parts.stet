// The cam's size, and the parts that it works with.
import browser
import ./draft
import ./entry { Entry }
import ./fields { Setting }
import ./workshop

pub view Parts() {
  <section class="panel" aria-labelledby="parts-title">
    <header><h2 id="parts-title">"Size and parts"</h2></header>
    for setting in [Setting.base, :roller, :delay] { <Row setting={setting}/> }
    if workshop.design.has_several() { <h3>"Shared by all the cams"</h3> }
    for setting in [Setting.axle, :slope_limit] { <Row setting={setting}/> }
    <label class="one-way">
      <input
        type="checkbox"
        role="switch"
        aria-label="Only cranked forward"
        checked={workshop.common.is_one_way}
        on.change={workshop.change(it => it.common.is_one_way = checked)}
      />
      <span>"Only cranked forward" <small>", so a fall may be steep"</small></span>
    </label>
  </section>
}

// A slider and a field for one number. What the slider tries out is kept when it's let go.
view Row(setting: Setting) {
  live number = setting.value_in(workshop.design, workshop.selected)
  live id: HtmlName = "slider-{setting.name}"

  <div class="setting">
    <span>{setting.label} <small>{setting.hint}</small></span>
    <input
      id={@id}
      type="range"
      aria-label="{setting.label} slider"
      min={setting.least}
      max={setting.most}
      value={@number}
      on.input={workshop.try_out(it => setting.set_in(edit it, workshop.selected, value))}
      on.change={draft.keep()}
      // The browser reports no change if a drag ends where it began, or is interrupted.
      on.pointerup={Window.report_change(@id)}
      on.pointercancel={draft.discard()}
      // A finger that also scrolls the page loses its pointer, but goes on moving the slider.
      on.mount={
        element.on_touchend(_ => Window.report_change(@id))
        element.on_touchcancel(_ => draft.discard())
      }
    />
    <Entry field={:setting(setting)} shown="{@number}"/>
  </div>
}
