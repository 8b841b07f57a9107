// Where the motion is drawn and changed.
import icons { Icon }
import ./cam { crank_angle }
import ./entry { Entry }
import ./motion { in_millimeters }
import ./plot { Plot, across, up }
import ./shaping
import ./workshop

pub view Editor() {
  <section class="panel" aria-labelledby="motion-title">
    <header>
      <h2 id="motion-title">"Rise and fall"</h2>
      <p class="muted">"Drag a dot, or press anywhere to add one. Two level dots make a pause."</p>
    </header>
    <div
      class="plot"
      on.pointerdown={shaping.press(event)}
      on.pointermove={shaping.follow(event)}
      on.pointerup={shaping.release(event, true)}
      on.pointercancel={shaping.release(event, false)}
      // The press has already given a dot the focus, which the browser would take away.
      on.mousedown={event.prevent_default()}
    >
      <Plot/>
      <Dots/>
      <small class="keys" id="dot-keys">
        "The arrow keys move this dot, and Enter goes to its fields."
      </small>
    </div>
    <PointFields/>
  </section>
}

view Dots() {
  for index, point in workshop.plan.motion.points key index {
    angle = crank_angle(point.angle, workshop.plan.delay)
    <button
      id="point-{index}"
      class="dot plain"
      class.selected={index == shaping.selected}
      style.left="{across(F64(angle))}%"
      style.bottom="{up(in_millimeters(point.height))}%"
      aria-label="Point {index + 1}: {point.height} mm at {angle}°"
      aria-describedby="dot-keys"
      on.focus={shaping.select(index)}
      on.keydown={shaping.press_key(event)}
    ></button>
    if angle == 0 {
      <span
        class="dot twin"
        class.selected={index == shaping.selected}
        style.bottom="{up(in_millimeters(point.height))}%"
        title="The turn ends where it starts"
      ></span>
    }
  }
}

view PointFields() {
  live is_first = shaping.selected == 0

  <div class="fields">
    <strong>"Point {shaping.selected + 1}"</strong>
    <label>
      "Angle"
      <Entry
        field={:angle(shaping.selected)}
        shown="{crank_angle(shaping.point.angle, workshop.plan.delay)}"
        is_disabled={@is_first}
      />
    </label>
    <label>
      "Height" <Entry field={:height(shaping.selected)} shown="{shaping.point.height}"/>
    </label>
    <div class="actions">
      <button class="ghost" disabled={not shaping.has_room} on.click={shaping.add_point()}>
        <Icon name={icons.plus}/>"Add point"
      </button>
      <button class="ghost" disabled={not shaping.has_room} on.click={shaping.add_pause()}>
        <Icon name={icons.equal}/>"Add pause"
      </button>
      <button class="ghost" disabled={@is_first} on.click={shaping.remove_point()}>
        <Icon name={icons.trash_2}/>"Remove"
      </button>
    </div>
  </div>
}
