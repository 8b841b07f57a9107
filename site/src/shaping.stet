// Which point is selected, and what the pointer, the keys and the buttons do to the motion.
import browser
import page { Rect }
import widgets/toasts
import ./draft
import ./drag { Drag, Pointer }
import ./motion { Millimeters, Point, least_gap, nearest_height, tallest }
import ./stretch { steps_per_degree }
import ./typing
import ./workshop

const new_pause_degrees = 30

var chosen: Size = 1

// `pointer_id` keeps a second finger from moving what the first one holds. `graph` is where the
// graph was in the window at the press.
data Hold { drag: Drag, graph: Rect, pointer_id: Int, draft_number: Int? }
var hold: Hold? = none

// Something else, such as Escape or selecting another cam, may have ended the drag's draft while
// the pointer was down.
pub live is_holding = @hold is some(held) and held.draft_number == draft.number

live motion = workshop.plan.motion

// The chosen point may have gone since, as when another design is opened.
pub live selected: Size = min(@chosen, @motion.points.size - 1)
pub live point = @motion.points[@selected]

live degrees_to_next = @motion.end_angle(@selected) - @point.angle
pub live has_room = @degrees_to_next >= 2 * least_gap

pub fn select(index: Size) { @chosen = index }

// A dot that's out of the window is scrolled to, unless the pointer has hold of it.
action focus_on(index: Size, is_held: Bool = false) {
  restart if running

  select(index)
  await next_draw()
  if document.get_element_by_id("point-{index}") is some(dot) { dot.focus(prevent_scroll: is_held) }
}

// A drag is measured from where the graph was at the press, so that only the pointer's own movement
// counts.
fn pointer_of(event: PointerEvent, graph: Rect) -> Pointer {
  Rect { x, y, width, height } = graph
  Pointer { x: event.client_x - x, y: event.client_y - y, width, height }
}

pub fn press(event: PointerEvent) {
  if event.button != 0 or @is_holding { return }
  graph = page.rect(".plot") else panic("there's no graph")
  pointer = pointer_of(event, graph)

  // She aimed at the graph as it's drawn, and what she has typed may move its dots.
  seen = copy workshop.plan
  typing.finish_for_design()
  var drag = Drag.start(seen, workshop.plan, pointer) else {
    toasts.show("Points have to be at least {least_gap}° apart.")
    return
  }

  workshop.try_out_on_cam(it => it.motion = drag.follow(pointer))
  focus_on(drag.index, is_held: true)
  @hold = Hold { drag, graph, pointer_id: event.id, draft_number: draft.number }
}

pub fn follow(event: PointerEvent) {
  if not @is_holding { @hold = none }
  if edit @hold is some(held) and held.pointer_id == event.id {
    moved = held.drag.follow(pointer_of(event, held.graph))
    workshop.try_out_on_cam(it => it.motion = moved)
  }
}

pub fn release(event: PointerEvent, is_kept: Bool) {
  if @hold?.pointer_id != event.id { return }
  @hold = none
  if is_kept { draft.keep() } else { draft.discard() }
}

// Moves the selected point as near to this as it can go.
fn place(angle: Int, height: Millimeters) {
  index = @selected
  workshop.change_cam(it => it.motion.move(index, angle, height.clamp(0.0, tallest)))
}

pub fn press_key(event: KeyEvent) {
  if event.ctrl or event.meta or event.alt { return }
  Point { angle, height } = @point
  times = if event.shift { 10 } else { 1 }
  rise = Millimeters.units(5 * times)
  match event.key {
    "ArrowLeft" => place(angle - times, height)
    "ArrowRight" => place(angle + times, height)
    "ArrowUp" => place(angle, height + rise)
    "ArrowDown" => place(angle, height - rise)
    "Delete" | "Backspace" => remove_point()

    // Tab would select each later dot on its way to the fields.
    "Enter" | " " => Window.focus_match(".fields :enabled", 0)
    else => return
  }

  event.prevent_default()
}

// Adds a point on the curve, half way to the next.
pub fn add_point() {
  add(() => {
    angle = @point.angle + @degrees_to_next / 2
    Point { angle, height: nearest_height(@motion.height_at(angle * steps_per_degree)) }
  })
}

pub fn add_pause() {
  add(() => Point { ..@point, angle: @point.angle + min(new_pause_degrees, @degrees_to_next / 2) })
}

// The point is worked out inside the change, since what she has just typed may move its neighbor.
fn add(new_point: fn() -> Point) {
  var added: Size? = none
  workshop.change_cam(it => added = it.motion.add(new_point()))
  if added is some(index) { focus_on(index) }
}

pub fn remove_point() {
  index = @selected
  if index == 0 { return }
  workshop.change_cam(it => it.motion.remove(index))
  focus_on(index - 1)
}
