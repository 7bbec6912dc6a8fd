// The canvas. One finger or the main button works the tool, and other gestures move the camera.
import browser
import shading { Vec2, vec2 }
import extra/gestures { Motion, Pointers }
import ../scene/camera { Camera }
import ./buttons
import ./hand
import ./land

pub var canvas: HTMLCanvasElement? = none
var last_camera = Camera { window: window_size() }
var pointers = Pointers()

// It stays true until every finger and button has lifted.
var is_moving_camera = false

// Those of the pointers that came down on a panel, and so can only take part in a pinch.
var panel_fingers = Set<Int>()

pub fn camera() -> Camera {
  Camera { ..@last_camera, window: window_size(), tilt: land.tilt }
}

fn window_size() -> Vec2 {
  (width, height) = Window.size()
  vec2(F32(max(width, 1)), F32(max(height, 1)))
}

fn point_at(x: F64, y: F64) -> Vec2 { vec2(F32(x), F32(y)) / window_size() }

fn follow(motion: Motion) {
  to = point_at(motion.x, motion.y)
  @last_camera = camera()
  @last_camera.drag(to - point_at(motion.dx, motion.dy), to, F32(motion.scale))
}

// The keys work here, and move the field under it.
pub const middle = vec2(0.5, 0.5)

// A key's step is less than any tool's reach, so no place is missed.
const cells_in_step = 4
const zoom_step: F32 = 1.25

// x and y are each -1, 0 or 1.
pub fn look(x: Int, y: Int) {
  @last_camera.center += vec2(F32(x), F32(y)) * cells_in_step / @last_camera.zoom
  hand.aim_at(middle)
}

pub fn zoom(steps: Int) { @last_camera.drag(middle, middle, zoom_step.powi(steps)) }

fn press(event: PointerEvent) {
  @pointers.press(event)
  if event.button != 0 or @pointers.count() > 1 { return start_moving_camera() }
  @is_moving_camera = false
  hand.move_to(point_at(event.x, event.y))
  hand.start_drag(event.id, point_at(event.x, event.y), camera())
  if event.touch { press_soon() } else { hand.press() }
}

// Call this for a press on any of the controls.
pub fn press_if_on_panel(event: PointerEvent) {
  target = browser.event_of(event.handle)?.target?.as<Element>() else return
  is_on_panel = target.closest(".title, .cut, .tally") is not none
  if not event.touch or not is_on_panel or target.closest("button") is not none { return }

  // The canvas hears the rest of the touch, even if the panel goes from under it.
  field = @canvas else return
  field.set_pointer_capture(event.id)
  @pointers.press(PointerEvent { ..event, x: event.client_x, y: event.client_y })
  @panel_fingers.add(event.id)
  start_moving_camera()
}

fn start_moving_camera() {
  @is_moving_camera = true
  hand.leave()
}

// A finger may be the first of a pinch, so it waits a moment for a second one.
action press_soon() {
  restart if running

  await sleep(150ms)
  press_if_alone()
}

fn press_if_alone() {
  if @pointers.count() == 1 and not @is_moving_camera { hand.press() }
}

fn move(event: PointerEvent) {
  if hand.is_dragged_by(event.id) and not buttons.is_main_down(event) {
    // The page missed the release, so there's no telling where the drag ended.
    if not buttons.is_any_down(event) { return cancel(event) }
    hand.end_drag(event.id, point_at(event.x, event.y), camera())
    start_moving_camera()
  }

  motion = @pointers.move(event)
  hand.drag_to(event.id, point_at(event.x, event.y), camera())
  if not @is_moving_camera { return hand.move_to(point_at(event.x, event.y)) }
  if @pointers.count() == 1 and @panel_fingers.has(event.id) { return }
  follow(motion else return)
}

fn lift(event: PointerEvent) {
  // A finger that lifts before its wait is over hasn't worked the tool yet.
  press_if_alone()
  hand.end_drag(event.id, point_at(event.x, event.y), camera())
  @pointers.lift(event)
  let_go(event)
  if not event.touch { hand.move_to(point_at(event.x, event.y)) }
}

fn cancel(event: PointerEvent) {
  @pointers.cancel(event)
  let_go(event)
}

fn let_go(event: PointerEvent) {
  _ = @panel_fingers.swap_remove(event.id)
  hand.leave()
  if @pointers.count() == 0 { @is_moving_camera = false }
}

// The browser would follow a touch with a click on whatever is there by then, such as a button that
// the tool has brought up. The canvas prevents that, and this does the part of it that's wanted.
fn drop_focus() {
  if document.active_element?.as<HTMLElement>() is some(focused) { focused.blur() }
}

pub view Viewport() {
  <canvas
    role="img"
    aria-label="Arctic ground seen from above, where frost sorts the stones into rings."
    on.mount={@canvas = element}
    on.pointerdown={press(event)}
    on.pointermove={move(event)}
    on.pointerup={lift(event)}
    on.pointercancel={cancel(event)}
    on.touchend.prevent={drop_focus()}
    on.pointerleave={hand.leave()}
    on.contextmenu={event.prevent_default()}
    on.wheel.prevent={follow(gestures.wheel(event, always_zooms: true))}
  ></canvas>
}
