// The canvas and its camera. It passes the pointers on to gesture.stet, and keeps the browser from
// making gestures of its own out of them.
import browser
import shading { Vec2, vec2 }
import extra/gestures { Motion }
import ../scene/camera { Camera }
import ./gesture
import ./land

pub var canvas: HTMLCanvasElement? = none
var last_camera = Camera { window: window_size() }

pub fn camera() -> Camera {
  Camera { ..@last_camera, window: window_size(), tilt: land.tilt }
}

fn window_size() -> Vec2 {
  (width, height) = Window.size()
  vec2(F32(max(width, 1)), F32(max(height, 1)))
}

fn follow(motion: Motion) {
  @last_camera = camera()
  to = @last_camera.point_at(motion.x, motion.y)
  from = to - @last_camera.point_at(motion.dx, motion.dy)
  @last_camera.drag(from, to, F32(motion.scale))
}

// The keys work here, and move the field under it.
pub const middle = vec2(0.5, 0.5)

// A key's step is less than any tool's reach, so no place is missed.
const cells_in_step = 4
const zoom_step: F32 = 1.25

// x and y are each -1, 0 or 1.
pub fn look(x: Int, y: Int) {
  @last_camera.center += vec2(F32(x), F32(y)) * cells_in_step / @last_camera.zoom
}

pub fn zoom(steps: Int) { @last_camera.drag(middle, middle, zoom_step.powi(steps)) }

// Call this for a press on any of the controls.
pub fn press_if_on_panel(event: PointerEvent) {
  target = browser.event_of(event.handle)?.target?.as<Element>() else return
  is_on_panel = target.closest(".title, .cut, .tally") is not none
  if not event.touch or not is_on_panel or target.closest("button") is not none { return }

  // The canvas hears the rest of the touch, even if the panel goes from under it.
  field = @canvas else return
  field.set_pointer_capture(event.id)
  gesture.press_on_panel(PointerEvent { ..event, x: event.client_x, y: event.client_y })
}

// Call this for a scroll anywhere on the page. A pinch on a trackpad comes as a scroll with Ctrl,
// and touch-action doesn't cover it.
pub fn refuse_magnifying(scroll: PointerEvent) {
  if scroll.ctrl { scroll.prevent_default() }
}

// The browser would follow a touch with a click on whatever is there by then, such as a button that
// the tool has brought up. The canvas prevents that, and this does the part of it that's wanted.
fn drop_focus() {
  if document.active_element?.as<HTMLElement>() is some(focused) { focused.blur() }
}

pub view Viewport() {
  <canvas
    role="img"
    aria-label="Arctic ground seen from above, where frost sorts the stones into rings."
    on.mount={@canvas = element}
    on.pointerdown={gesture.press(event, camera())}
    on.pointermove={if gesture.move(event, camera()) is some(motion) { follow(motion) }}
    on.pointerup={gesture.lift(event, camera())}
    on.pointercancel={gesture.cancel(event)}
    on.touchend.prevent={drop_focus()}
    on.pointerleave={gesture.interrupt()}
    on.contextmenu={event.prevent_default()}
    on.wheel.prevent={follow(gestures.wheel(event, always_zooms: true))}
  ></canvas>
}
