// What the pointers on the field are doing. One finger or the main button works the tool, and any
// other gesture looks around.
//
//   From                When                                                To
//   idle                the main button goes down                           working
//   idle                a finger lands on the field                         waiting
//   waiting             150 ms go by, or the finger lifts                   working
//   working             the main button is let go while another is down     looking
//   waiting or working  another pointer, such as a mouse, leaves the field  waiting, with no drag
//   any                 another button or a second pointer goes down        looking
//   any                 a finger lands on a panel                           looking
//   any                 the last pointer lifts or is canceled               idle
import shading { Vec2 }
import extra/gestures { Motion, Pointers }
import ../rules/trench { Trench }
import ../scene/camera { Camera }
import ./buttons
import ./dig
import ./hand
import ./requests

// The Drag is none once the gesture has been interrupted, as `interrupt` says.
type Gesture =
  | idle
  // One finger is down, and may yet be the first of a pinch.
  | waiting(Drag?)
  | working(Drag?)
  // `panel_fingers` are those that came down on a panel, and so only take part in a pinch.
  | looking(panel_fingers: Set<Int>)

// A pointer that's down at a `point`. `start` is the ground that it came down on, and `path` is the
// ground that it has passed over and not yet worked on, as a finger does while it waits.
data Drag { pointer_id: Int, point: Vec2, start: Vec2, path: List<Vec2> }

var gesture = Gesture.idle

// This only counts the pointers that are down, and measures how they move the view.
var pointers = Pointers()

pub fn is_working() -> Bool { @gesture is :working(_) }

// The trench that the drag would lay if it ended now.
pub fn draft(camera: Camera) -> Trench? {
  :working(some(drag)) = @gesture else return none
  if hand.gear != :dig { return none }
  Trench(drag.start, camera.place_at(drag.point))
}

pub fn press(event: PointerEvent, camera: Camera) {
  @pointers.press(event)
  if event.button != 0 or @pointers.count() > 1 { return start_looking() }
  point = camera.point_at(event.x, event.y)
  place = camera.place_at(point)
  drag = Drag { pointer_id: event.id, point, start: place, path: [place] }
  hand.aim_at(point)

  // It's still working if the page missed the last release.
  @gesture = if is_working() { :working(drag) } else { :waiting(drag) }
  if event.touch { start_working_soon() } else { start_working() }
}

pub fn press_on_panel(event: PointerEvent) {
  @pointers.press(event)
  start_looking()
  if edit @gesture is :looking(panel_fingers) { panel_fingers.add(event.id) }
}

// Returns how the view should move, if at all.
pub fn move(event: PointerEvent, camera: Camera) -> Motion? {
  if not is_dragged_by(event) { return follow(event, camera) }
  match buttons.down_in(event) {
    :main => follow(event, camera)
    :only_others => {
      finish_drag(event, camera)
      start_looking()
      follow(event, camera)
    }
    // The page missed the release, so there's no telling where the drag ended.
    :nothing => {
      cancel(event)
      none
    }
  }
}

fn follow(event: PointerEvent, camera: Camera) -> Motion? {
  motion = @pointers.move(event)
  match @gesture {
    :looking(panel_fingers) if @pointers.count() == 1 and panel_fingers.has(event.id) => none
    :looking(_) => motion
    :idle | :waiting(_) | :working(_) => {
      drag_to(event, camera)
      hand.aim_at(camera.point_at(event.x, event.y))
      none
    }
  }
}

pub fn lift(event: PointerEvent, camera: Camera) {
  // A finger that lifts while it waits was a tap or a flick.
  start_working()
  if is_dragged_by(event) { finish_drag(event, camera) }
  @pointers.lift(event)
  forget(event)

  // A mouse still hovers there.
  if not event.touch { hand.aim_at(camera.point_at(event.x, event.y)) }
}

pub fn cancel(event: PointerEvent) {
  @pointers.cancel(event)
  forget(event)
}

// A pointer has gone from the field. If another is still waiting or working, as a finger may be
// when a mouse goes, its drag comes to nothing. It can then only use a tool that needs no drag.
pub fn interrupt() {
  hand.stop_aiming()
  if @gesture is :waiting(_) | :working(_) { @gesture = :waiting(none) }
}

action start_working_soon() {
  restart if running

  await sleep(150ms)
  start_working()
}

fn start_working() {
  :waiting(drag) = @gesture else return
  point = hand.aim else return
  if hand.gear is :tool(tool) { requests.tap(tool, point) }
  @gesture = :working(drag)
}

fn start_looking() {
  hand.stop_aiming()
  if @gesture is not :looking(_) { @gesture = :looking(Set<Int>()) }
}

fn forget(event: PointerEvent) {
  interrupt()
  if edit @gesture is :looking(panel_fingers) { _ = panel_fingers.swap_remove(event.id) }
  if @pointers.count() == 0 { @gesture = :idle }
}

fn is_dragged_by(event: PointerEvent) -> Bool {
  @gesture is :waiting(some(drag)) | :working(some(drag)) and drag.pointer_id == event.id
}

fn drag_to(event: PointerEvent, camera: Camera) {
  if edit @gesture is :waiting(some(drag)) | :working(some(drag)) and drag.pointer_id == event.id {
    drag.point = camera.point_at(event.x, event.y)
  }

  go_on_dragging(camera)
}

// Each frame calls this too, since the ground or its stones may move under a pointer that's still.
pub fn go_on_dragging(camera: Camera) {
  if edit @gesture is :waiting(some(drag)) { drag.path.push(camera.place_at(drag.point)) }
  if edit @gesture is :working(some(drag)) {
    place = camera.place_at(drag.point)
    path = replace(edit drag.path, [place]) + [place]
    if hand.gear == :paint { requests.paint_along(path) }
  }
}

fn finish_drag(event: PointerEvent, camera: Camera) {
  drag_to(event, camera)
  if draft(camera) is some(trench) { dig.lay(trench) }
}
