// The tool that's chosen, and where the pointer is on the field.
import icons { Icon }
import shading { Vec2 }
import ../rules/gear { Gear }
import ../rules/trench { Trench }
import ../scene/camera { Camera }
import ./dig
import ./requests

// `point` runs from (0, 0) to (1, 1) across the window.
pub data Pointer { point: Vec2, is_pressed: Bool }

// A pointer that's down at a `point`. `start` is the ground that it came down on, and `path` is the
// ground that it has passed over and not yet worked on, as a finger does before it counts as
// pressed.
data Drag { pointer_id: Int, point: Vec2, start: Vec2, path: List<Vec2> }

pub var gear = Gear.tool(:scatter)
pub var pointer: Pointer? = none
var drag: Drag? = none

pub fn choose(chosen: Gear) { @gear = chosen }

pub fn move_to(point: Vec2) {
  @pointer = Pointer { point, is_pressed: @pointer?.is_pressed == true }
}

pub fn press() {
  here = @pointer else return
  if not here.is_pressed and @gear is :tool(tool) { requests.tap(tool, here.point) }
  @pointer = Pointer { ..here, is_pressed: true }
}

// The keys show where they work by the same ring, unless a pointer is at work there.
pub fn aim_at(point: Vec2) {
  if @pointer?.is_pressed != true { move_to(point) }
}

pub fn tap_at(point: Vec2, camera: Camera) {
  aim_at(point)
  place = camera.place_at(point)
  match @gear {
    :tool(tool) => requests.tap(tool, point)
    :dig => dig.lay(Trench(place, place))
    :paint => requests.paint_along([place])
  }
}

pub fn start_drag(pointer_id: Int, point: Vec2, camera: Camera) {
  place = camera.place_at(point)
  @drag = Drag { pointer_id, point, start: place, path: [place] }
}

pub fn is_dragged_by(pointer_id: Int) -> Bool { @drag?.pointer_id == pointer_id }

pub fn drag_to(pointer_id: Int, point: Vec2, camera: Camera) {
  if edit @drag is some(drag) and drag.pointer_id == pointer_id { drag.point = point }
  go_on_dragging(camera)
}

// Each frame calls this too, since the ground or its stones may move under a pointer that's still.
pub fn go_on_dragging(camera: Camera) {
  edit held = @drag else return
  place = camera.place_at(held.point)
  held.path.push(place)
  if @pointer?.is_pressed != true { return }
  path = replace(edit held.path, [place])
  if @gear == :paint { requests.paint_along(path) }
}

pub fn end_drag(pointer_id: Int, point: Vec2, camera: Camera) {
  if not is_dragged_by(pointer_id) { return }
  drag_to(pointer_id, point, camera)
  if draft(camera) is some(trench) { dig.lay(trench) }
}

// The trench that the drag would lay if it ended now.
pub fn draft(camera: Camera) -> Trench? {
  if @gear != :dig or @pointer?.is_pressed != true { return none }
  @drag.map(drag => Trench(drag.start, camera.place_at(drag.point)))
}

// A drag that hasn't ended comes to nothing.
pub fn leave() { (@pointer, @drag) = (none, none) }

pub view Tools() {
  <div class="tools bar" role="group" aria-label="Tools">
    <ToolButton which={:tool(:scatter)} tip="Throw stones here from elsewhere in the field">
      <Icon name={icons.grip}/>
    </ToolButton>
    <ToolButton which={:tool(:sweep)} tip="Push the stones aside">
      <Icon name={icons.paintbrush}/>
    </ToolButton>
    <ToolButton which={:tool(:water)} tip="Soak the ground, and the frost will heave it">
      <Icon name={icons.droplets}/>
    </ToolButton>
    <ToolButton which={:dig} tip="Drag a trench, to see the frost from the side">
      <Icon name={icons.shovel}/>
    </ToolButton>
    <ToolButton which={:paint} tip="Mark stones, to see where the frost takes them">
      <Icon name={icons.spray_can}/>
    </ToolButton>
    <button
      data-tip="Mix up the whole field, and watch it sort itself"
      on.click={requests.jumble()}
    >
      <Icon name={icons.shuffle}/>"Jumble"
    </button>
  </div>
}

view ToolButton(which: Gear, tip: Str, children: view()) {
  <button data-tip={tip} aria-pressed={@gear == which} on.click={choose(which)}>
    children()
    {which.label()}
  </button>
}
