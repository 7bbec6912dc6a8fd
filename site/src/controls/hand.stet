// The tool that's chosen, and where the pointer is on the field.
import icons { Icon }
import shading { Vec2 }
import ../rules/tools { Tool }

// `point` runs from (0, 0) to (1, 1) across the window.
pub data Pointer { point: Vec2, is_pressed: Bool }

pub var tool = Tool.scatter
pub var pointer: Pointer? = none

// A quick tap may be over before the next frame, so these wait here for it.
var tap: Vec2? = none
var wants_jumble = false

pub fn take_tap() -> Vec2? { @tap.take() }

pub fn take_jumble() -> Bool { replace(edit @wants_jumble, false) }

pub fn choose(chosen: Tool) { @tool = chosen }

pub fn jumble() { @wants_jumble = true }

pub fn move_to(point: Vec2) {
  @pointer = Pointer { point, is_pressed: @pointer?.is_pressed == true }
}

pub fn press() {
  here = @pointer else return
  if not here.is_pressed { @tap = here.point }
  @pointer = Pointer { ..here, is_pressed: true }
}

// The keys show where they work by the same ring, unless a pointer is at work there.
pub fn aim_at(point: Vec2) {
  if @pointer?.is_pressed != true { move_to(point) }
}

pub fn tap_at(point: Vec2) {
  aim_at(point)
  @tap = point
}

pub fn leave() { @pointer = none }

pub view Tools() {
  <div class="tools bar" role="group" aria-label="Tools">
    <ToolButton which={:scatter} tip="Throw stones here from elsewhere in the field">
      <Icon name={icons.grip}/>
    </ToolButton>
    <ToolButton which={:sweep} tip="Push the stones aside">
      <Icon name={icons.paintbrush}/>
    </ToolButton>
    <ToolButton which={:water} tip="Soak the ground, and the frost will heave it">
      <Icon name={icons.droplets}/>
    </ToolButton>
    <button data-tip="Mix up the whole field, and watch it sort itself" on.click={jumble()}>
      <Icon name={icons.shuffle}/>"Jumble"
    </button>
  </div>
}

view ToolButton(which: Tool, tip: Str, children: view()) {
  <button data-tip={tip} aria-pressed={@tool == which} on.click={choose(which)}>
    children()
    {which.label}
  </button>
}
