// The tool that's chosen, and where the pointer is on the field.
import icons { Icon }
import shading { Vec2, vec2 }
import ../rules/tools { Tool }

// `point` runs from (0, 0) to (1, 1) across the window.
pub data Pointer { point: Vec2, is_pressed: Bool }

pub var tool = Tool.scatter
pub var pointer: Pointer? = none

// A quick tap may be over before the next frame, so these wait here for it.
var tap: Vec2? = none
var wants_jumble = false

pub fn take_tap() -> Vec2? { @tap.take() }

pub fn take_jumble() -> Bool { replace(edit @wants_jumble, false) }

pub fn choose(chosen: Tool) { @tool = chosen }

pub fn jumble() { @wants_jumble = true }

fn point_of(event: PointerEvent) -> Vec2 {
  vec2(F32(event.x / max(event.width, 1.0)), F32(event.y / max(event.height, 1.0)))
}

pub fn press(event: PointerEvent) {
  @pointer = Pointer { point: point_of(event), is_pressed: true }
  @tap = point_of(event)
}

pub fn move(event: PointerEvent) {
  @pointer = Pointer { point: point_of(event), is_pressed: @pointer?.is_pressed == true }
}

pub fn lift(event: PointerEvent) {
  @pointer = Pointer { point: point_of(event), is_pressed: false }
}

pub fn leave() { @pointer = none }

pub view Tools() {
  <div class="tools bar" role="group" aria-label="Tools">
    <ToolButton which={:scatter} tip="Throw stones here from elsewhere in the field">
      <Icon name={icons.grip}/>
    </ToolButton>
    <ToolButton which={:sweep} tip="Push the stones aside">
      <Icon name={icons.paintbrush}/>
    </ToolButton>
    <ToolButton which={:water} tip="Soak the ground, and the frost will heave it">
      <Icon name={icons.droplets}/>
    </ToolButton>
    <button data-tip="Mix up the whole field, and watch it sort itself" on.click={jumble()}>
      <Icon name={icons.shuffle}/>"Jumble"
    </button>
  </div>
}

view ToolButton(which: Tool, tip: Str, children: view()) {
  <button data-tip={tip} aria-pressed={@tool == which} on.click={choose(which)}>
    children()
    {which.label}
  </button>
}
