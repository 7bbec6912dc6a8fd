// The tool that's chosen, and where it's aimed.
import icons { Icon }
import shading { Vec2 }
import ../rules/gear { Gear }
import ../rules/trench { Trench }
import ../scene/camera { Camera }
import ./dig
import ./requests

pub var gear = Gear.tool(:scatter)

// Where the ring is, from (0, 0) to (1, 1) across the window. A pointer moves it, whether or not
// it's down, and so do the keys.
pub var aim: Vec2? = none

pub fn choose(chosen: Gear) { @gear = chosen }

pub fn aim_at(point: Vec2) { @aim = point }

pub fn stop_aiming() { @aim = none }

pub fn tap_at(point: Vec2, camera: Camera) {
  place = camera.place_at(point)
  match @gear {
    :tool(tool) => requests.tap(tool, point)
    :dig => dig.lay(Trench(place, place))
    :paint => requests.paint_along([place])
  }
}

pub view Tools() {
  <div class="tools bar" role="group" aria-label="Tools">
    <ToolButton which={:tool(:scatter)} tip="Throw stones here from elsewhere in the field">
      <Icon name={icons.grip}/>
    </ToolButton>
    <ToolButton which={:tool(:sweep)} tip="Push the stones aside">
      <Icon name={icons.paintbrush}/>
    </ToolButton>
    <ToolButton which={:tool(:water)} tip="Soak the ground, and the frost will heave it">
      <Icon name={icons.droplets}/>
    </ToolButton>
    <ToolButton which={:dig} tip="Drag a trench, to see the frost from the side">
      <Icon name={icons.shovel}/>
    </ToolButton>
    <ToolButton which={:paint} tip="Mark stones, to see where the frost takes them">
      <Icon name={icons.spray_can}/>
    </ToolButton>
    <button
      data-tip="Mix up the whole field, and watch it sort itself"
      on.click={requests.jumble()}
    >
      <Icon name={icons.shuffle}/>"Jumble"
    </button>
  </div>
}

view ToolButton(which: Gear, tip: Str, children: view()) {
  <button data-tip={tip} aria-pressed={@gear == which} on.click={choose(which)}>
    children()
    {which.label()}
  </button>
}
