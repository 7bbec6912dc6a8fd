// What a hand can hold. Only a Tool can be used on the field, so the rest can only look.
import ./paint
import ./tools { Tool }

pub type Gear = tool(Tool) | dig | paint

pub fn Gear.label(self) -> Str {
  match self {
    :tool(tool) => tool.label
    :dig => "Dig"
    :paint => "Paint"
  }
}

// The radius of the ring that shows where it works, in cells.
pub fn Gear.reach(self) -> F32 {
  match self {
    :tool(tool) => tool.reach
    :dig => 0.6
    :paint => paint.reach
  }
}
