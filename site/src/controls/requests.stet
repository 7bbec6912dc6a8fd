// What has been asked of the field since the last frame. A click or a tap may be over before the
// next one, so it waits here until `World.advance` takes it.
import shading { Vec2 }
import ../rules/tools { Tool }

// `point` runs from (0, 0) to (1, 1) across the window.
pub data Tap { tool: Tool, point: Vec2 }

// A stroke of paint between two places on the field.
pub data Stroke { from: Vec2, to: Vec2 }

// These are in the order in which a frame carries them out.
pub data Requests {
  wants_put_back: Bool = false,
  wants_jumble: Bool = false,
  tap: Tap? = none,
  wants_wash: Bool = false,
  strokes: List<Stroke> = [],
}

var waiting = Requests {}
pub live is_wash_waiting = @waiting.wants_wash

pub fn take_all() -> Requests { replace(edit @waiting, Requests {}) }

pub fn put_back() { @waiting.wants_put_back = true }

pub fn jumble() { @waiting.wants_jumble = true }

// It replaces any tap that's waiting.
pub fn tap(tool: Tool, point: Vec2) { @waiting.tap = Tap { tool, point } }

// The strokes that are waiting go with the rest of the paint.
pub fn wash_off() { (@waiting.wants_wash, @waiting.strokes) = (true, []) }

// A path of one place is a tap.
pub fn paint_along(path: [Vec2]) {
  for k, to in path {
    @waiting.strokes.push(Stroke { from: path[max(k - 1, 0)], to })
  }
}
