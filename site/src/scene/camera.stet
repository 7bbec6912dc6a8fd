// The part of the field that the window shows.
import shading { Camera2d, Vec2, vec2 }
import ../rules/lattice

// The field repeats, but each thing is drawn once. So the view stays this many cells smaller than
// the field, and nothing shows on two sides at the same time.
const margin = 12

pub data Camera { center: Vec2 = lattice.size / 2 }

// `window` is the window's width and height, in any unit.
pub fn Camera.view(self, window: Vec2) -> Camera2d {
  most = (lattice.size - margin) / window.max(vec2(1, 1))
  size = window * min(most.x, most.y)
  Camera2d { top_left: @center - size / 2, size }
}

// Of all the repeats of a place, the one that's nearest to the middle of the view.
pub fn Camera.nearest(self, place: Vec2) -> Vec2 { @center + lattice.way(@center, place) }
