// The part of the field that the window shows.
import shading { Camera2d, Vec2, vec2 }
import ../rules/lattice

// The field repeats, but each thing is drawn once. So the view stays this many cells smaller than
// the field, and nothing shows on two sides at the same time.
const margin = 12
const most_zoom = 5

// `window` is the window's size in pixels. `tilt` points downhill, and its length is from 0 to 1.
pub data Camera {
  window: Vec2,
  center: Vec2 = lattice.size / 2,
  zoom: F32 = 1,
  tilt: Vec2 = Vec2.zero(),
}

pub fn Camera.view(self) -> Camera2d {
  most = (lattice.size - margin) / @window
  size = @window * min(most.x, most.y) / @zoom
  Camera2d { top_left: @center - size / 2, size }
}

// Of all the repeats of a place, the one that's nearest to the middle of the view.
pub fn Camera.nearest(self, place: Vec2) -> Vec2 { @center + lattice.way(@center, place) }

// Something long may show at two sides of the view, so it's drawn at each of these.
pub fn Camera.repeats(self, place: Vec2) -> [Vec2; 4] { lattice.repeats_around(@center, place) }

pub fn Camera.cells_in_pixel(self) -> F32 { @view().size.y / @window.y }

// The point of the window that's this many pixels from its top left.
pub fn Camera.point_at(self, x: F64, y: F64) -> Vec2 { vec2(F32(x), F32(y)) / @window }

// A tilted field is shown in slight perspective, with its downhill side farther away. This is the
// point of the flat view that's seen at a point of the window. Both run from (0, 0) to (1, 1).
pub fn Camera.seen_at(self, point: Vec2) -> Vec2 {
  lean = @tilt * 0.24
  to_fit = 1 - (lean.x.abs() + lean.y.abs()) / 2
  (point - 0.5) * to_fit / (1 - lean.dot(point - 0.5)) + 0.5
}

// The place on the field that's seen at a point of the window.
pub fn Camera.place_at(self, point: Vec2) -> Vec2 {
  @view().top_left + @seen_at(point) * @view().size
}

// Zooms, and moves so that the place that was seen at one point is seen at another.
pub fn Camera.drag(edit self, from: Vec2, to: Vec2, scale: F32) {
  held = @place_at(from)
  @zoom = (@zoom * scale).clamp(1, most_zoom)
  @center += held - @place_at(to)
}
