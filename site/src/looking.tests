// Helpers for tests that look at the picture. The rules are repeatable, so a test can run them
// itself to learn what should be drawn where.
import shading { Vec2, vec2 }
import test_tabs { BrowserTab, TestColor, css, open_blank_tab, wait }
import ./engine { first_field }
import ./rules/field { Field }
import ./rules/ground { Setting }
import ./rules/lattice { center_of }
import ./rules/plot { Plot }
import ./rules/stones { Stone }
import ./scene/flowers

// In this window the view is 88.46 cells high, and the field's middle is in the middle.
pub const middle = vec2(80.25, 50.23)
const window_size = vec2(640, 400)
const pixels_in_cell: F32 = 400 / 88.46

pub fn open_field(is_phone: Bool = false) -> BrowserTab {
  tab = open_blank_tab()
  if is_phone { tab.add_touch_screen() }
  tab.add_gpu()
  tab.resize(640, 400)
  tab.set_frame_rate(4)
  tab.set_gpu_drawing(false)
  tab.visit("/")
  tab
}

// Drawing is slow in a test, so it's only on for the frame that is looked at.
pub fn look(tab: BrowserTab) {
  tab.set_gpu_drawing(true)
  wait(250ms)
  tab.set_gpu_drawing(false)
}

pub fn pixel_of(place: Vec2) -> Vec2 { (place - middle) * pixels_in_cell + window_size / 2 }

pub fn field_canvas() -> Text { css("main > canvas") }

// It takes no time, so it all comes in one frame.
pub fn drag_between(tab: BrowserTab, from: Vec2, to: Vec2) {
  tab.point_at(field_canvas(), F64(pixel_of(from).x), F64(pixel_of(from).y))
  tab.pointer_down()
  tab.point_at(field_canvas(), F64(pixel_of(to).x), F64(pixel_of(to).y))
  tab.pointer_up()
}

pub fn is_in_view(place: Vec2) -> Bool {
  (pixel_of(place) / window_size - 0.5).max_abs_component() < 0.45
}

pub fn colors_at(tab: BrowserTab, places: [Vec2]) -> List<TestColor> {
  pixels = places.filter(is_in_view).map(pixel_of)
  pixels.map(pixel => tab.color_at(field_canvas(), F64(pixel.x), F64(pixel.y)))
}

// The mean color of about `most` of these places, from all over the view.
pub fn color_of(tab: BrowserTab, places: [Vec2], most: Int = 24) -> TestColor {
  in_view = places.filter(is_in_view)
  colors = colors_at(tab, in_view.chunks(in_view.size.ceil_div(most)).map(group => group[0]))
  (r, g, b) = (colors.sum(c => c.r), colors.sum(c => c.g), colors.sum(c => c.b))
  TestColor { r: r / colors.size, g: g / colors.size, b: b / colors.size }
}

// The field that the page has after this many ticks.
pub fn field_after(ticks: Int, setting: Setting = Setting {}) -> Field {
  var field = first_field()
  for _ in 0..ticks { field.step(setting) }
  field
}

pub fn stones_where(field: Field, is_wanted: fn(Stone) -> Bool) -> List<Vec2> {
  field.stones.all.filter(is_wanted).map(stone => center_of(stone.cell))
}

// Only soil that has no stone beside it counts, since a rock may overhang its cell. Nor does soil
// that may have a flower.
pub fn soil_where(field: Field, is_wanted: fn(Plot) -> Bool) -> List<Vec2> {
  flowery = Set.of(flowers.sown().map(flower => lattice.cell_at(flower.place)))
  List
    .filled_by(lattice.cell_count, cell => cell)
    .filter(cell => not field.stones.is_stony[cell] and field.stones.count_around(cell) == 0)
    .filter(cell => is_wanted(field.plots[cell]) and not flowery.has(cell))
    .map(cell => center_of(cell))
}

// Zooms in on the middle by the keys, and returns how many times larger things now are.
pub fn zoom_in(tab: BrowserTab, presses: Int) -> F32 {
  for _ in 0..presses { tab.press("i") }
  F32(1.25).powi(presses)
}

// Where in the first view to look for a place, after zooming in.
pub fn zoomed(place: Vec2, zoom: F32) -> Vec2 { middle + (place - middle) * zoom }
