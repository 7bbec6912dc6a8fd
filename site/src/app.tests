import shading { Vec2, vec2 }
import test_tabs { BrowserTab, TestColor, css, open_blank_tab, open_tab, wait }
import ./engine { first_field }
import ./rules/lattice { center_of }

with test_tabs

// In this window the view is 88.46 cells high, and the field's middle is in the middle.
const window_size = vec2(640, 400)
const pixels_in_cell: F32 = 400 / 88.46

fn open_field() -> BrowserTab {
  tab = open_blank_tab()
  tab.add_gpu()
  tab.resize(640, 400)
  tab.set_frame_rate(10)
  tab.set_gpu_drawing(false)
  tab.visit("/")
  tab
}

// Drawing is slow in a test, so it's only on for the frames that are looked at.
fn look(tab: BrowserTab) {
  tab.set_gpu_drawing(true)
  wait(200ms)
  tab.set_gpu_drawing(false)
}

fn pixel_of(place: Vec2) -> Vec2 {
  (place - vec2(80.25, 50.23)) * pixels_in_cell + window_size / 2
}

fn is_in_view(place: Vec2) -> Bool {
  (pixel_of(place) / window_size - 0.5).max_abs_component() < 0.45
}

// The mean color of about 24 of these places, from all over the view.
fn color_of(tab: BrowserTab, places: [Vec2]) -> TestColor {
  in_view = places.filter(is_in_view)
  colors = in_view.chunks(in_view.size.ceil_div(24)).map(group => {
    pixel = pixel_of(group[0])
    tab.color_at(css("canvas"), F64(pixel.x), F64(pixel.y))
  })

  (r, g, b) = (colors.sum(c => c.r), colors.sum(c => c.g), colors.sum(c => c.b))
  TestColor { r: r / colors.size, g: g / colors.size, b: b / colors.size }
}

test "a browser without WebGPU is told so" {
  expect open_tab("/").is_visible("This page needs WebGPU.")
}

test "pale stones are drawn where the rules have them, on darker soil" {
  set_time_limit(3m)
  field = first_field()
  tab = open_field()
  look(tab)
  stone = color_of(tab, field.stones.all.map(stone => center_of(stone.cell)))
  cells = List.filled_by(lattice.cell_count, cell => cell)
  soil = color_of(
    tab,
    cells.filter(cell => not field.stones.is_stony[cell]).map(cell => center_of(cell)),
  )
  expect stone.r > soil.r + 35
}
