// What the page draws, in the field and in the cut.
import shading { Vec2, direction, vec2 }
import test_tabs { BrowserTab, TestColor, css, wait }
import ../../engine { Engine }
import ../../rules/trench { Trench }
import ../../scene/section { Section }
import ../../scene/section_look { Layout }
import ./places { circle, is_in_view, middle, pixel_of }
import ./steps { field_canvas }

// Drawing is slow in a test, so it's only on for the frame that is looked at.
pub fn look(tab: BrowserTab) {
  tab.set_gpu_drawing(true)
  wait(250ms)
  tab.set_gpu_drawing(false)
}

pub fn colors_at(tab: BrowserTab, places: [Vec2]) -> List<TestColor> {
  pixels = places.filter(is_in_view).map(pixel_of)
  pixels.map(pixel => tab.color_at(field_canvas(), F64(pixel.x), F64(pixel.y)))
}

// The mean color of about `most` of these places, from all over the view.
pub fn color_of(tab: BrowserTab, places: [Vec2], most: Int = 24) -> TestColor {
  in_view = places.filter(is_in_view)
  colors = colors_at(tab, in_view.chunks(in_view.size.ceil_div(most)).map(group => group[0]))
  (r, g, b) = (colors.sum(c => c.r), colors.sum(c => c.g), colors.sum(c => c.b))
  TestColor { r: r / colors.size, g: g / colors.size, b: b / colors.size }
}

pub fn vividness(color: TestColor) -> Int {
  max(max(color.r, color.g), color.b) - min(min(color.r, color.g), color.b)
}

// What a visitor would call a stone's color, in summer. The gaps between the hues have no name.
pub fn name_of(color: TestColor) -> Text {
  (red, green) = (color.r - color.b, color.g - color.b)
  if vividness(color) < 36 { return "bare" }
  if green > 0 and red * 100 < green * 80 { return "green" }
  if red * 75 < green * 100 < red * 108 { return "yellow" }
  if red * 15 < green * 100 < red * 67 { return "orange" }
  "unclear: {color.r} {color.g} {color.b}"
}

pub fn is_paint(color: TestColor) -> Bool { color.r < 130 and color.g > 205 and color.b > 225 }

pub fn is_ink(color: TestColor) -> Bool { color.b > 195 and color.b > color.r + 90 }

const cut_canvas = ".cut canvas"

pub fn cut_color(tab: BrowserTab, pixel: Vec2) -> TestColor {
  tab.color_at(css(cut_canvas), F64(pixel.x), F64(pixel.y))
}

pub fn cut_size(tab: BrowserTab) -> Vec2 {
  box = tab.bounding_box(css(cut_canvas))
  vec2(F32(box.width), F32(box.height))
}

// Whether each stone in the cut has a dab, and then whether it should.
pub fn dabs_in_cut(
  tab: BrowserTab,
  engine: Engine,
  painted: [Int],
  center: Vec2 = middle,
) -> List<(Bool, Bool)> {
  section = Section(engine.cut(Trench(center, center)))
  layout = Layout(cut_size(tab), section, Vec2.zero())
  var found = List<(Bool, Bool)>()
  for k, core in section.cut.cores {
    stone = core.stone else continue
    around =
      List.filled_by(8, step => direction(F32(step) * 0.785) * 0.22 * layout.stone_scale(section))
    has_dab =
      around.any(offset => is_paint(cut_color(tab, layout.stone_middle(section, k) + offset)))
    found.push((has_dab, painted.has(stone.id)))
  }

  found
}

pub fn is_blue(color: TestColor) -> Bool { color.b > color.r + 40 }

pub fn is_pool(tab: BrowserTab, place: Vec2) -> Bool { is_blue(color_of(tab, circle(place, 1.5))) }
