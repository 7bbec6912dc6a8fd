// What a visitor does: opening the page, and working it by the pointer and the keys.
import shading { Vec2, vec2 }
import test_tabs { BrowserTab, css, open_blank_tab, wait }
import ../../rules/gear { Gear }
import ./places { pixel_of }

// places.tests gives its pixels for the first two.
pub table Screen | width: Int | height: Int | has_touch: Bool {
  small          | 640        | 400         | false
  small_touch    | 640        | 400         | true
  large          | 900        | 600         | false
  phone          | 390        | 750         | true
}

// The opening field, at Play, with four frames a second.
pub fn open_field(screen: Screen = :small) -> BrowserTab {
  tab = open_blank_tab()
  if screen.has_touch { tab.add_touch_screen() }
  tab.add_gpu()
  tab.resize(screen.width, screen.height)
  tab.set_frame_rate(4)
  tab.set_gpu_drawing(false)
  tab.visit("/")
  tab
}

pub fn open_paused(screen: Screen = :small, holding: Gear? = none) -> BrowserTab {
  tab = open_field(screen: screen)
  tab.press("p")
  if holding is some(gear) { tab.press(key_for(gear)) }
  tab
}

table key_for(gear: Gear) -> Str {
  :tool(:scatter) => "1"
  :tool(:sweep)   => "2"
  :tool(:water)   => "3"
  :dig            => "4"
  :paint          => "5"
}

// Everything is inside it, so a pointer lands on whatever is at its place.
pub fn page() -> Text { css("body") }

pub fn field_canvas() -> Text { css("main > canvas") }

// It takes no time, so it all comes in one frame.
pub fn drag_between(tab: BrowserTab, from: Vec2, to: Vec2) {
  tab.point_at(field_canvas(), F64(pixel_of(from).x), F64(pixel_of(from).y))
  tab.pointer_down()
  tab.point_at(field_canvas(), F64(pixel_of(to).x), F64(pixel_of(to).y))
  tab.pointer_up()
}

// Zooms in on the middle by the keys, and returns how many times larger things now are.
pub fn zoom_in(tab: BrowserTab, presses: Int) -> F32 {
  for _ in 0..presses { tab.press("i") }
  F32(1.25).powi(presses)
}

// Drags along a row of the window's pixels.
pub fn drag_along(tab: BrowserTab, from_x: F64, to_x: F64, y: F64) {
  tab.point_at(page(), from_x, y)
  tab.pointer_down()
  tab.point_at(page(), to_x, y)
  tab.pointer_up()
}

pub fn point_at_place(tab: BrowserTab, place: Vec2) {
  tab.point_at(css("canvas"), F64(pixel_of(place).x), F64(pixel_of(place).y))
}

// Presses the arrows that move the view this many steps to the right and down, and returns how far
// it has moved. Each step is 4 cells.
pub fn look_aside(tab: BrowserTab, right: Int, down: Int) -> ignorable Vec2 {
  for (presses, key) in [(right, "right"), (-right, "left"), (down, "down"), (-down, "up")] {
    for _ in 0..presses { tab.press("shift+{key}") }
  }

  vec2(F32(right), F32(down)) * 4
}

// It leaves the wheel paused.
pub fn hurry(tab: BrowserTab, years: Int) {
  tab.click("Hurry")
  wait(1s * years)
  tab.click("Pause")
}
