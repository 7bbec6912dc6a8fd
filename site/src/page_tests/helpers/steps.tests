// What a visitor does: opening the page, and working it by the pointer and the keys.
import shading { Vec2 }
import test_tabs { BrowserTab, css, open_blank_tab }
import ./places { pixel_of }

pub fn open_field(is_phone: Bool = false) -> BrowserTab {
  tab = open_blank_tab()
  if is_phone { tab.add_touch_screen() }
  tab.add_gpu()
  tab.resize(640, 400)
  tab.set_frame_rate(4)
  tab.set_gpu_drawing(false)
  tab.visit("/")
  tab
}

pub fn open_with_paint() -> BrowserTab {
  tab = open_field()
  for key in ["p", "5"] { tab.press(key) }
  tab
}

pub fn field_canvas() -> Text { css("main > canvas") }

// It takes no time, so it all comes in one frame.
pub fn drag_between(tab: BrowserTab, from: Vec2, to: Vec2) {
  tab.point_at(field_canvas(), F64(pixel_of(from).x), F64(pixel_of(from).y))
  tab.pointer_down()
  tab.point_at(field_canvas(), F64(pixel_of(to).x), F64(pixel_of(to).y))
  tab.pointer_up()
}

// Zooms in on the middle by the keys, and returns how many times larger things now are.
pub fn zoom_in(tab: BrowserTab, presses: Int) -> F32 {
  for _ in 0..presses { tab.press("i") }
  F32(1.25).powi(presses)
}

pub fn point_at_place(tab: BrowserTab, place: Vec2) {
  tab.point_at(css("canvas"), F64(pixel_of(place).x), F64(pixel_of(place).y))
}
