// Digging, as a visitor does it.
import shading { Vec2, vec2 }
import test_tabs { BrowserTab, TestColor, css, open_tab, role, wait }
import ../rules/lattice { cell_at }
import ../scene/camera { Camera }
import ./helpers/pixels { colors_at, look }
import ./helpers/places { field_after, middle, pixel_of, zoomed }
import ./helpers/steps { drag_between, field_canvas, open_paused, page, zoom_in }
import ./helpers/words { trench_length }

with test_tabs

fn is_chalk(color: TestColor) -> Bool { min(min(color.r, color.g), color.b) > 235 }

// Whether the trench's line runs between two places, and is thin.
fn has_line(tab: BrowserTab, a: Vec2, b: Vec2) -> Bool {
  places = List.filled_by(10, k => a.mix(b, (F32(k) + 0.5) / 10))
  aside = (b - a).normalize_or_zero().rotate(vec2(0, 1))
  colors_at(tab, places).all(is_chalk)
    and colors_at(tab, places.map(place => place + aside)).count(is_chalk) < 3
}

// The letter on the peg beyond one end of a line. Only B has ink at its top left.
fn letter_beyond(tab: BrowserTab, end: Vec2, other_end: Vec2) -> Str {
  peg = pixel_of(end) + (end - other_end).normalize_or_zero() * 10
  [rim, corner] = [vec2(-7, -2), vec2(-2.6, -4.6)].map(offset => {
    tab.color_at(field_canvas(), F64(peg.x + offset.x), F64(peg.y + offset.y))
  }) else panic("there are two")

  if rim.r < 200 or rim.b > 120 { "no peg" } else if corner.r < 170 { "B" } else { "A" }
}

fn has_trench(tab: BrowserTab, a: Vec2, b: Vec2) -> Bool {
  has_line(tab, a, b) and letter_beyond(tab, a, b) == "A" and letter_beyond(tab, b, a) == "B"
}

const half_of_usual = vec2(15, 0)

test "U lays 3 m across the middle, a drag replaces that, and Escape fills it in" {
  set_time_limit(10m)
  tab = open_paused(holding: :dig)
  tab.press("u")
  look(tab)
  expect has_trench(tab, middle - half_of_usual, middle + half_of_usual)

  // This drag is 10 m long.
  drag_between(tab, vec2(126, 58), vec2(30, 30))
  look(tab)
  expect has_trench(tab, vec2(126, 58), vec2(68.4, 41.2))
  expect not has_line(tab, middle - half_of_usual, middle + half_of_usual)

  tab.press("escape")
  look(tab)
  expect not has_line(tab, vec2(126, 58), vec2(68.4, 41.2))
}

test "a finger digs from where it came down, and a pinch or an interrupted touch digs nothing" {
  set_time_limit(10m)
  (tab, a, b) = (open_paused(holding: :dig), vec2(60, 60), vec2(90, 70))
  tab.finger_down(field_canvas(), F64(pixel_of(a).x), F64(pixel_of(a).y))
  tab.finger_move(field_canvas(), F64(pixel_of(b).x), F64(pixel_of(b).y))
  tab.finger_up()

  tab.finger_down(field_canvas(), 200.0, 200.0)
  wait(500ms)
  tab.finger_down(field_canvas(), 300.0, 200.0, finger: 2)
  for x in [340.0, 300.0] { tab.finger_move(field_canvas(), x, 200.0, finger: 2) }
  tab.finger_up(finger: 2)
  tab.finger_up()

  tab.finger_down(field_canvas(), 200.0, 200.0)
  wait(500ms)
  tab.cancel_touch()
  look(tab)
  expect has_trench(tab, a, b)
}

test "a trench stays on its ground through a pan, a zoom and a jumble" {
  set_time_limit(10m)
  (tab, a, b) = (open_paused(holding: :dig), vec2(70, 60), vec2(100, 55))
  drag_between(tab, a, b)
  for key in ["shift+right", "shift+right", "j"] { tab.press(key) }
  zoom = zoom_in(tab, 2)
  look(tab)
  expect has_trench(tab, zoomed(a - vec2(8, 0), zoom), zoomed(b - vec2(8, 0), zoom))
}

test "a trench stays on its ground when that's tilted" {
  set_time_limit(10m)
  (tab, a, b) = (open_paused(holding: :dig), vec2(70, 60), vec2(125, 55))
  drag_between(tab, a, b)

  // The picture dims the downhill side, so this leaves the line uphill.
  for _ in 0..4 { tab.press("left") }
  look(tab)

  // These are where the tilted view shows the ends.
  camera = Camera { window: vec2(640, 400), tilt: vec2(-1, 0) }
  [seen_a, seen_b] = [a, b].map(end => {
    var seen = end
    for _ in 0..20 {
      seen += end - camera.place_at(pixel_of(seen) / camera.window)
    }

    seen
  }) else panic("there are two")

  expect (seen_b - b).length() > 1 and has_line(tab, seen_a, seen_b)
}

test "a trench that goes off one side of the view shows where it comes back at the other" {
  set_time_limit(10m)
  tab = open_paused(holding: :dig)
  drag_between(tab, vec2(50, 55), vec2(110, 55))
  for _ in 0..20 { tab.press("shift+right") }
  look(tab)
  expect has_line(tab, vec2(18, 55), vec2(30, 55)) and has_line(tab, vec2(130.5, 55), vec2(142, 55))
}

fn words_on(tab: BrowserTab) -> List<Text> { tab.texts(css(".cut header :is(strong, p)")) }

test "the words follow the frost, and speak only of soil once the stones are swept away" {
  set_time_limit(10m)
  tab = open_paused(holding: :dig)
  tab.press("u")
  wait(250ms)
  expect words_on(tab) == ["3 m", "Frozen: 0% under stones, 3% in soil"]
  tab.press("p")
  wait(9500ms)
  tab.press("p")
  expect words_on(tab) == ["3 m", "Frozen: 70% under stones, 26% in soil"]

  // Each sweep is just to one side of the line, so that it pushes stones off it and not along it.
  tab.press("2")
  for x in -16..=16 by 2 {
    drag_between(tab, middle + vec2(F32(x), 2), middle + vec2(F32(x), 2))
    wait(250ms)
  }

  crossed = Set.of(List.filled_by(601, k => cell_at(middle + vec2(F32(k - 300) / 20, 0))))
  var plots = field_after(38).plots, frost = 0.0
  for cell in crossed { frost += F64(plots[cell].frost) / 100 / F64(crossed.size) }
  expect words_on(tab) == ["3 m", "Frozen: {frost.to_fixed(0)}% in soil"]

  // A cut with no stones is drawn too.
  look(tab)
  expect tab.color_at(css(".cut canvas"), 100.0, 90.0).r > 40
  tab.click("Fill in")
  expect tab.count(css(".cut")) == 0
}

test "Escape closes the dialog first, even if it's held, and a reload forgets the trench" {
  tab = open_tab("/")
  tab.click("Dig")
  tab.press("u")
  tab.click("How it works")
  tab.key_down("escape")
  tab.key_repeat("escape")
  tab.key_up("escape")
  expect tab.count(css("dialog")) == 0 and tab.is_visible("Fill in")
  tab.press("escape")
  expect not tab.is_visible("Fill in")

  tab.press("u")
  expect tab.is_visible("Fill in")
  tab.reload()
  expect not tab.is_visible("Fill in")
}

test "Escape fills the trench in while a tooltip shows, or while the slider has the focus" {
  tab = open_tab("/")
  tab.press("4")
  for target in ["Dig", "Rain"] {
    tab.click(target)
    tab.press("u")
    tab.hover("Paint")
    wait(1s)
    expect tab.count(role(:tooltip)) == 1 and tab.is_visible("Fill in")
    tab.press("escape")
    expect not tab.is_visible("Fill in")
  }
}

test "the second click of a double click on Fill in reaches the field" {
  set_time_limit(5m)
  tab = open_paused(screen: :large, holding: :dig)
  tab.press("u")
  expect trench_length(tab) == "3 m"
  button = tab.bounding_box("Fill in")
  for length in ["", "3 m"] {
    tab.point_at(page(), button.x + button.width / 2, button.y + button.height / 2)
    tab.pointer_down()
    tab.pointer_up()
    expect trench_length(tab) == length
  }
}
