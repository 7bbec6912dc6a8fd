import shading { Vec2, vec2 }
import test_tabs { BrowserTab, TestColor, css, open_tab, wait }
import ./controls/keys
import ./engine { first_field }
import ./page_tests/helpers/pixels { color_of, colors_at, look }
import ./page_tests/helpers/places { field_after, middle, pixel_of, soil_where, stones_where }
import ./page_tests/helpers/steps { open_field }
import ./page_tests/helpers/words { date_on, lit_pace }
import ./rules/field { Field }
import ./rules/ground { Setting }
import ./rules/lattice
import ./rules/slope { Slope }
import ./scene/flowers
import ./scene/fox { Fox }

with test_tabs

test "a browser without WebGPU is told so" {
  expect open_tab("/").is_visible("This page needs WebGPU.")
}

test "the first summer shows stones, lichen, moss, mud and pools where the rules have them" {
  set_time_limit(5m)
  (field, tab) = (field_after(0), open_field())
  look(tab)
  bare = color_of(tab, stones_where(field, stone => stone.lichen < 20))
  expect bare.r > 130 and (bare.r - bare.b).abs() < 20
  oldest = color_of(tab, stones_where(field, stone => stone.lichen > 480))
  expect oldest.r > 150 and oldest.r > oldest.b + 50
  moss = color_of(tab, soil_where(field, plot => plot.water < 600))
  expect moss.g > moss.r + 10 and moss.g > moss.b + 30
  mud = color_of(tab, soil_where(field, plot => 2000 < plot.water < 3500))
  expect 150 > mud.r > mud.g + 10 > mud.b + 20
  pool = color_of(tab, soil_where(field, plot => plot.water > 7000))
  expect pool.b > pool.r + 30
}

fn dome_at(field: Field, place: Vec2) -> Int { field.plots[lattice.cell_at(place)].dome }

test "a dome is lit on the side that faces the sun" {
  set_time_limit(5m)
  (field, tab) = (first_field(), open_field())
  look(tab)
  (mud, sunward) = (soil_where(field, plot => 1500 < plot.water < 3500), vec2(-1, -1))
  sunny =
    mud.filter(place => dome_at(field, place - sunward) > dome_at(field, place + sunward) + 500)
  shady =
    mud.filter(place => dome_at(field, place + sunward) > dome_at(field, place - sunward) + 500)
  expect color_of(tab, sunny, most: 80).r > color_of(tab, shady, most: 80).r + 10
}

test "the moss turns red, hoar creeps out from the stones, and then snow lies" {
  set_time_limit(5m)
  (field, tab) = (field_after(38), open_field())
  wait(9s)
  look(tab)
  open_moss = soil_where(field, plot => plot.water < 600 and plot.frost < 1400)
  moss = color_of(tab, open_moss)
  expect moss.r > moss.g + 25
  frosted = color_of(tab, soil_where(field, plot => plot.water < 600 and plot.frost > 2000))
  expect frosted.b > moss.b + 10

  wait(8s)
  look(tab)
  snow = color_of(tab, open_moss)
  expect snow.r > 170 and snow.b >= snow.r
}

// The wind sweeps the snow off a dome as it rises, so the bare ground shows its height.
test "a second after the air turns warm, the domes have stopped coming through the snow" {
  set_time_limit(20m)
  (field, tab) = (field_after(78), open_field())
  domes = soil_where(field, plot => plot.dome > 3000)
  wait(19500ms)
  tab.click("Pause")
  look(tab)
  swept = colors_at(tab, domes).count(color => color.b < 180)
  wait(10s)
  look(tab)
  expect swept > 50 and colors_at(tab, domes).count(color => color.b < 180) < swept * 11 / 10
}

test "the buttons pause and hurry the years, and dragging the wheel brings the winter" {
  set_time_limit(5m)
  tab = open_field()
  tab.click("Pause")
  wait(20s)
  expect date_on(tab) == ["Summer", "Year 15"]

  tab.point_at(css(".wheel"), 52.0, 10.0)
  tab.pointer_down()
  tab.point_at(css(".wheel"), 94.0, 52.0)
  tab.point_at(css(".wheel"), 52.0, 94.0)
  tab.point_at(css(".wheel"), 22.0, 82.0)
  wait(3s)
  tab.pointer_up()
  expect date_on(tab) == ["Winter", "Year 16"]
  look(tab)
  open_ground = soil_where(first_field(), plot => plot.water < 600)
  snow = color_of(tab, open_ground)
  expect snow.b > 140 and snow.b > snow.r + 40

  // Hurried winters don't flash.
  tab.click("Hurry")
  wait(2750ms)
  look(tab)
  expect date_on(tab) == ["Winter", "Year 19"]
  moss = color_of(tab, open_ground)
  expect moss.g > moss.b + 30
}

test "a twist of two fingers against the ratchet doesn't turn the wheel" {
  set_time_limit(5m)
  (tab, wheel) = (open_field(), css(".wheel"))
  tab.click("Pause")
  tab.finger_down(wheel, 52.0, 10.0)
  tab.finger_down(wheel, 52.0, 94.0, finger: 2)
  for twist in [8.0, 16.0, 24.0] {
    tab.finger_move(wheel, 52.0 - twist, 10.0)
    wait(500ms)
    tab.finger_move(wheel, 52.0 + twist, 94.0, finger: 2)
    wait(500ms)
  }

  expect date_on(tab) == ["Summer", "Year 15"]
}

test "each dial follows the finger that touched it last, whatever an earlier one does" {
  set_time_limit(5m)
  (tab, earlier_lifts) = (open_field(), each(false, true))
  tab.click("Pause")
  for dial in [css(".wheel"), css(".dish")] {
    tab.finger_down(dial, 30.0, 30.0)
    tab.finger_down(dial, 52.0, 10.0, finger: 2)
    if earlier_lifts { tab.finger_up() }
    for (x, y) in [(94.0, 52.0), (52.0, 94.0), (22.0, 82.0), (38.0, 66.0)] {
      tab.finger_move(dial, x, y, finger: 2)
      if not earlier_lifts { tab.finger_move(dial, 104 - x, 104 - y * 1.5) }
      wait(2s)
    }

    tab.finger_up(finger: 2)
    if not earlier_lifts { tab.finger_up() }
  }

  expect (date_on(tab), tab.texts(css(".dish"))) == (["Winter", "Year 16"], ["10° slope"])
}

test "the right button doesn't take hold of the ball" {
  tab = open_tab("/")
  tab.point_at(css(".dish"), 140.0, 76.0)
  tab.right_click(css(".dish"))
  expect tab.texts(css(".dish")) == ["Flat"]
}

test "the field is drawn again after the GPU is lost, with its years kept" {
  set_time_limit(5m)
  tab = open_field()
  tab.click("Hurry")
  wait(2s)
  tab.click("Pause")
  tab.lose_gpu()
  wait(10s)
  look(tab)
  expect date_on(tab) == ["Summer", "Year 17"]
  expect color_of(tab, stones_where(field_after(192), _ => true)).r > 140
}

test "the dish and the rain slider change how the stones are sorted" {
  set_time_limit(20m)
  tab = open_field()
  tab.click("Pause")
  tab.type("Rain", "90")
  tab.point_at(css(".dish"), 100.0, 52.0)
  tab.pointer_down()
  tab.pointer_up()
  expect tab.is_visible("20° slope")
  tab.click("Hurry")
  wait(6s)
  tab.click("Pause")
  tab.click(css(".dish"))
  expect tab.is_visible("Flat")
  wait(2s)
  look(tab)

  steep_and_wet = field_after(6 * 96, Setting { slope: Slope { x: 100 }, rain: 90 })
  for other_setting in [Setting { rain: 90 }, Setting { slope: Slope { x: 100 } }] {
    other = field_after(6 * 96, other_setting).stones
    only_here = stones_where(steep_and_wet, stone => other.count_around(stone.cell) == 0)
    expect color_of(tab, only_here).r > 140
  }
}

fn point_at_place(tab: BrowserTab, place: Vec2) {
  tab.point_at(css("canvas"), F64(pixel_of(place).x), F64(pixel_of(place).y))
}

fn hold(tab: BrowserTab, tool: Str, place: Vec2, time: Duration) {
  tab.click(tool)
  point_at_place(tab, place)
  tab.pointer_down()
  wait(time)
  tab.pointer_up()
}

fn circle(center: Vec2, radius: F32) -> List<Vec2> {
  List.filled_by(12, k => center + shading.direction(F32(k) * 0.52) * radius)
}

fn count_within(places: [Vec2], center: Vec2) -> Int {
  places.count(place => (place - center).length() < 3.5)
}

fn best_near(center: Vec2, places: [Vec2], score: fn(Vec2) -> Int) -> Vec2 {
  places.filter(place => (place - center).length() < 16).max_by(score) else panic("none is near")
}

test "each tool works under the pointer, where a ring shows its reach" {
  set_time_limit(5m)
  field = first_field()
  (moss, stones) = (soil_where(field, plot => plot.water < 600), stones_where(field, _ => true))
  open_moss = best_near(vec2(40, 30), moss, place => -count_within(stones, place))
  more_moss = best_near(vec2(120, 30), moss, place => -count_within(stones, place))
  stony_wall = best_near(vec2(80, 45), stones, place => count_within(stones, place))
  wall_stones = stones.filter(place => (place - stony_wall).length() < 3)
  tab = open_field()
  tab.click("Pause")
  look(tab)
  expect color_of(tab, circle(open_moss, 2) + circle(more_moss, 2)).b < 70
  expect color_of(tab, wall_stones).r > 140

  hold(tab, "Scatter", open_moss, 3s)
  hold(tab, "Water", more_moss, 1s)
  hold(tab, "Sweep", stony_wall, 0s)
  wait(2s)
  look(tab)
  expect color_of(tab, circle(open_moss, 2)).b > 110
  pool = color_of(tab, circle(more_moss, 2))
  expect pool.b > pool.r + 30
  expect color_of(tab, wall_stones).r < 115
  expect color_of(tab, circle(stony_wall, 5)).b > 200
}

test "jumbling strews bare stones about, and then rings and lichen come back" {
  set_time_limit(20m)
  var field = first_field()
  tab = open_field()
  tab.click("Pause")
  tab.click("Jumble")
  wait(3s)
  look(tab)
  was_open = Set.of(soil_where(field, plot => plot.water < 600).map(lattice.cell_at))
  before = copy field.stones.all
  field.jumble(Setting {})
  expect color_of(tab, stones_where(field, stone => was_open.has(stone.cell))).b > 140
  were_oldest = List.filled_by(before.size, id => id).filter(id => before[id].lichen > 480)
  rubbed = color_of(tab, were_oldest.map(id => lattice.center_of(field.stones.all[id].cell)))
  expect rubbed.r < rubbed.b + 20

  tab.click("Hurry")
  wait(9s)
  tab.click("Pause")
  wait(3s)
  look(tab)
  for _ in 0..9 * 96 { field.step(Setting {}) }

  // Lichen grows in spots, so a few stones would give a noisy mean.
  stillest = color_of(tab, stones_where(field, stone => stone.lichen > 400), most: 300)
  expect stillest.r > stillest.b + 35
  pool = color_of(tab, soil_where(field, plot => plot.water > 7000))
  expect pool.b > pool.r + 30
}

test "scrolling zooms in on the pointer, and a pinch zooms out without using the tool" {
  set_time_limit(5m)
  (field, tab) = (first_field(), open_field())
  stones = stones_where(field, _ => true)
  tab.click("Pause")
  tab.click("Sweep")
  for _ in 0..12 { tab.scroll_by(css("canvas"), 0.0, -1000.0) }
  look(tab)
  expect color_of(tab, stones.map(place => middle + (place - middle) * 5)).r > 140

  tab.finger_down(css("canvas"), 20.0, 200.0)
  tab.finger_down(css("canvas"), 620.0, 200.0, finger: 2)
  tab.finger_move(css("canvas"), 260.0, 200.0)
  tab.finger_move(css("canvas"), 380.0, 200.0, finger: 2)
  tab.finger_up()
  wait(1s)
  tab.finger_up(finger: 2)
  wait(1s)
  look(tab)
  touched = [middle - vec2(13.3, 0), middle + vec2(13.3, 0)]
  expect color_of(tab, stones.filter(place => count_within(touched, place) > 0)).r > 140
}

fn water_at(field: Field, place: Vec2) -> Int { field.plots[lattice.cell_at(place)].water }

fn is_purple(color: TestColor) -> Bool { min(color.r, color.b) > color.g + 20 }

test "saxifrage flowers on the moss and not on the mud, and heavy rain splashes" {
  set_time_limit(5m)
  (field, tab) = (first_field(), open_field())
  mud = soil_where(field, plot => 1500 < plot.water < 4000)
  saxifrage = flowers.sown().filter(flower => flower.is_saxifrage).map(flower => flower.place)
  tab.click("Pause")
  look(tab)
  on_moss = colors_at(tab, saxifrage.filter(place => water_at(field, place) < 600))
  on_mud = colors_at(tab, saxifrage.filter(place => 2500 < water_at(field, place) < 4000))

  // A flower is only a few pixels wide here, so some of these are of its yellow eye.
  expect on_moss.count(is_purple) > on_moss.size / 3
  expect on_mud.size > 50 and not on_mud.any(is_purple)

  dry = colors_at(tab, mud[..900])
  tab.type("Rain", "100")
  look(tab)
  wet = colors_at(tab, mud[..900])
  gains = List.filled_by(wet.size, k => wet[k].b - dry[k].b)
  expect 5 <= gains.count(gain => gain > 25) < 90
}

test "on a winter's night, flakes fall and the aurora lights part of the snow" {
  set_time_limit(5m)
  tab = open_field()
  wait(13s)
  look(tab)
  snow = colors_at(
    tab,
    soil_where(first_field(), plot => plot.water < 600).chunks(3).map(three => three[0]),
  )
  expect 2 <= snow.count(color => color.r > 170) < snow.size / 20
  expect snow.size / 10 < snow.count(color => color.g > color.r + 50) < snow.size / 2
}

test "in winter the fox is white, and leaves prints in the snow" {
  set_time_limit(5m)
  (field, tab) = (field_after(57), open_field())
  wait(14s)
  look(tab)
  var fox = Fox()
  for _ in 0..56 { fox.step(0.25, none) }
  spine = [-1, 0, 1].map(along => fox.place + shading.direction(fox.heading) * F32(along))
  expect color_of(tab, spine).r > 165

  open_ground = Set.of(soil_where(field, _ => true).map(lattice.cell_at))
  prints = fox.prints.filter(print => open_ground.has(lattice.cell_at(print)))
  expect color_of(tab, prints).g < color_of(tab, prints.map(print => print + vec2(0, 0.6))).g - 15
}

test "the keys work the controls, but the rain slider keeps its own arrows" {
  set_time_limit(5m)
  tab = open_field()
  for key in ["3", "p", "right", "right", "left"] { tab.press(key) }
  expect tab.attribute("Water", "aria-pressed") == "true"
  expect tab.attribute("Pause", "aria-pressed") == "true"
  tab.press_in("Rain", "right")
  expect tab.value("Rain") == "51" and tab.is_visible("5° slope")

  tab.press_in("Water", "s")
  wait(2s)
  expect date_on(tab) == ["Summer", "Year 18"]
}

test "the arrows level the ground again after the ball has run along the rim" {
  tab = open_tab("/")
  for key in "right right right right down down".words() { tab.press(key) }
  expect tab.texts(css(".dish")) == ["20° slope"]
  for key in "left left left left up up".words() { tab.press(key) }
  expect tab.texts(css(".dish")) == ["Flat"]
}

test "a long press of P pauses" {
  tab = open_tab("/")
  tab.key_down("p")
  tab.key_repeat("p")
  tab.key_up("p")
  expect tab.attribute("Pause", "aria-pressed") == "true"
}

fn fling_wheel(tab: BrowserTab) {
  tab.point_at(css(".wheel"), 52.0, 10.0)
  tab.pointer_down()
  tab.point_at(css(".wheel"), 94.0, 52.0)
  wait(250ms)
  tab.pointer_up()
}

test "P stops a paused wheel that was spun or flung, and P again plays" {
  set_time_limit(5m)
  (tab, is_flung) = (open_field(), each(false, true))
  tab.click("Pause")
  if is_flung { fling_wheel(tab) } else { tab.press("s") }
  pushed_on = date_on(tab)
  wait(1s)
  tab.press("p")
  stopped_on = date_on(tab)
  expect lit_pace(tab) == "Pause" and stopped_on != pushed_on
  wait(48s)
  expect date_on(tab) == stopped_on
  tab.press("p")
  expect lit_pace(tab) == "Play"
}

test "P plays a paused wheel that has coasted to rest" {
  set_time_limit(5m)
  tab = open_field()
  tab.click("Pause")
  tab.press("s")
  wait(40s)
  tab.press("p")
  expect (lit_pace(tab), date_on(tab)) == ("Play", ["Summer", "Year 25"])
  wait(24s)
  expect date_on(tab) == ["Summer", "Year 26"]
}

test "holding a key does what one press does, unless it moves something a step at a time" {
  for command in keys.commands {
    if command.id is :tilt(_, _) | :look(_, _) | :zoom(_) { continue }
    tab = open_tab("/")
    tab.key_down(command.keys)
    pressed = tab.screen()
    for _ in 0..2 {
      tab.key_repeat(command.keys)
      expect tab.screen() == pressed
    }

    tab.close()
  }
}

test "a dialog explains the toy" {
  tab = open_tab("/")
  tab.click("How it works")
  expect tab.is_visible("Nobody arranged these stones") and tab.is_visible("Spin the wheel")
  ages = "green after 1 summer, yellow after 5 summers, and orange after 10 summers."
  expect tab.has_text(css("dialog"), ages)
  for words in [
    "Drag a trench",
    "Paint up to 300 stones",
    "Put back returns the painted stones",
    "Fill in the trench",
    "Wash off the paint",
  ] {
    expect tab.has_text(css("dialog"), words)
  }

  tab.click("Close")
  expect not tab.is_visible("Nobody arranged these stones")
}

test "the controls fit a phone, either way up" {
  (width, height) = each((360, 700), (640, 340))
  tab = open_tab("/")
  tab.resize(width, height)
  boxes = tab.bounding_boxes(css(".dial, .bar"))
  for index, box in boxes {
    expect box.x >= 0 and box.x + box.width <= F64(width) and box.y + box.height <= F64(height)
    expect not boxes[..index].any(other => other.overlaps(box))
  }
}

test "the words by the slider say how much rain there is, and fit it on a phone either way up" {
  (width, height) = each((360, 700), (640, 340), (1200, 800))
  tab = open_tab("/")
  tab.resize(width, height)
  for (rain, words) in [
    ("0", "No rain"), ("20", "Light rain"), ("50", "Moderate rain"), ("100", "Heavy rain"),
  ] {
    tab.type("Rain", rain)
    expect tab.texts(css("label.bar")) == [words]
    (bar, text) = (tab.bounding_box(css("label.bar")), tab.bounding_box(css("label.bar small")))
    slider = tab.bounding_box("Rain")
    expect text.y >= bar.y and not text.overlaps(slider)
    expect slider.y + slider.height <= bar.y + bar.height
    expect not tab.overflows_horizontally(css("label.bar small"))
  }
}

fn is_blue(color: TestColor) -> Bool { color.b > color.r + 40 }

test "on a tilted field, water lands under the finger that pours it" {
  set_time_limit(5m)
  tab = open_field()
  for key in ["p", "3", "right", "right", "right", "right"] { tab.press(key) }
  under_finger = circle(vec2(26, 43), 2)
  look(tab)
  expect not colors_at(tab, under_finger).any(is_blue)

  tab.finger_down(css("canvas"), 75.0, 167.0)
  wait(2s)
  tab.finger_up()
  look(tab)

  // Stones stand out of the water at the other places.
  expect colors_at(tab, under_finger).count(is_blue) >= 3
}

// The moss with the fewest stones round it, near each of these places.
fn open_moss_near(centers: [Vec2]) -> List<Vec2> {
  field = first_field()
  (moss, stones) = (soil_where(field, plot => plot.water < 600), stones_where(field, _ => true))
  centers.map(center => best_near(center, moss, place => -count_within(stones, place)))
}

fn is_pool(tab: BrowserTab, place: Vec2) -> Bool { is_blue(color_of(tab, circle(place, 1.5))) }

// A finger comes down `length` pixels to the left of a place, and slides to it.
fn stroke(tab: BrowserTab, place: Vec2, length: F64, time: Duration) {
  (x, y) = (F64(pixel_of(place).x), F64(pixel_of(place).y))
  tab.finger_down(css("canvas"), x - length, y)
  tab.finger_move(css("canvas"), x, y)
  wait(time)
  tab.finger_up()
}

test "a quick flick of a finger works the tool" {
  set_time_limit(5m)
  (tab, moss) = (open_field(), open_moss_near([vec2(120, 30)])[0])
  for key in ["p", "3"] { tab.press(key) }
  stroke(tab, moss, 40.0, 100ms)
  wait(2s)
  look(tab)
  expect is_pool(tab, moss)
}

test "any touch of one finger works the tool, however long or far it goes" {
  set_time_limit(5m)
  places = open_moss_near([vec2(40, 35), vec2(80, 45), vec2(120, 30), vec2(100, 65)])
  touches = [(0.0, 0ms), (30.0, 0ms), (0.0, 600ms), (30.0, 600ms)]
  tab = open_field()
  for key in ["p", "3"] { tab.press(key) }

  // A press that began off the field doesn't count.
  tab.hover(css("h1"))
  tab.pointer_down()
  point_at_place(tab, places[0])
  tab.pointer_up()
  wait(1s)
  look(tab)
  expect not places.any(place => is_pool(tab, place))

  for k, (length, time) in touches {
    stroke(tab, places[k], length, time)
    wait(1s)
  }

  look(tab)
  expect places.map(place => is_pool(tab, place)) == [true, true, true, true]
}

test "someone with only a keyboard can use a tool" {
  set_time_limit(5m)
  tab = open_field()
  for key in ["p", "3"] { tab.press(key) }
  look(tab)
  expect not is_pool(tab, middle)

  for key in ["2", "u", "u", "3", "u"] {
    tab.press(key)
    wait(500ms)
  }

  wait(1s)
  look(tab)
  expect is_pool(tab, middle)
}

// Presses the arrows that bring a place to the middle of the view, or near it, and returns how far
// the view has moved. Each press is 4 cells.
fn look_toward(tab: BrowserTab, way: Vec2) -> Vec2 {
  steps = (way / 4).map(shading.round)
  for (count, key) in [
    (steps.x, "right"),
    (-steps.x, "left"),
    (steps.y, "down"),
    (-steps.y, "up"),
  ] {
    for _ in 0..count.to_int_clamped() { tab.press("shift+{key}") }
  }

  steps * 4
}

test "the keys can do whatever the pointer does to the field and the view" {
  set_time_limit(5m)
  (tab, stones) = (open_field(), stones_where(first_field(), _ => true))
  moss = open_moss_near([vec2(40, 30), vec2(120, 30)])
  wall = best_near(vec2(80, 65), stones, place => count_within(stones, place))
  tab.press("p")
  var aim = middle, aims = List<Vec2>()
  for (tool, place, presses) in [("1", moss[0], 15), ("3", moss[1], 2), ("2", wall, 2)] {
    aim += look_toward(tab, place - aim)
    aims.push(aim)
    tab.press(tool)
    for _ in 0..presses {
      tab.press("u")
      wait(250ms)
    }
  }

  _ = look_toward(tab, middle - aim)
  wait(2s)
  look(tab)
  expect color_of(tab, circle(aims[0], 2)).b > 110
  expect is_pool(tab, aims[1])
  expect color_of(tab, stones.filter(place => (place - aims[2]).length() < 3)).r < 115

  // A ring shows where the tool would work.
  expect color_of(tab, circle(middle, 5)).b > 200

  for key in ["i", "i", "i", "i", "o"] { tab.press(key) }
  look(tab)
  left_alone = stones.filter(place => aims.all(used => (place - used).length() > 8))
  expect color_of(tab, left_alone.map(place => middle + (place - middle) * 1.953), most: 80).r > 140
  expect tab.is_visible("Flat")
}
