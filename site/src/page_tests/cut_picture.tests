// The picture in the trench's panel, read from its pixels.
import shading { Vec2, vec2 }
import test_tabs { BrowserTab, TestColor, css, wait }
import ../engine { Engine }
import ../rules/cut { Core }
import ../rules/trench { Trench }
import ../scene/rock_look { color_for }
import ../scene/section { Section }
import ../scene/section_look { Layout }
import ./helpers/pixels { cut_color, cut_size, look, name_of, vividness }
import ./helpers/places { middle }
import ./helpers/steps { drag_between, open_field, open_paused }
import ./helpers/visit { Visit }

with test_tabs

// What a visitor would call a color of the wall, going by the key.
fn stuff_of(color: TestColor) -> Str {
  if min(color.r, color.b) > 215 { return "ice" }
  if color.b > color.r + 25 { return "frozen" }
  if color.r < color.b + 8 { return "bedrock" }
  if color.g > 125 { "dry" } else { "damp" }
}

// What each pixel of one upright line of the wall shows, from its floor up, as far as `height`.
fn wall_at(tab: BrowserTab, section: Section, along: F32, height: F32 = 1) -> List<Str> {
  layout = Layout(cut_size(tab), section, Vec2.zero())
  column = section.column_at(along)
  (top, floor) = (layout.pixel_at(along, column, 1 - height), layout.pixel_at(along, column, 1))
  rows = (floor.y - top.y).to_int_clamped() - 2
  List.filled_by(rows, row => stuff_of(cut_color(tab, floor - vec2(0, F32(row + 1)))))
}

// The share of a wall's soil that's frozen, leaving out its ice.
fn frozen_share(wall: [Str]) -> F64 {
  F64(wall.count(stuff => stuff == "frozen")) / F64(wall.count(stuff => stuff != "ice"))
}

fn section_of(engine: Engine, trench: Trench) -> Section { Section(engine.cut(trench)) }

// A core that's wide, and between two that are like it, so that no edge runs through its middle.
fn plain_cores(section: Section, is_wanted: fn(Core) -> Bool) -> List<Core> {
  cores = section.cut.cores
  List
    .filled_by(cores.size - 2, k => k + 1)
    .filter(k => cores[k - 1..k + 2].all(is_wanted))
    .map(k => cores[k])
}

test "the cut shows damp and dry soil, frost going down under the walls, and a thaw from the top" {
  set_time_limit(20m)
  var visit = Visit(open_field())
  (tab, trench) = (visit.tab, Trench(middle, middle))
  for key in ["4", "u"] { tab.press(key) }
  visit.watch(20)
  summer = section_of(visit.engine, trench)
  for core in summer.cut.cores.filter(core => core.crossing.to - core.crossing.from > 0.03) {
    wall = wall_at(tab, summer, core.crossing.middle(), height: 0.15)
    expect wall[2..5].count(stuff => stuff == if core.plot.water > 1000 { "damp" } else { "dry" })
      >= 2
  }

  visit.watch(18)
  autumn = section_of(visit.engine, trench)
  under_walls = plain_cores(autumn, core => core.stone is not none)
  expect under_walls.size >= 2
  for core in under_walls {
    // Stones cover the top of the soil.
    wall = wall_at(tab, autumn, core.crossing.middle(), height: 0.6)
    expect (frozen_share(wall) * 0.6 + 0.4 - F64(core.plot.frost) / 10_000).abs() < 0.06
    expect wall[0] != "frozen" and wall[wall.size - 3..].has("frozen")
  }

  in_dome = wall_at(tab, autumn, 0.93)
  expect 0.07 < frozen_share(in_dome) < 0.2 and in_dome[in_dome.size - 3] == "frozen"

  visit.watch(46)
  spring = section_of(visit.engine, trench)
  for core in plain_cores(spring, core => core.stone is not none) {
    expect not wall_at(tab, spring, core.crossing.middle(), height: 0.6).has("frozen")
  }

  thawing = wall_at(tab, spring, 0.93)
  expect 0.6 < frozen_share(thawing) < 0.85
  expect thawing[1] == "frozen" and thawing[thawing.size - 4] == "damp"
}

// From moss to moss, across a ring whose stones have lichen of several colors.
const across_ring = Trench(vec2(40, 50), vec2(64, 58))

fn ice_at(tab: BrowserTab, section: Section, along: F32) -> Int {
  wall_at(tab, section, along, height: 0.85).count(stuff => stuff == "ice")
}

test "the ice in a ring thickens in the cold and thins in the warmth, and the moss has none" {
  set_time_limit(20m)
  var visit = Visit(open_field()), in_middle = List<Int>()
  tab = visit.tab
  tab.press("4")
  drag_between(tab, across_ring.a, across_ring.b)
  for ticks in [26, 14, 34, 22] {
    visit.watch(ticks)
    section = section_of(visit.engine, across_ring)
    in_middle.push(ice_at(tab, section, 0.5))
    expect not section.column_at(0.01).is_damp and ice_at(tab, section, 0.01) == 0
  }

  expect in_middle[0] < in_middle[1] < in_middle[2] and in_middle[2] > in_middle[3] + 4
}

// How far down the picture the bedrock starts.
fn floor_at(tab: BrowserTab, along: F32) -> Int {
  size = cut_size(tab)
  var row = size.y.to_int_clamped() - 1
  while stuff_of(cut_color(tab, vec2(along * size.x, F32(row)))) == "bedrock" { row -= 1 }
  row
}

// The same for the soil, where there's no stone, moss or frost on top.
fn surface_at(tab: BrowserTab, along: F32) -> Int {
  var row = 0
  x = along * cut_size(tab).x
  loop {
    color = cut_color(tab, vec2(x, F32(row)))
    if color.r > color.b + 8 { return row }
    row += 1
  }
}

test "a cut has its dome and its stones' lichen, is mirrored from the other end, and leans" {
  set_time_limit(20m)
  (tab, section) = (open_paused(holding: :dig), section_of(Engine(), across_ring))
  drag_between(tab, across_ring.a, across_ring.b)
  look(tab)
  size = cut_size(tab)
  expect surface_at(tab, 0.5) < surface_at(tab, 0.75) - 3
    and floor_at(tab, 0.1) == floor_at(tab, 0.9)

  layout = Layout(size, section, Vec2.zero())
  var names = Set<Text>()
  for k, core in section.cut.cores {
    stone = core.stone else continue
    top = List.filled_by(12, step => {
      layout.stone_middle(section, k)
        + shading.direction(F32(step) * 2.4) * (F32(step) / 12).sqrt() * 0.3
          * layout.stone_scale(section)
    })

    seen =
      name_of(top.map(pixel => cut_color(tab, pixel)).max_by(vividness) else panic("it has a top"))
    expect seen == color_for(stone.lichen)
    names.add(seen)
  }

  expect names.size >= 2

  pixels = List.filled_by(60, k => vec2(F32(k * 6 + 22), size.y.floor() - F32(8 + k % 5 * 7)) + 0.5)
  forth = pixels.map(pixel => stuff_of(cut_color(tab, pixel)))
  drag_between(tab, across_ring.b, across_ring.a)
  look(tab)
  back = pixels.map(pixel => stuff_of(cut_color(tab, vec2(size.x - pixel.x, pixel.y))))
  expect ["damp", "dry", "frozen", "ice"].all(stuff => forth.has(stuff))
  expect List.filled_by(60, k => k).count(k => forth[k] != back[k]) <= 2

  // B is now at the left of the field.
  for (key, way) in [("left", 1), ("right", 0), ("right", -1)] {
    for _ in 0..4 { tab.press(key) }
    look(tab)
    expect (floor_at(tab, 0.9) - floor_at(tab, 0.1) - way * 30).abs() < 10
  }
}

// For each core, whether something gray stands where its stone would be.
fn stones_drawn(tab: BrowserTab, section: Section) -> List<Bool> {
  layout = Layout(cut_size(tab), section, Vec2.zero())
  List.filled_by(section.cut.cores.size, k => {
    color = cut_color(tab, layout.stone_middle(section, k))
    color.r > 85 and -22 < color.r - color.b < 30 and color.g >= color.b - 14
  })
}

test "the cut has the stones that lie there now, after a jumble, a new panel and a new GPU" {
  set_time_limit(20m)
  var visit = Visit(open_paused(holding: :dig))
  (tab, trench) = (visit.tab, Trench(vec2(30, 50.5), vec2(130, 50.5)))
  tab.press("u")
  look(tab)

  // This leaves the picture no room at all.
  tab.resize(300, 200)
  look(tab)
  tab.resize(640, 400)
  tab.click("Fill in")
  wait(500ms)
  drag_between(tab, vec2(30, 50.5), vec2(130, 50.5))
  for key in ["shift+left", "shift+down", "i"] { tab.press(key) }
  visit.jumble()
  wait(250ms)
  tab.lose_gpu()
  wait(10s)
  look(tab)
  expect tab.texts(css(".cut strong")) == ["6 m"]

  section = section_of(visit.engine, trench)
  expect stones_drawn(tab, section) == section.cut.cores.map(core => core.stone is not none)
}
