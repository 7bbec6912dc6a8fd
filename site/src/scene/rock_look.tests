import ../rules/stones { Lichen, Stone, StoneId, Stones, full_lichen, stone_count }
import ./rocks { Rocks, points_on_top }

// Lichen grows by one in each of a year's warm ticks.
const summer = 47

// The rule as README.md gives it.
pub table color_for(lichen: Int) -> Text {
  0..=46    => "bare"
  47..=234  => "green"
  235..=469 => "yellow"
  else      => "orange"
}

// Plain white light, which shows a rock in its own colors.
fn studio() -> Sky {
  Sky { ..Sky(0.8, 0, 0, 0.01), sunlight: shading.black, skylight: white }
}

fn top_colors(rock: Rock, sky: Sky) -> List<Rgb> {
  points_on_top()
    .map(at => (color_at(rock, at, rock.place, sky) else panic("it's off the rock")).rgb())
}

fn vividness(color: Rgb) -> F32 { 1 - color.b / max(color.r, color.g) }

// What a visitor would call a rock's most vivid spot. The gaps between the hues have no name.
fn color_name(rock: Rock) -> Text { name_among(top_colors(rock, studio())) }

fn name_among(colors: [Rgb]) -> Text {
  color = colors.max_by(vividness) else panic("it has a top")
  if vividness(color) < 0.4 { return "bare" }
  if color.r < color.g * 0.8 { return "green" }
  if color.g < color.r < color.g * 1.6 { return "yellow" }
  if color.r > color.g * 3 { return "orange" }
  "unclear"
}

fn count_miscolored(rocks: Rocks, stones: [Stone]) -> Int {
  shown = rocks.shown.items()
  List
    .filled_by(stones.size, id => id)
    .count(id => color_name(shown[id]) != color_for(stones[id].lichen))
}

fn all_aged(lichen: Lichen) -> List<Stone> { Stones().all.map(stone => Stone { ..stone, lichen }) }

test "each of the field's rocks turns green, yellow and orange at the same ages" {
  set_time_limit(2m)
  aged = all_aged(each(1, 5, 10) * summer - each(0, 1))
  expect count_miscolored(Rocks(aged), aged) == 0
}

test "a rock of any age has the color for that age" {
  set_time_limit(2m)
  aged = Stones().all.map(stone => Stone { ..stone, lichen: stone.cell % (full_lichen + 1) })
  expect count_miscolored(Rocks(aged), aged) == 0
}

test "in the first frame after stones age or move, each has the color for its new age" {
  set_time_limit(2m)
  var rocks = Rocks(all_aged(10 * summer - 1))
  later = all_aged(10 * summer).map(stone => {
    if stone.cell % 2 == 0 { stone } else { Stone { cell: stone.cell + stone_count } }
  })

  rocks.follow(later)
  rocks.glide(1.0 / 60)
  expect count_miscolored(rocks, later) == 0
}

// How the lichen changes each color on a rock's top, whatever the light.
fn tints(rock: Rock, sky: Sky) -> List<Rgb> {
  stripped = top_colors(Rock { ..rock, lichen: 0, hue: :bare }, sky)
  colors = top_colors(rock, sky)
  List.filled_by(colors.size, k => colors[k].over(stripped[k]))
}

test "a rock shows the same lichen at each tick of the year, however fast the years go" {
  rocks = Rocks(Stones().all[..20].map(stone => Stone { ..stone, lichen: 47 + stone.cell * 39 }))
  (tick, blur) = (each(0..96), F32(each(0, 1, 2)) / 2)
  sky = Sky(F32(tick) / 96, blur, F32(tick), 0.01)
  for rock in rocks.shown.items() {
    in_season = tints(rock, sky)
    for k, tint in tints(rock, studio()) {
      change = in_season[k] - tint
      expect change.r.abs() + change.g.abs() + change.b.abs() < 0.001
    }
  }
}

test "every rock has room for a dab, with its lichen's color beside it" {
  set_time_limit(2m)
  lichen = each(1, 5, 10) * summer
  rocks = Rocks(all_aged(lichen))
  for rock in rocks.shown.items() {
    covers = points_on_top().map(at => dab_at(rock, at, 0.01).a)
    colors = top_colors(rock, studio())
    beside = List.filled_by(covers.size, k => k).filter(k => covers[k] == 0).map(k => colors[k])
    expect covers.count(cover => cover == 1) >= 4 and name_among(beside) == color_for(lichen)
  }
}

// The place on the field where a stone's dab would be, if the stone hasn't stirred.
pub fn dab_place(id: StoneId, stone: Stone) -> Vec2 {
  rock = Rock(id, stone)
  rock.place - first_spot(rock.kind).rotate(direction(rock.turn)) * 1.15 * rock.radius
}
