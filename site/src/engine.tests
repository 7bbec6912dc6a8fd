import shading { vec2 }
import ./rules/lattice { center_of }

// The cells whose drawn height is above what it was.
fn risen(before: Survey, after: Survey) -> List<Int> {
  List.filled_by(cell_count, cell => cell).filter(cell => after.dome[cell] > before.dome[cell])
}

test "the opening field's drawn ground rises only where it's damp, and only in the cold half" {
  set_time_limit(2m)
  var engine = Engine(), rises = 0
  for _ in 0..ticks_in_year {
    (tick, before) = (engine.field.tick, engine.survey())
    engine.step(Setting {})
    cells = risen(before, engine.survey())
    expect cells.count(cell => tick >= 48 or before.water[cell] <= 0.1) == 0
    rises += cells.size
  }

  expect rises > 100_000
  expect 0.25 < (engine.survey().dome.max() else 0) < 0.6
}

// A jumbled field, with a line 5 m long painted on it, ten years later.
fn ten_years_after_painting(from: Vec2) -> Engine {
  var engine = Engine()
  engine.jumble(Setting {})
  expect engine.brush(from, from + vec2(50, 0))
  fresh = engine.trails()
  expect fresh.all(trail => not trail.has_shifted())
  for _ in 0..10 * ticks_in_year { engine.step(Setting {}) }
  stones = engine.stones()
  expect engine.trails() == fresh.map(trail => Trail { ..trail, end: stones[trail.stone].cell })
  engine
}

test "in ten years the frost shifts most painted stones, and a trail over a side is short" {
  set_time_limit(2m)
  trails = ten_years_after_painting(vec2(50, 0)).trails()
  expect trails.count(trail => trail.has_shifted()) > trails.size * 3 / 4
  expect trails.count(trail => (center_of(trail.end).y - center_of(trail.start).y).abs() > 50) > 5
  expect trails.all(trail => trail.way().length() < 20)
}

test "a stone that a hand moves keeps its paint and loses its trail, and no other trail changes" {
  set_time_limit(2m)
  var engine = ten_years_after_painting(vec2(55, 50))
  for act in [some(Tool.sweep), Tool.scatter, Tool.water, none] {
    before = engine.trails()
    match act {
      // Few of the stones that are thrown are painted ones, so this takes many throws.
      some(:scatter) => for k in 0..100 { engine.use(:scatter, vec2(F32(k * 7), 20)) }
      some(tool) => engine.use(tool, center_of(before[0].end))
      none => engine.jumble(Setting {})
    }

    after = engine.trails()
    expect after.size == before.size and (after == before) == (act == Tool.water)
    for k, was in before {
      landed = after[k].end
      expect after[k]
        == if landed == was.end { was } else { Trail { ..was, start: landed, end: landed } }
    }

    expect after.any(trail => trail.has_shifted()) == (act is not none)
  }
}

test "putting back returns each stone in any season, and moves no other that isn't in the way" {
  set_time_limit(5m)
  var engine = ten_years_after_painting(vec2(50, 0)), nudges = 0
  for _ in 0..4 {
    for _ in 0..ticks_in_year + 24 { engine.step(Setting { rain: 100 }) }
    (before, trails) = (copy engine.field, engine.trails())
    engine.put_back()
    expect trails.any(trail => trail.has_shifted())
    expect engine.trails() == trails.map(trail => Trail { ..trail, end: trail.start })
    expect engine.field.plots == before.plots and engine.field.tick == before.tick
    for id, stone in engine.stones() {
      was = before.stones.all[id]
      expect stone == was or (stone.cell != was.cell and stone.lichen == 0)
      if trails.any(trail => trail.stone == id) { continue }
      expect (stone != was) == trails.any(trail => trail.start == was.cell)
      expect lattice.way(center_of(was.cell), center_of(stone.cell)).length() < 3
      nudges += Int(stone != was)
    }
  }

  expect nudges > 5
}

test "a stone that's painted on another's start keeps it, and the other starts afresh nearby" {
  set_time_limit(5m)
  var engine = ten_years_after_painting(vec2(55, 50))
  first = engine.trails()
  expect engine.brush(vec2(55, 50), vec2(105, 50))
  (before, newcomers) = (engine.stones(), engine.trails()[first.size..])
  engine.put_back()
  after = engine.trails()
  expect after[first.size..] == newcomers
    and newcomers.all(trail => engine.stones()[trail.stone] == before[trail.stone])
  expect first.any(trail => newcomers.any(other => other.start == trail.start))
  for k, was in first {
    expect after[k].stone == was.stone and not after[k].has_shifted()
    expect (after[k].start != was.start) == newcomers.any(other => other.start == was.start)
    expect Trail { ..was, end: after[k].end }.way().length() < 3
  }
}

test "putting back takes a stone to where a hand last left it" {
  set_time_limit(5m)
  var engine = ten_years_after_painting(vec2(55, 50))
  before = engine.trails()
  for k in [0, 30, 60] { engine.use(:sweep, center_of(before[k].end)) }
  for k in 0..100 { engine.use(:scatter, vec2(F32(k * 7), 20)) }
  moved = engine.trails().filter(trail => not before.has(trail))
  engine.put_back()
  expect moved.size > 10 and moved.all(trail => engine.trails().has(trail))

  engine.jumble(Setting {})
  jumbled = engine.stones()
  engine.put_back()
  expect engine.stones() == jumbled
}

// Five years, with a scatter, a watering and a jumble at set ticks.
fn five_years(is_watched: Bool) -> Field {
  var engine = Engine()
  for tick in 0..5 * ticks_in_year {
    place = vec2(F32(tick), F32(tick % 70))
    if is_watched and tick % 5 == 0 {
      _ = engine.brush(place, place + vec2(30, 9))
      expect not engine.cut(Trench(place, place)).cores.is_empty()
        and not engine.trails().is_empty()
    }

    if tick % 50 == 10 { engine.use(:scatter, place) }
    if tick % 70 == 20 { engine.use(:water, place) }
    if tick == 200 { engine.jumble(Setting {}) }
    if is_watched and tick % 23 == 0 { engine.wash_off() }
    engine.step(Setting {})
  }

  engine.field
}

test "digging and painting in every season leave the stones, the lichen and the ground alone" {
  set_time_limit(2m)
  (watched, left_alone) = (five_years(true), five_years(false))
  expect watched.stones == left_alone.stones and watched.plots == left_alone.plots
}
