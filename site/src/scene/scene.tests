import shading { vec2 }
import ../engine { first_tick }
import ../rules/ground { Setting }
import ../rules/lattice { cell_count }
import ../rules/seasons { ticks_in_year }
import ./terrain { drawn_domes }

// A hundredth of a cell, since a full dome is five cells high.
const visible_rise: F32 = 0.002

// Runs a quarter of a second at Play, which is one tick and here four frames.
fn play_tick(edit engine: Engine, edit scene: Scene, tick: Int) {
  engine.step(Setting {})
  scene.follow(engine)
  outlook = Outlook {
    camera: Camera { window: vec2(640, 400) },
    cursor: none,
    phase: F32(tick % ticks_in_year) / ticks_in_year,
    years_a_second: 1.0 / 24,
    rain: 0.5,
  }

  for _ in 0..4 { scene.step(1.0 / 16, outlook) }
}

test "at Play, drawn domes rise in the cold, and not from a second after it until the next frost" {
  set_time_limit(5m)
  var engine = Engine(), scene = Scene(engine)
  if each(true, false) {
    engine.jumble(Setting {})
    scene.follow(engine)
    scene.terrain.ease(60)
  }

  for tick in first_tick % ticks_in_year..ticks_in_year { play_tick(edit engine, edit scene, tick) }
  before_frost = drawn_domes(scene.terrain)
  for tick in 0..48 + 4 { play_tick(edit engine, edit scene, tick) }
  var lowest = drawn_domes(scene.terrain), most_rise: F32 = 0
  cells = List.filled_by(cell_count, cell => cell)
  risen_in_cold = cells.count(cell => lowest[cell] > before_frost[cell] + 10 * visible_rise)
  for tick in 48 + 4..=ticks_in_year {
    play_tick(edit engine, edit scene, tick)
    for cell, dome in drawn_domes(scene.terrain) {
      lowest[cell] = min(lowest[cell], dome)
      most_rise = max(most_rise, dome - lowest[cell])
    }
  }

  expect most_rise < visible_rise
  expect risen_in_cold > 1000
}
