import shading { vec2 }
import ../engine { Engine }
import ../rules/ground { Setting }
import ../rules/lattice { cell_at }
import ../rules/trench { Trench }

// From moss to moss, across the ring that's above the middle of the opening field.
const across_ring = Trench(vec2(69, 25), vec2(93.5, 38))

fn columns_of(section: Section) -> List<Column> {
  List.filled_by(300, k => section.column_at((F32(k) + 0.5) / 300))
}

fn middles_of(section: Section) -> List<Column> {
  section.cut.cores.map(core => section.column_at(core.crossing.middle()))
}

fn is_near(share: F32, level: Int) -> Bool { (share * 10_000 - F32(level)).abs() < 1 }

fn has_caught_up(section: Section, cut: Cut) -> Bool {
  middles = middles_of(section)
  for k, core in cut.cores {
    (shown, plot) = (middles[k], core.plot)
    if not is_near(shown.frost, plot.frost) or not is_near(shown.ice, plot.heave) { return false }
    if not is_near(section.shown[k].dome, plot.dome) or shown.is_damp != (plot.water > 1000) {
      return false
    }
  }

  true
}

test "the picture has what the field has within a quarter second, at any pace and frame rate" {
  set_time_limit(2m)
  (ticks_at_once, frames) = each((1, 1), (1, 15), (5, 36), (24, 2))
  var engine = Engine(), section = Section(engine.cut(across_ring))
  section.follow(engine.cut(across_ring), 10)
  for _ in 0..96 / ticks_at_once {
    for _ in 0..ticks_at_once { engine.step(Setting {}) }
    cut = engine.cut(across_ring)
    for _ in 0..frames { section.follow(cut, 0.25 / F32(frames)) }
    expect has_caught_up(section, cut)
  }
}

test "the surface is as high as the domes that are within half a cell" {
  set_time_limit(2m)
  (engine, step) = (Engine(), 1.0 / 64)
  section = Section(engine.cut(across_ring))
  plots = engine.field.plots
  for k in 1..27 {
    domes = List.filled_by(64, part => {
      along = (F32(k) - 0.5 + F32((F64(part) + 0.5) * step)) / across_ring.length()
      F32(plots[cell_at(across_ring.a.mix(across_ring.b, along))].dome) / 10_000
    })

    expect (section.column_at(F32(k) / across_ring.length()).dome - domes.sum() / 64).abs() < 0.001
  }
}

test "at Hurry the picture doesn't lag at all, and nor does it for a new trench" {
  set_time_limit(2m)
  var engine = Engine(), section = Section(engine.cut(Trench(vec2(0, 0), vec2(0, 60))))
  for _ in 0..48 {
    for _ in 0..2 { engine.step(Setting {}) }
    section.follow(engine.cut(across_ring), 1.0 / 48)
    expect has_caught_up(section, engine.cut(across_ring))
  }
}

test "ice thickens only in damp soil in the cold, and frost comes and goes from the surface" {
  set_time_limit(2m)
  var engine = Engine()
  for _ in 70..96 { engine.step(Setting {}) }
  var before = columns_of(Section(engine.cut(across_ring)))
  expect not before[0].is_damp and before[150].is_damp and not before[299].is_damp
  for tick in 0..96 {
    engine.step(Setting {})
    after = columns_of(Section(engine.cut(across_ring)))
    for k, now in after {
      was = before[k]
      if now.ice > was.ice {
        expect was.is_damp and 0 < tick < 48 and now.frost > was.frost
      }

      if tick < 48 {
        expect now.thawed == 0 and now.frost >= was.frost
      } else if was.frost > 0 {
        expect now.thawed >= was.thawed
        expect (now.thawed + now.frost - was.thawed - was.frost).abs() < 0.0001
      }
    }

    if 0 < tick < 48 {
      expect after[150].ice > before[150].ice or after[150].ice == 1
    }

    if tick > 48 { expect after[150].ice < before[150].ice }
    before = after
  }
}
