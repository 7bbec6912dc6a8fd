import shading { vec2 }
import ../engine { Engine }
import ./ground { Setting }

// Each core is whether it has a stone, and its frost.
fn cut_of(cores: [(Bool, Level)], length: F32 = 30) -> Cut {
  Cut {
    trench: Trench { a: vec2(0, 0), b: vec2(0, length) },
    cores: cores.map(((is_stony, frost)) => Core {
      crossing: Crossing { cell: 0, from: 0, to: 1 },
      plot: Plot { frost, water: 0 },
      winter_frost: 0,
      stone: if is_stony { CutStone { id: 0, lichen: 0 } } else { none },
    }),
  }
}

test "the words give each mean to the nearest percent, and leave out a part with no cells" {
  expect cut_of([(true, 6000), (false, 2649), (true, 7900)]).describe_frost()
    == "Frozen: 70% under stones, 26% in soil"
  expect cut_of([(false, 0), (false, 99)]).describe_frost() == "Frozen: 0% in soil"
  expect cut_of([(true, 10_000)]).describe_frost() == "Frozen: 100% under stones"
}

expect cut_of([], length: 59.9).describe_length() == "6 m"
expect cut_of([], length: 10.6).describe_length() == "1.1 m"

const across_the_middle = Trench(lattice.size / 2, lattice.size / 2)

test "in the opening field, frost goes in fastest under stones, and leaves them first" {
  set_time_limit(2m)
  var engine = Engine()
  cores = engine.cut(across_the_middle).cores
  soil = cores.filter(core => core.stone is none)
  expect soil.size < cores.size
    and soil.any(core => core.is_damp())
    and soil.any(core => not core.is_damp())

  for _ in 70..96 + 12 { engine.step(Setting {}) }
  expect engine.cut(across_the_middle).describe_frost() == "Frozen: 70% under stones, 26% in soil"
  for _ in 12..58 { engine.step(Setting {}) }
  expect engine.cut(across_the_middle).describe_frost() == "Frozen: 0% under stones, 67% in soil"
}

// Soil that's far from any stone doesn't freeze through, so this sweeps a wide patch.
test "in the warmth a cut knows how deep the frost got, even if it's dug after the thaw began" {
  set_time_limit(2m)
  var engine = Engine()
  for _ in 70..96 { engine.step(Setting {}) }
  for radius in 0..=8 {
    for k in 0..=radius * 4 {
      engine.use(:sweep, lattice.size / 2 + shading.direction(F32(k) * 2.4) * F32(radius * 2))
    }
  }

  for _ in 0..48 {
    expect engine.cut(across_the_middle).cores.all(core => core.winter_frost == 0)
    engine.step(Setting {})
  }

  deepest = engine.cut(across_the_middle).cores.map(core => core.plot.frost)
  expect deepest.any(frost => frost < full)
  for tick in 48..96 {
    if tick == 55 { engine.jumble(Setting {}) }
    cores = engine.cut(across_the_middle).cores
    expect cores.map(core => core.winter_frost) == deepest
    expect cores.all(core => core.plot.frost <= core.winter_frost)
    engine.step(Setting {})
  }

  expect engine.cut(across_the_middle).cores.all(core => core.plot.frost == 0)
}
