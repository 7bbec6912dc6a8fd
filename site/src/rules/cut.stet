// What a trench shows of the field.
import ./field { Field }
import ./lattice { Cell, cell_count }
import ./paint { Paint }
import ./plot { Level, Plot, damp, full }
import ./seasons { Temperature, end_of_winter }
import ./stones { Lichen, StoneId, Stones }
import ./trench { Crossing, Trench }

pub data CutStone { id: StoneId, lichen: Lichen, is_painted: Bool = false }

// One cell of a cut. In the warm half of the year, `winter_frost` is how deep the frost had got
// when the winter ended. In the cold half it's 0.
pub data Core { crossing: Crossing, plot: Plot, winter_frost: Level, stone: CutStone? }

// The cores run from A to B.
pub data Cut { trench: Trench, cores: List<Core> }

// `winter_frosts` has a level for each cell.
pub fn Cut.new(trench: Trench, field: Field, winter_frosts: [Level], paint: Paint) -> Cut {
  require winter_frosts.size == cell_count
  claim identical(result.trench, trench)
  claim every core in result.cores { shows_its_cell(core, field, paint) }

  cores = trench.crossings().map(crossing => Core {
    crossing,
    plot: field.plots[crossing.cell],
    winter_frost: if field.tick >= end_of_winter { winter_frosts[crossing.cell] } else { 0 },
    stone: stone_in(crossing.cell, field.stones, paint),
  })

  Cut { trench, cores }
}

fn stone_in(cell: Cell, stones: Stones, paint: Paint) -> CutStone? {
  if not stones.is_stony[cell] { return none }
  id = try stones.all.find_where(stone => stone.cell == cell)
  CutStone { id, lichen: stones.all[id].lichen, is_painted: paint.is_on(id) }
}

// A core has its cell's ground, and has a stone just if that stone lies there.
pub spec fn shows_its_cell(core: Core, field: Field, paint: Paint) -> Bool {
  core.plot == field.plots[core.crossing.cell] and every id, stone in field.stones.all {
    (core.stone?.id == id) == (stone.cell == core.crossing.cell)
      and if core.stone?.id == id {
        core.stone == CutStone { id, lichen: stone.lichen, is_painted: paint.is_on(id) }
      }
  }
}

pub fn Core.is_damp(self) -> Bool { @plot.water > damp }

// Soil that's shown as damp heaves whenever it's freezing, and soil that's shown as dry never does.
pub proof fn just_damp_soil_heaves(core: Core, after: Plot, air: Temperature) {
  spec is_lawful = plot.heaves_only_if_damp_and_freezing(core.plot, after, air)
    and plot.freezes_and_heaves_when_it_should(core.plot, after, air)
  claim if is_lawful and not core.is_damp() {
    after.heave <= core.plot.heave and after.dome <= core.plot.dome
  }

  claim if is_lawful and core.is_damp() and after.frost > core.plot.frost {
    after.heave > core.plot.heave or after.heave == full
  }
}

pub fn Cut.describe_frost(self) -> Text {
  (stony, soil) =
    (@cores.filter(core => core.stone is not none), @cores.filter(core => core.stone is none))
  var parts = List<Text>()
  if percent_frozen(stony) is some(percent) { parts.push("{percent}% under stones") }
  if percent_frozen(soil) is some(percent) { parts.push("{percent}% in soil") }
  "Frozen: {parts.join(", ")}"
}

// The mean, to the nearest percent.
fn percent_frozen(cores: [Core]) -> Int? {
  claim (result is none) == cores.is_empty()
  claim if result is some(percent) {
    (cores.sum(core => Int(core.plot.frost)) - percent * 100 * cores.size).abs() <= 50 * cores.size
  }

  if cores.is_empty() { return none }
  one_percent = cores.size * (full / 100)
  (cores.sum(core => Int(core.plot.frost)) + one_percent / 2) / one_percent
}

pub fn Cut.describe_length(self) -> Text {
  cells = @trench.length().round().to_int_clamped()
  if cells % 10 == 0 { "{cells / 10} m" } else { "{cells / 10}.{cells % 10} m" }
}
