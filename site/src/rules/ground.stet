// How plots act on their neighbors. Ice sucks water toward itself, so ground that has heaved gets
// damper and heaves more, while the ground around it dries. That breaks an even field into domes.
import ./lattice { Cell, cell_count, neighbor }
import ./plot {
  Level, Plot, damp, full, freezes_and_heaves_when_it_should, heaves_only_if_damp_and_freezing,
  rises_only_by_its_own_ice,
}
import ./seasons { Temperature }
import ./seepage { Sponges }
import ./slope { Slope }

part proofs/ground

pub type Rain = Int where 0 <= it <= 100

// What a person chooses for the whole field.
pub data Setting { slope: Slope = Slope {}, rain: Rain = 50 }

// The water that clings to the soil, which ice can't suck away.
fn Setting.clinging_water(self) -> Int { @rain * @rain / 13 }

// The water that rain and drainage would leave everywhere if there were no frost.
pub fn Setting.usual_water(self) -> Int { 1550 + @rain * 4 + @clinging_water() }

// Ground with this much water is the mud of a dome, which stones don't slump onto. The band between
// damp and mire is where stones go to and fro, and this keeps it narrow in any rain.
pub fn Setting.mire(self) -> Int { damp + (damp - @clinging_water()) * 2 / 3 }

// A plot's strain follows its heave, and water returns to its usual level, over about this many
// ticks. These and the pull in seepage.stet set the size of the rings.
const strain_ticks = 60
const water_ticks = 300

// The ground one tick later.
pub fn step(plots: [Plot], is_stony: [Bool], air: Temperature, setting: Setting) -> List<Plot> {
  require plots.size == cell_count and is_stony.size == cell_count
  claim result.size == cell_count
  claim every cell in 0..cell_count {
    heaves_only_if_damp_and_freezing(plots[cell], result[cell], air)
      and rises_only_by_its_own_ice(plots[cell], result[cell])
  }

  claim every cell in 0..cell_count {
    freezes_and_heaves_when_it_should(plots[cell], result[cell], air)
  }

  claim if air < 0 { stones_freeze_deepest(plots, result, is_stony) }

  around = mean_frosts(plots)
  strains = plots.map(plot => F32(plot.strain))
  lifts = lifts_by_neighbors(strains, setting.slope)
  inflows = water_inflows(plots, strains, setting)
  List.filled_by(cell_count, cell => {
    var next = plots[cell]
    next.freeze_or_thaw(air, is_stony[cell], around[cell])
    next.water = plus(next.water, inflows[cell])
    next.strain = plus(next.strain, lifts[cell] + F32(next.heave - next.strain) / strain_ticks)
    next.follow_strain(plots[cell].heave)
    next
  })
}

const sixth: F32 = 1.0 / 6

// For each cell, the mean of its neighbors' frost, to the nearest level or so.
fn mean_frosts(plots: [Plot]) -> List<Level> {
  require plots.size == cell_count
  claim result.size == cell_count
  claim every cell in 0..cell_count { -4 <= 6 * result[cell] - frost_around(plots, cell) <= 4 }

  chills = seepage.evening_out(plots.map(plot => F32(plot.frost)), _ => sixth)
  proof sixths_make_the_means(plots, chills)
  List.filled_by(cell_count, cell => plus(plots[cell].frost, chills[cell]))
}

fn plus(level: Level, change: F32) -> Level { (F32(level) + change + 0.5).to_int_clamped(0, full) }

// The strain that each plot gains from its neighbors. Those uphill count for more, so domes creep
// down a slope.
fn lifts_by_neighbors(strains: [F32], slope: Slope) -> List<F32> {
  seepage.evening_out(
    strains,
    direction => F32(14 * slope.ease(direction) - slope.fall(direction)) / 10_000,
  )
}

// Water soaks outward, is sucked toward the domes, and is topped up or drained away.
fn water_inflows(plots: [Plot], strains: [F32], setting: Setting) -> List<F32> {
  (clinging, usual) = (setting.clinging_water(), F32(setting.usual_water()))
  water = plots.map(plot => F32(plot.water))
  soaked = seepage.evening_out(water, direction => F32(12 * setting.slope.ease(direction)) / 10_000)
  free = plots.map(plot => F32(max(plot.water - clinging, 0)))
  room = water.map(level => 1 - level / full)
  sucked = Sponges { strain: strains, water: free, room }.suction()
  List.filled_by(
    cell_count,
    cell => soaked[cell] + sucked[cell] + (usual - water[cell]) / water_ticks,
  )
}

// A stony cell ends up frozen deeper than any cell of soil that had no head start on it, either in
// itself or in its neighbors.
pub spec fn stones_freeze_deepest(before: [Plot], after: [Plot], is_stony: [Bool]) -> Bool {
  require before.size == after.size == is_stony.size == cell_count

  every stone in 0..cell_count {
    every soil in 0..cell_count {
      if is_stony[stone]
          and not is_stony[soil]
          and before[soil].frost <= before[stone].frost
          and frost_around(before, soil) <= frost_around(before, stone) {
        after[stone].frost > after[soil].frost or after[stone].frost == full
      }
    }
  }
}

// The frost of a cell's six neighbors, added up.
pub spec fn frost_around(plots: [Plot], cell: Cell) -> Int {
  require plots.size == cell_count

  plots[neighbor(cell, :east)].frost
    + plots[neighbor(cell, :south_east)].frost
    + plots[neighbor(cell, :south_west)].frost
    + plots[neighbor(cell, :west)].frost
    + plots[neighbor(cell, :north_west)].frost
    + plots[neighbor(cell, :north_east)].frost
}
