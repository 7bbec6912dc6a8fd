// How plots act on their neighbors. Ice sucks water toward itself, so ground that has heaved gets
// damper and heaves more, while the ground around it dries. That breaks an even field into domes.
import ./lattice { Cell, Direction, cell_count, neighbor }
import ./plot { Plot, damp, full, heaves_only_if_damp_and_freezing }
import ./seasons { Temperature }
import ./slope { Slope }

pub type Rain = Int where 0 <= it <= 100

// What a person chooses for the whole field.
pub data Setting { slope: Slope = Slope {}, rain: Rain = 50 }

// The water that clings to the soil, which ice can't suck away.
fn Setting.clinging_water(self) -> Int { @rain * @rain / 13 }

// The water that rain and drainage would leave everywhere if there were no frost.
pub fn Setting.usual_water(self) -> Int { 1550 + @rain * 4 + @clinging_water() }

// Ground with this much water is the mud of a dome, which stones don't slump onto. The band between
// damp and mire is where stones go to and fro, and this keeps it narrow in any rain.
pub fn Setting.mire(self) -> Int { damp + (damp - @clinging_water()) * 2 / 3 }

// A dome follows its plot's heave, and water returns to its usual level, over about this many
// ticks. These and the suction set the size of the rings.
const dome_ticks = 60
const water_ticks = 300
const suction = 80
const most_suction = 7000

// What the slope does between a plot and one neighbor. `lean` is the thousandths of the difference
// in their domes that's passed on in a tick, and it's more from uphill, so domes creep down.
data Link { direction: Direction, ease: Int, lean: Int }

fn Link.new(direction: Direction, slope: Slope) -> Link {
  ease = slope.ease(direction)
  Link { direction, ease, lean: ease * 14 / 10 - slope.fall(direction) / 10 }
}

// The ground one tick later.
pub fn step(plots: [Plot], is_stony: [Bool], air: Temperature, setting: Setting) -> List<Plot> {
  require plots.size == cell_count and is_stony.size == cell_count
  claim result.size == cell_count
  claim every cell in 0..cell_count {
    heaves_only_if_damp_and_freezing(plots[cell], result[cell], air)
  }

  links = Direction.all.map(direction => Link(direction, setting.slope))
  (clinging, usual) = (setting.clinging_water(), setting.usual_water())
  List.filled_by(cell_count, cell => {
    around = look_around(plots, cell, links, clinging)
    var next = plots[cell]
    next.freeze_or_thaw(air, is_stony[cell], around.frost)
    next.water = (next.water + around.inflow + (usual - next.water) / water_ticks).clamp(0, full)
    next.dome = (next.dome + around.lift + (next.heave - next.dome) / dome_ticks).clamp(0, full)
    next
  })
}

// The neighbors' mean frost, the water that they give a plot, and how far they lift its dome.
data Around { frost: Int, inflow: Int, lift: Int }

fn look_around(plots: [Plot], cell: Cell, links: [Link], clinging: Int) -> Around {
  here = plots[cell]
  var frost = 0, inflow = 0, lift = 0
  for link in links {
    there = plots[neighbor(cell, link.direction)]
    frost += there.frost
    lift += (there.dome - here.dome) * link.lean
    inflow += (there.water - here.water) * link.ease * 120
    inflow += if here.dome > there.dome {
      sucked(there, here, clinging)
    } else {
      -sucked(here, there, clinging)
    }
  }

  Around { frost: frost / 6, inflow: inflow / 100_000, lift: lift / 1000 }
}

// The water that a higher plot draws from a lower one, in hundred-thousandths of a level.
fn sucked(lower: Plot, higher: Plot, clinging: Int) -> Int {
  free_to_move = max(lower.water - clinging, 0) * (full - higher.water) / full
  free_to_move * min((higher.dome - lower.dome) * suction, most_suction)
}
