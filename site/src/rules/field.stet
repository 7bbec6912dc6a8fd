// The stones and the ground together, going through the years.
import random { Rng }
import ./ground { Setting }
import ./lattice { cell_count }
import ./plot { Plot, heaves_only_if_damp_and_freezing }
import ./seasons { Tick, temperature, ticks_in_year }
import ./sorting
import ./stones { Stones, still_stones_keep_lichen }

pub type Field {
  pub stones: Stones,
  pub readonly plots: List<Plot>,
  pub readonly tick: Tick = 0,
  rng: Rng,
} where plots.size == cell_count

// Bare stones, strewn at random on even ground.
pub fn Field.new(seed: Int) -> Field {
  var stones = Stones(), rng = random.new(seed)
  stones.jumble(edit rng)
  Field { stones, plots: even_ground(Setting {}), rng }
}

fn even_ground(setting: Setting) -> List<Plot> {
  List.filled(cell_count, Plot { water: setting.usual_water() })
}

pub fn Field.step(edit self, setting: Setting) {
  claim still_stones_keep_lichen(old @stones, @stones)
  claim every cell in 0..cell_count {
    heaves_only_if_damp_and_freezing((old @plots)[cell], @plots[cell], temperature(old @tick))
  }

  air = temperature(@tick)
  next = ground.step(@plots, @stones.is_stony, air, setting)
  @stones.move_all(sorting.goals(@stones, @plots, next, setting, edit @rng))
  if air > 0 { @stones.grow_lichen() }
  @plots = next
  @tick = (@tick + 1) % ticks_in_year
}
