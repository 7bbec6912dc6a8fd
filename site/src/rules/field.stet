// The stones and the ground together, going through the years.
import random { Rng }
import shading { Vec2 }
import ./ground { Setting, stones_freeze_deepest }
import ./lattice { Cell, are_neighbors, cell_count }
import ./plot {
  Plot, damp, full, freezes_and_heaves_when_it_should, heaves_only_if_damp_and_freezing,
  is_heaving_or_thawing, rises_only_by_its_own_ice,
}
import ./seasons { Tick, temperature, ticks_in_year }
import ./sorting
import ./stones { Stones, only_moved_stones_are_rubbed_bare, still_stones_keep_lichen }
import ./tools { Tool }

pub type Field {
  pub readonly stones: Stones,
  pub readonly plots: List<Plot>,
  pub readonly tick: Tick = 0,
  snowbank: Cell = 0,
  rng: Rng,
} where plots.size == cell_count

// Bare stones, strewn at random on even ground.
pub fn Field.new(seed: Int) -> Field {
  var stones = Stones(), rng = random.new(seed)
  stones.jumble(edit rng)
  Field { stones, plots: List.filled(cell_count, Plot { water: Setting {}.usual_water() }), rng }
}

pub fn Field.step(edit self, setting: Setting) {
  claim still_stones_keep_lichen(old @stones, @stones)
  claim only_moved_stones_are_rubbed_bare(old @stones, @stones, Int(old @tick > 48))
  claim every cell in 0..cell_count {
    heaves_only_if_damp_and_freezing((old @plots)[cell], @plots[cell], temperature(old @tick))
      and rises_only_by_its_own_ice((old @plots)[cell], @plots[cell])
  }

  claim every cell in 0..cell_count {
    freezes_and_heaves_when_it_should((old @plots)[cell], @plots[cell], temperature(old @tick))
  }

  claim if 0 < old @tick < 48 {
    stones_freeze_deepest(old @plots, @plots, old @stones.is_stony)
  }

  // Whatever the rule for heaving says, nothing swells in the warm half of the year.
  claim if old @tick >= 48 {
    every cell in 0..cell_count {
      @plots[cell].heave <= (old @plots)[cell].heave
        and @plots[cell].dome <= (old @plots)[cell].dome
    }
  }

  // A stone moves one cell at most, and only off ground that's heaving or thawing.
  claim every id, stone in old @stones.all {
    if @stones.all[id].cell != stone.cell {
      are_neighbors(stone.cell, @stones.all[id].cell)
        and is_heaving_or_thawing((old @plots)[stone.cell], @plots[stone.cell])
    }
  }

  // Whatever that rule says, nothing stirs in winter on ground that's dry or frozen through, or in
  // summer on ground that has thawed.
  claim every id, stone in old @stones.all {
    spec under = (old @plots)[stone.cell]
    spec is_at_rest = if 0 < old @tick < 48 {
      under.water <= damp or under.frost == full
    } else {
      under.frost == 0
    }

    if is_at_rest { @stones.all[id].cell == stone.cell }
  }

  air = temperature(@tick)
  next = ground.step(@plots, @stones.is_stony, air, setting)
  if air > 0 { @stones.grow_lichen() }
  @stones.move_all(sorting.goals(@stones, @plots, next, setting, edit @rng))
  @plots = next
  if @tick == 0 { @snowbank = @rng.below(cell_count) }
  if is_snowbank_melting(@tick) { soak(edit @plots, lattice.center_of(@snowbank)) }
  @tick = (@tick + 1) % ticks_in_year
}

// Each winter leaves a bank of snow somewhere, and its meltwater upsets the rings there. Without
// that, a field that was left alone would come to rest for good.
fn is_snowbank_melting(tick: Tick) -> Bool { 67 <= tick < 70 }

pub fn Field.use(edit self, tool: Tool, hand: Vec2) {
  claim still_stones_keep_lichen(old @stones, @stones)
  claim only_moved_stones_are_rubbed_bare(old @stones, @stones, 0)
  claim every cell in 0..cell_count {
    @plots[cell] == Plot { ..(old @plots)[cell], water: @plots[cell].water }
  }

  match tool {
    :scatter => @stones.move_all(tools.scattered(@stones, hand, edit @rng))
    :sweep => @stones.move_all(tools.swept(@stones, hand))
    :water => soak(edit @plots, hand)
  }
}

// Strews the stones again and levels the ground, so that the sorting starts over.
pub fn Field.jumble(edit self, setting: Setting) {
  claim still_stones_keep_lichen(old @stones, @stones)
  claim only_moved_stones_are_rubbed_bare(old @stones, @stones, 0)
  claim @plots.all(plot => plot.heave == 0 and plot.dome == 0)

  @stones.jumble(edit @rng)
  @plots = @plots.map(plot => Plot { frost: plot.frost, water: setting.usual_water() })
}

fn soak(edit plots: [Plot], place: Vec2) {
  for cell, edit plot in plots {
    plot.water = min(plot.water + tools.splash(cell, place), full)
  }
}
