// The stones and the ground together, going through the years.
import random { Rng }
import shading { Vec2 }
import ./ground { Setting }
import ./lattice { Cell, cell_count }
import ./laws
import ./plot { Plot, full }
import ./seasons { Tick, temperature, ticks_in_year }
import ./sorting
import ./stones { Stones, gives_each_stone_a_cell }
import ./tools { Tool }

pub type Field {
  pub readonly stones: Stones,
  pub readonly plots: List<Plot>,
  pub readonly tick: Tick = 0,
  snowbank: Cell = 0,
  rng: Rng,
} where plots.size == cell_count

// Bare stones, strewn at random on even ground.
pub fn Field.new(seed: Int) -> Field {
  claim result.plots.all(plot => plot.heave == 0 and plot.dome == 0)
  claim result.stones.all.all(stone => stone.lichen == 0)

  var stones = Stones(), rng = random.new(seed)
  stones.jumble(edit rng)
  Field { stones, plots: List.filled(cell_count, Plot { water: Setting {}.usual_water() }), rng }
}

pub fn Field.step(edit self, setting: Setting) {
  claim laws.is_lawful_tick(old self, self)

  air = temperature(@tick)
  next = ground.step(@plots, @stones.is_stony, air, setting)

  // With an `if` round this call, a tick was nearly a third slower as Wasm.
  @stones.grow_lichen(growth: Int(air > 0))
  @stones.move_each_unless_blocked(sorting.goals(@stones, @plots, next, setting, edit @rng))
  @plots = next
  if @tick == 0 { @snowbank = @rng.below(cell_count) }
  if is_snowbank_melting(@tick) { soak(edit @plots, lattice.center_of(@snowbank)) }
  @tick = (@tick + 1) % ticks_in_year

  // The later laws follow from the earlier ones, so the proof is quicker in this order.
  prove laws.ground_heaves_just_where_it_should(old self, self)
  prove laws.nothing_rises_in_summer(old self, self)
  prove laws.frost_enters_stones_fastest(old self, self)
  prove laws.stones_only_creep(old self, self)
  prove laws.ground_at_rest_holds_its_stones(old self, self)
}

// Each winter leaves a bank of snow somewhere, and its meltwater upsets the rings there. Without
// that, a field that was left alone would come to rest for good.
fn is_snowbank_melting(tick: Tick) -> Bool { 67 <= tick < 70 }

pub fn Field.use(edit self, tool: Tool, hand: Vec2) {
  claim laws.is_lawful_use(old self, self, tool)

  match tool {
    :scatter => @stones.move_each_unless_blocked(tools.scattered(@stones, hand, edit @rng))
    :sweep => @stones.move_each_unless_blocked(tools.swept(@stones, hand))
    :water => soak(edit @plots, hand)
  }
}

// Strews the stones again and levels the ground, so that the sorting starts over.
pub fn Field.jumble(edit self, setting: Setting) {
  claim laws.is_lawful_jumble(old self, self)

  @stones.jumble(edit @rng)
  @plots = @plots.map(plot => Plot { frost: plot.frost, water: setting.usual_water() })
}

pub fn Field.place_stones_on_goals(edit self, goals: [Cell]) {
  proved require gives_each_stone_a_cell(goals)
  claim identical(self, Field { ..old self, stones: @stones })
  claim laws.only_stones_move(old self, self)
  claim every id, stone in @stones.all { stone.cell == goals[id] }

  @stones.place_all_on_goals(goals)
}

fn soak(edit plots: [Plot], place: Vec2) {
  for cell, edit plot in plots {
    plot.water = min(plot.water + tools.splash(cell, place), full)
  }
}
