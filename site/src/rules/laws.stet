// What a tick, a tool, a jumble and putting back may do to the field, for the claims in field.stet
// and engine.stet. The rule that stones and soil only trade places is on the type Stones.
import ./field { Field }
import ./ground { stones_freeze_deepest }
import ./lattice { are_neighbors, cell_count }
import ./plot {
  Plot, damp, freezes_and_heaves_when_it_should, full, heaves_only_if_damp_and_freezing,
  is_heaving_or_thawing, rises_only_by_its_own_ice,
}
import ./seasons { temperature, ticks_in_year }
import ./stones { only_moved_stones_are_rubbed_bare }
import ./tools { Tool }

pub spec fn is_lawful_tick(before: Field, after: Field) -> Bool {
  after.tick == (before.tick + 1) % ticks_in_year
    and ground_heaves_just_where_it_should(before, after)
    and nothing_rises_in_summer(before, after)
    and frost_enters_stones_fastest(before, after)
    and stones_only_creep(before, after)
    and ground_at_rest_holds_its_stones(before, after)
    and only_moved_stones_are_rubbed_bare(before.stones, after.stones, Int(before.tick > 48))
}

pub spec fn is_lawful_use(before: Field, after: Field, tool: Tool) -> Bool {
  only_water_changes(before, after)
    and does_only_its_own_job(before, after, tool)
    and only_moved_stones_are_rubbed_bare(before.stones, after.stones, 0)
}

pub spec fn is_lawful_jumble(before: Field, after: Field) -> Bool {
  after.tick == before.tick
    and after.plots.all(plot => plot.heave == 0 and plot.dome == 0)
    and (every cell in 0..cell_count { after.plots[cell].frost == before.plots[cell].frost })
    and only_moved_stones_are_rubbed_bare(before.stones, after.stones, 0)
}

pub spec fn only_stones_move(before: Field, after: Field) -> Bool {
  after.tick == before.tick
    and after.plots == before.plots
    and only_moved_stones_are_rubbed_bare(before.stones, after.stones, 0)
}

pub spec fn ground_heaves_just_where_it_should(before: Field, after: Field) -> Bool {
  air = temperature(before.tick)
  every cell in 0..cell_count {
    heaves_only_if_damp_and_freezing(before.plots[cell], after.plots[cell], air)
      and rises_only_by_its_own_ice(before.plots[cell], after.plots[cell])
      and freezes_and_heaves_when_it_should(before.plots[cell], after.plots[cell], air)
  }
}

// This has to hold whatever the rule for heaving says.
pub spec fn nothing_rises_in_summer(before: Field, after: Field) -> Bool {
  if before.tick >= 48 {
    every cell in 0..cell_count {
      after.plots[cell].heave <= before.plots[cell].heave
        and after.plots[cell].dome <= before.plots[cell].dome
    }
  }
}

pub spec fn frost_enters_stones_fastest(before: Field, after: Field) -> Bool {
  if 0 < before.tick < 48 {
    stones_freeze_deepest(before.plots, after.plots, before.stones.is_stony)
  }
}

// A stone moves one cell at most, and only off ground that's heaving or thawing.
pub spec fn stones_only_creep(before: Field, after: Field) -> Bool {
  every id, stone in before.stones.all {
    if after.stones.all[id].cell != stone.cell {
      are_neighbors(stone.cell, after.stones.all[id].cell)
        and is_heaving_or_thawing(before.plots[stone.cell], after.plots[stone.cell])
    }
  }
}

// Whatever the rule for moving says, nothing stirs in winter on ground that's dry or frozen
// through, or in summer on ground that has thawed.
pub spec fn ground_at_rest_holds_its_stones(before: Field, after: Field) -> Bool {
  every id, stone in before.stones.all {
    under = before.plots[stone.cell]
    is_at_rest = if 0 < before.tick < 48 {
      under.water <= damp or under.frost == full
    } else {
      under.frost == 0
    }

    if is_at_rest { after.stones.all[id].cell == stone.cell }
  }
}

// Apart from the stones, that is.
pub spec fn only_water_changes(before: Field, after: Field) -> Bool {
  after.tick == before.tick and every cell in 0..cell_count {
    after.plots[cell] == Plot { ..before.plots[cell], water: after.plots[cell].water }
  }
}

// Watering moves no stone and dries no ground, and the other tools leave the ground alone.
pub spec fn does_only_its_own_job(before: Field, after: Field, tool: Tool) -> Bool {
  if tool == :water {
    after.stones.all == before.stones.all
      and every cell in 0..cell_count { after.plots[cell].water >= before.plots[cell].water }
  } else {
    after.plots == before.plots
  }
}
