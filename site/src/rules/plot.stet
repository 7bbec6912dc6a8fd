// One cell's worth of ground, and what frost does to it.
import ./seasons { Temperature }

pub const full = 10_000

// Ground that has more water than this is damp.
pub const damp = 1000

pub type Level = Int where 0 <= it <= full

// `frost` is how deep the ground is frozen, and `heave` is how far its own ice has swollen it.
// Ground is stiff, so the heave of many plots spreads, slowly, into one smooth `strain`. `dome` is
// the height that's drawn and that pushes the stones, and it follows the strain where it can.
pub data Plot {
  frost: Level = 0,
  water: Level,
  heave: Level = 0,
  strain: Level = 0,
  dome: Level = 0,
}

// `frost_around` is the neighbors' mean, which the frost catches up with as it goes.
pub fn Plot.freeze_or_thaw(edit self, air: Temperature, is_stony: Bool, frost_around: Level) {
  claim heaves_only_if_damp_and_freezing(old self, self, air)

  // Soil that's damp and freezing does heave, unless it's as swollen as it can be.
  claim if not is_stony and old @water > damp and @frost > old @frost {
    @heave > old @heave or @heave == full
  }

  claim @frost == next_frost(old @frost, air, is_stony, frost_around)
  claim @water == old @water and @strain == old @strain and @dome == old @dome

  frost = next_frost(@frost, air, is_stony, frost_around)
  if frost > @frost and @water > damp {
    // There's less soil under a stone, so less ice grows there.
    ice = (@water - damp).ceil_div(if is_stony { 40 } else { 20 })
    @heave = min(@heave + ice, full)
  } else if air > 0 {
    @heave -= @heave.ceil_div(25)
  }

  @frost = frost
}

fn next_frost(frost: Level, air: Temperature, is_stony: Bool, frost_around: Level) -> Level {
  conductance = if is_stony { 11 } else { 2 }
  from_around = (frost_around - frost) / 2
  if air < 0 {
    return min(frost - air * conductance + max(from_around, 0), full)
  }

  max(frost - 2 * air * conductance + min(from_around, 0), 0)
}

// The strain goes on spreading in summer and under dry ground, where nothing may rise. So the dome
// sinks with it freely, but rises no more than the plot's own ice has since `heave_before`.
pub fn Plot.follow_strain(edit self, heave_before: Level) {
  @dome = min(@strain, @dome + max(@heave - heave_before, 0))
}

// Freezing means that the air is below zero and that the frost is still going deeper.
pub spec fn heaves_only_if_damp_and_freezing(before: Plot, after: Plot, air: Temperature) -> Bool {
  if after.heave > before.heave or after.dome > before.dome {
    before.water > damp and air < 0 and after.frost > before.frost
  }
}

// Frost goes deeper just when the air is below zero, and then damp ground does heave, until each
// has gone as far as it can. Nothing thaws in such air.
pub spec fn freezes_and_heaves_when_it_should(before: Plot, after: Plot, air: Temperature) -> Bool {
  spec is_freezing = air < 0 and before.frost < full
  (after.frost > before.frost) == is_freezing
    and (air >= 0 or after.frost >= before.frost)
    and if is_freezing and before.water > damp { after.heave > before.heave or after.heave == full }
}

pub spec fn rises_only_by_its_own_ice(before: Plot, after: Plot) -> Bool {
  if after.dome > before.dome { after.dome - before.dome <= after.heave - before.heave }
}

pub spec fn is_heaving_or_thawing(before: Plot, after: Plot) -> Bool {
  after.heave > before.heave or after.frost < before.frost
}
