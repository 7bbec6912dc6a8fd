fn heave_after(take plot: Plot, air: Temperature) -> Level {
  plot.freeze_or_thaw(air, false, plot.frost)
  plot.heave
}

expect heave_after(Plot { water: 3000 }, -100) == 100
expect heave_after(Plot { water: 1000 }, -100) == 0
expect heave_after(Plot { water: 3000 }, 0) == 0
expect heave_after(Plot { water: 3000, frost: full }, -100) == 0
expect heave_after(Plot { water: 3000, heave: 500 }, 100) == 480
