// Why adding up sixths as F32s gives the mean of the neighbors' frost, in spite of the rounding.
part of ground

proof fn sixths_make_the_means(plots: [Plot], chills: [F32]) {
  spec frosts = plots.map(plot => F32(plot.frost))
  spec shares = lattice.Direction.all.map(_ => sixth)

  require plots.size == cell_count and chills.size == cell_count
  require every cell in 0..cell_count {
    identical(chills[cell], seepage.gain_from(frosts, cell, shares, 6))
  }

  claim every cell in 0..cell_count {
    -4 <= 6 * plus(plots[cell].frost, chills[cell]) - frost_around(plots, cell) <= 4
  } by {
    spec own = plots[cell].frost
    spec around = lattice.Direction.all.map(direction => plots[neighbor(cell, direction)].frost)

    sixths_make_the_mean(own, around)
  }
}

proof fn sixths_make_the_mean(own: Level, around: [Level]) {
  require around.size == 6

  spec total = around[0] + around[1] + around[2] + around[3] + around[4] + around[5]
  claim -4 <= 6 * plus(own, sum_of_sixths(own, around)) - total <= 4
}

spec fn sum_of_sixths(own: Level, around: [Level]) -> F32 {
  require around.size == 6

  0
    + sixth_of_gap(own, around[0])
    + sixth_of_gap(own, around[1])
    + sixth_of_gap(own, around[2])
    + sixth_of_gap(own, around[3])
    + sixth_of_gap(own, around[4])
    + sixth_of_gap(own, around[5])
}

spec fn sixth_of_gap(own: Level, other: Level) -> F32 { (F32(other) - F32(own)) * sixth }
