// What passes between neighbors, worked out for the whole field at once. This is most of a tick's
// work, so it's written as plain loops over F32s, which the compiler vectorizes.
import ./lattice { Cell, Direction, cell_count, neighbor }

// For each cell, what it gains as its level evens out with its neighbors'. `share` is how much of
// the difference passes in each direction.
pub fn evening_out(levels: [F32], share: fn(Direction) -> F32) -> List<F32> {
  require levels.size == cell_count
  claim result.size == cell_count
  claim every cell in 0..cell_count {
    identical(result[cell], gain_from(levels, cell, Direction.all.map(share), 6))
  }

  padded = Padded(levels)
  var gains = List.filled(cell_count, F32(0))
  for done, direction in Direction.all {
    invariant gains.size == cell_count
    invariant every cell in 0..cell_count {
      identical(gains[cell], gain_from(levels, cell, Direction.all.map(share), done))
    }

    add_differences(edit gains, levels, padded.toward(direction), share(direction))
  }

  gains
}

// What one cell gains from its first `count` neighbors.
pub spec fn gain_from(levels: [F32], cell: Cell, shares: [F32], count: Int) -> F32 {
  require levels.size == cell_count and 0 <= count <= shares.size == 6
  decreases count

  if count == 0 { return 0 }
  there = neighbor(cell, Direction.all[count - 1])
  gain_from(levels, cell, shares, count - 1) + (levels[there] - levels[cell]) * shares[count - 1]
}

simd fn add_differences(edit gains: [F32], here: [F32], there: [F32], share: F32) {
  require gains.size == here.size == there.size
  claim every cell in 0..gains.size {
    identical(gains[cell], (old gains)[cell] + (there[cell] - here[cell]) * share)
  }

  for cell in 0..gains.size { gains[cell] += (there[cell] - here[cell]) * share }
}

// For each cell, its strain, the water that's free to leave it, and the fraction of it that
// has room for more.
pub data Sponges { strain: [F32], water: [F32], room: [F32] }
  where strain.size == water.size == room.size

// For each cell, the water that it sucks from less strained neighbors, less what the others suck
// from it.
pub fn Sponges.suction(self) -> List<F32> {
  (strain, water, room) = (Padded(@strain), Padded(@water), Padded(@room))
  var gains = List.filled(cell_count, F32(0))
  for direction in Direction.all {
    neighbors = Sponges {
      strain: strain.toward(direction),
      water: water.toward(direction),
      room: room.toward(direction),
    }

    add_suction(edit gains, self, neighbors)
  }

  gains
}

// The share of a cell's water that a neighbor takes for each level of strain that it has over the
// cell, and the most.
const pull: F32 = 0.0008
const most_pull: F32 = 0.07

simd fn add_suction(edit gains: [F32], here: Sponges, there: Sponges) {
  require gains.size == here.strain.size == there.strain.size

  for cell in 0..gains.size {
    rise = here.strain[cell] - there.strain[cell]
    (inward, outward) = (there.water[cell] * here.room[cell], here.water[cell] * there.room[cell])
    gains[cell] += (rise * pull).clamp(-most_pull, most_pull)
      * (if rise > 0 { inward } else { outward })
  }
}

const longest_stride = Direction.south_east.stride

// The levels with each end repeated beyond the other, so that any direction's neighbors are a
// slice.
type Padded { levels: List<F32> }

fn Padded.new(levels: [F32]) -> Padded {
  Padded { levels: levels[cell_count - longest_stride..] + levels + levels[..longest_stride] }
}

// For each cell, its neighbor's level.
fn Padded.toward(self, direction: Direction) -> [F32] {
  @levels[longest_stride + direction.stride..][..cell_count]
}
