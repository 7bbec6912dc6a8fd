// The cut as its picture has it, with the ticks smoothed away.
import shading { mix }
import ../rules/cut { Core, Cut }
import ../rules/plot { full }

// What one upright line of the picture shows. These all run from 0 to 1. `thawed` and `frost` are
// shares of the soil's depth, one below the other.
pub data Column { dome: F32, thawed: F32, frost: F32, ice: F32, water: F32, is_damp: Bool }

// The levels that glide.
data Levels { dome: F32, frost: F32, ice: F32 }
Levels is vector

fn levels_of(core: Core) -> Levels {
  Levels { dome: F32(core.plot.dome), frost: F32(core.plot.frost), ice: F32(core.plot.heave) }
    / full
}

const longest_glide: F32 = 0.25

// `age` is how long ago the cut changed, and `glide_left` is how soon `shown` will have caught up.
pub type Section { pub readonly cut: Cut, shown: List<Levels>, age: F32 = 0, glide_left: F32 = 0 }

pub fn Section.new(cut: Cut) -> Section { Section { cut, shown: cut.cores.map(levels_of) } }

// A glide lasts as long as the wait for its change did, so it keeps up at any pace.
pub fn Section.follow(edit self, cut: Cut, seconds: F32) {
  if cut.trench != @cut.trench {
    self = Section(cut)
    return
  }

  @age += seconds
  if cut != @cut {
    (@cut, @glide_left, @age) = (cut, min(@age, longest_glide), 0)
  }

  share = if seconds < @glide_left { seconds / @glide_left } else { 1 }
  @glide_left -= seconds
  for k, edit levels in @shown {
    levels = levels * (1 - share) + levels_of(@cut.cores[k]) * share
  }
}

// `along` runs from 0 at A to 1 at B. The surface and the frost blend from one cell to the next.
// Ice and dampness don't, or a damp cell's ice would grow into a dry one.
pub fn Section.column_at(self, along: F32) -> Column {
  cores = @cut.cores
  own = cores[..cores.size - 1].partition_point(core => core.crossing.to <= along)
  middle = cores[own].crossing.middle()
  other = (if along < middle { own - 1 } else { own + 1 }).clamp(0, cores.size - 1)
  share = if other == own {
    0
  } else {
    (along - middle) / (cores[other].crossing.middle() - middle)
  }

  Column {
    dome: @dome_around(along, own),
    thawed: mix(@thawed(own), @thawed(other), share),
    frost: mix(@shown[own].frost, @shown[other].frost, share),
    ice: @shown[own].ice,
    water: mix(F32(cores[own].plot.water), F32(cores[other].plot.water), share) / full,
    is_damp: cores[own].is_damp(),
  }
}

// The mean over a cell's width, so that a corner that's barely crossed makes no spike.
fn Section.dome_around(self, along: F32, own: Int) -> F32 {
  half = 0.5 / @cut.trench.length()
  var total: F32 = 0, width: F32 = 0
  for k in max(own - 3, 0)..min(own + 4, @shown.size) {
    crossing = @cut.cores[k].crossing
    overlap = max(min(crossing.to, along + half) - max(crossing.from, along - half), 0)
    (total, width) = (total + @shown[k].dome * overlap, width + overlap)
  }

  total / width
}

// What's gone of the winter's frost has gone from the top.
fn Section.thawed(self, k: Int) -> F32 {
  max(F32(@cut.cores[k].winter_frost) / full - @shown[k].frost, 0)
}
