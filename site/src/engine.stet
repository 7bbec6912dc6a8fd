// The rules run as Wasm, where they're many times faster than in JavaScript. The field stays there,
// and the page reaches it through these functions.
import shading { Vec2 }
import ./rules/cut { Cut }
import ./rules/field { Field }
import ./rules/ground { Setting }
import ./rules/lattice { cell_count }
import ./rules/laws
import ./rules/paint {
  Paint, Trail, leaves_no_trail, only_adds_fresh_dabs, restarts_just_the_moved,
}
import ./rules/plot { Level, full }
import ./rules/putting_back { returns_the_painted }
import ./rules/seasons { end_of_winter, ticks_in_year }
import ./rules/stones { Stone }
import ./rules/tools { Tool }
import ./rules/trench { Trench }

// `winter_frosts` is each cell's frost at the end of the last winter. The field has no use for
// that, but a cut needs it to show how much has thawed.
pub unique type Engine {
  field: Field,
  winter_frosts: List<Level> = List.filled(cell_count, 0),
  paint: Paint = Paint(),
} where winter_frosts.size == cell_count

// A visitor arrives in summer, at a field that the frost has already worked on.
pub const first_tick = 14 * ticks_in_year + 70

export fn Engine.new() -> Engine {
  var young = Engine { field: Field(8) }
  for _ in 0..first_tick { young.step(Setting {}) }
  young
}

pub fn first_field() -> Field { Engine().field }

export fn Engine.step(edit self, setting: Setting) {
  claim never panics
  claim laws.is_lawful_tick(old @field, @field)
  claim @paint == old @paint

  @field.step(setting)
  if @field.tick == end_of_winter { @winter_frosts = @field.plots.map(plot => plot.frost) }
}

export fn Engine.use(edit self, tool: Tool, hand: Vec2) {
  claim never panics
  claim laws.is_lawful_use(old @field, @field, tool)
  claim keeps_frosts_trails_only(old self, self)

  before = copy @field.stones.all
  @field.use(tool, hand)
  @paint.restart_moved(before, @field.stones.all)
}

export fn Engine.jumble(edit self, setting: Setting) {
  claim never panics
  claim laws.is_lawful_jumble(old @field, @field)
  claim keeps_frosts_trails_only(old self, self)

  before = copy @field.stones.all
  @field.jumble(setting)
  @paint.restart_moved(before, @field.stones.all)
}

spec fn keeps_frosts_trails_only(before: Engine, after: Engine) -> Bool {
  (were, are) = (before.field.stones.all, after.field.stones.all)
  restarts_just_the_moved(before.paint.dabs, after.paint.dabs, were, are)
    // Whatever the rule for restarting says, a hand leaves a trail as it was, or leaves none.
    and every k, dab in after.paint.dabs {
      dab.start == are[dab.stone].cell
        or (dab == before.paint.dabs[k] and are[dab.stone].cell == were[dab.stone].cell)
    }
}

// Returns whether that painted any stone.
export fn Engine.brush(edit self, from: Vec2, to: Vec2) -> Bool {
  claim never panics
  claim identical(self, Engine { ..old self, paint: @paint })
  claim only_adds_fresh_dabs((old self).paint.dabs, @paint.dabs, @field.stones.all)

  painted = @paint.dabs.size
  @paint.brush(@field.stones.all, from, to)
  @paint.dabs.size > painted
}

export fn Engine.wash_off(edit self) {
  claim identical(self, Engine { ..old self, paint: @paint })
  claim @paint.dabs.is_empty()

  @paint = Paint()
}

export fn Engine.put_back(edit self) {
  spec dabs = (old self).paint.dabs
  spec were = (old self).field.stones.all
  claim never panics
  claim laws.only_stones_move(old @field, @field) and @winter_frosts == old @winter_frosts
  claim returns_the_painted(dabs, were, @field.stones.all.map(stone => stone.cell))
  claim leaves_no_trail(dabs, @paint.dabs, @field.stones.all)

  // Whatever the rule for making way says, a second press in a row does nothing, and nor does one
  // that comes after a hand has moved all the painted stones.
  claim if dabs.all(dab => were[dab.stone].cell == dab.start) {
    @field.stones.all == were and @paint.dabs == dabs
  }

  @field.place_stones_on_goals(putting_back.goals(@field.stones, @paint))
  @paint.restart_all(@field.stones.all)
}

export fn Engine.trails(self) -> List<Trail> {
  claim result.size == @paint.dabs.size <= 300
  claim every k, dab in @paint.dabs {
    result[k]
      == Trail { stone: dab.stone, start: dab.start, end: @field.stones.all[dab.stone].cell }
  }

  @paint.trails(@field.stones.all)
}

export fn Engine.stones(self) -> List<Stone> {
  claim result == @field.stones.all

  @field.stones.all
}

export fn Engine.cut(self, trench: Trench) -> Cut {
  claim identical(result.trench, trench)
  claim every core in result.cores { cut.shows_its_cell(core, @field, @paint) }

  Cut(trench, @field, @winter_frosts, @paint)
}

// Each cell's levels, from 0 to 1. Lists of numbers are much quicker to hand over than records.
pub data Survey { frost: List<F32>, water: List<F32>, dome: List<F32>, stoniness: List<F32> }

export fn Engine.survey(self) -> Survey {
  // The height that's drawn is the one that the laws are about.
  claim result.dome.size == @field.plots.size
  claim every cell, plot in @field.plots { result.dome[cell] == F32(plot.dome) / full }

  Survey {
    frost: @field.plots.map(plot => F32(plot.frost) / full),
    water: @field.plots.map(plot => F32(plot.water) / full),
    dome: @field.plots.map(plot => F32(plot.dome) / full),
    stoniness: @field.stones.is_stony.map(is_stony => F32(Int(is_stony))),
  }
}
