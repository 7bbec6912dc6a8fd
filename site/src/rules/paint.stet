// Which stones are painted, and where each one's trail starts. It's kept apart from the stones, so
// it can't affect them, and goes by their ids, so it stays with them.
import shading { Vec2 }
import ./lattice { Cell, center_of, repeats_around }
import ./stones { Stone, StoneId, stone_count }

pub const most_painted = 300

// In cells.
pub const reach: F32 = 3

pub data Dab { stone: StoneId, start: Cell }

pub type Paint { pub readonly dabs: List<Dab> }
  claim @dabs.size <= 300
  claim every later in 0..@dabs.size {
    every earlier in 0..later { @dabs[earlier].stone != @dabs[later].stone }
  }

pub fn Paint.new() -> Paint { Paint { dabs: [] } }

pub fn Paint.is_on(self, stone: StoneId) -> Bool { @dabs.any(dab => dab.stone == stone) }

// Paints the stones that come within reach as the pointer goes straight from one place to another.
pub fn Paint.brush(edit self, stones: [Stone], from: Vec2, to: Vec2) {
  require stones.size == stone_count
  claim only_adds_fresh_dabs((old self).dabs, @dabs, stones)

  @dab_in_turn(stones, reached(stones, from, to))
}

fn Paint.dab_in_turn(edit self, stones: [Stone], ids: [StoneId]) {
  require stones.size == stone_count
  claim only_adds_fresh_dabs((old self).dabs, @dabs, stones)
  claim @dabs.size == 300 or ids.all(id => @is_on(id))

  for id in ids {
    if @dabs.size < most_painted and not @is_on(id) {
      @dabs.push(Dab { stone: id, start: stones[id].cell })
    }
  }
}

// The dabs that there were are just as they were, and the others have no trails.
pub spec fn only_adds_fresh_dabs(before: [Dab], after: [Dab], stones: [Stone]) -> Bool {
  require stones.size == stone_count

  before.size <= after.size and every k, dab in after {
    if k < before.size { dab == before[k] } else { dab.start == stones[dab.stone].cell }
  }
}

// They're in the order that a slow drag would reach them, and the nearest come first in a tie.
fn reached(stones: [Stone], from: Vec2, to: Vec2) -> List<StoneId> {
  var found = List<((F32, F32), StoneId)>()
  for id, stone in stones {
    for place in repeats_around(from.mix(to, 0.5), center_of(stone.cell)) {
      travel = travel_to_reach(place - from, to - from) else continue
      found.push(((travel, (place - from).length()), id))
    }
  }

  found.sorted_by(((order, _)) => order).map(((_, id)) => id)
}

// How far along a stroke the pointer has gone when it first reaches a place, if it ever does. Both
// are measured from the stroke's start.
fn travel_to_reach(place: Vec2, stroke: Vec2) -> F32? {
  if place.length() <= reach { return 0 }
  forward = try stroke.normalize()
  (ahead, aside) = (place.dot(forward), place.cross(forward).abs())
  if ahead <= 0 or aside > reach { return none }
  travel = ahead - (reach * reach - aside * aside).sqrt()
  if travel <= stroke.length() { travel } else { none }
}

// Call this after a hand has been at the stones.
pub fn Paint.restart_moved(edit self, before: [Stone], after: [Stone]) {
  require before.size == after.size == stone_count
  claim restarts_just_the_moved((old self).dabs, @dabs, before, after)

  for edit dab in @dabs {
    if after[dab.stone].cell != before[dab.stone].cell { dab.start = after[dab.stone].cell }
  }
}

// The same stones are painted. One that's in a new cell starts afresh there, and any other has the
// trail that it had.
pub spec fn restarts_just_the_moved(
  was: [Dab],
  now: [Dab],
  before: [Stone],
  after: [Stone],
) -> Bool {
  require before.size == after.size == stone_count

  now.size == was.size and every k, dab in was {
    landed = after[dab.stone].cell
    now[k].stone == dab.stone
      and now[k].start == if landed == before[dab.stone].cell { dab.start } else { landed }
  }
}

// Call this after the stones are put back, since one that couldn't have its start needs a new one.
pub fn Paint.restart_all(edit self, stones: [Stone]) {
  require stones.size == stone_count
  claim leaves_no_trail((old self).dabs, @dabs, stones)

  for edit dab in @dabs { dab.start = stones[dab.stone].cell }
}

// The same stones are painted, and each lies on its start.
pub spec fn leaves_no_trail(was: [Dab], now: [Dab], stones: [Stone]) -> Bool {
  require stones.size == stone_count

  now.size == was.size and every k, dab in was {
    now[k] == Dab { stone: dab.stone, start: stones[dab.stone].cell }
  }
}

// `end` is where the stone lies.
pub data Trail { stone: StoneId, start: Cell, end: Cell }

pub fn Paint.trails(self, stones: [Stone]) -> List<Trail> {
  require stones.size == stone_count

  @dabs.map(dab => Trail { stone: dab.stone, start: dab.start, end: stones[dab.stone].cell })
}

pub fn Trail.has_shifted(self) -> Bool { @start != @end }

pub fn Trail.way(self) -> Vec2 { lattice.way(center_of(@start), center_of(@end)) }

pub fn describe(trails: [Trail]) -> Text {
  shifted = trails.filter(trail => trail.has_shifted())
  counts = "{trails.size} painted, {shifted.size} shifted"
  cells =
    shifted.map(trail => trail.way().length().round().to_int_clamped()).max() else return counts
  "{counts}, farthest {cells * 10} cm"
}
