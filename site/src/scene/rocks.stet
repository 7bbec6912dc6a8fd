// Where each stone is drawn. The rules move a stone a whole cell at once, and its rock glides after
// it.
import gpu
import shading { Vec2, direction, exp, mix, random, saturate }
import ../rules/lattice { Cell }
import ../rules/stones { Stone, StoneId, full_lichen, stone_count }
import ./lichen { Hue, hue_of }

// `lichen` runs from 0 to 1, and so does `kind`, which picks the shape and the color. `lift` is the
// height above the ground.
pub data Rock {
  place: Vec2,
  lichen: F32,
  hue: Hue,
  kind: F32,
  radius: F32,
  turn: F32,
  lift: F32 = 0,
}

// Where the rules have a stone, and its lichen.
data Goal { place: Vec2, lichen: F32, hue: Hue }

pub type Rocks { pub readonly shown: gpu.Buffer<Rock>, goals: gpu.Buffer<Goal> }

pub fn Rocks.new(stones: [Stone]) -> Rocks {
  shown = List.filled_by(stones.size, id => Rock(id, stones[id]))
  Rocks { shown: gpu.Buffer.of(shown), goals: gpu.Buffer.of(stones.map(goal_of)) }
}

// A stone's rock, at rest.
pub fn Rock.new(id: Int, stone: Stone) -> Rock {
  goal = goal_of(stone)
  Rock {
    place: goal.place + offset_of(random(id)),
    lichen: goal.lichen,
    hue: goal.hue,
    kind: random(id),
    // Later rocks cover earlier ones, so the largest come last.
    radius: 0.5 + F32(id) / stone_count * 0.2 + (F32(id) / stone_count).powi(14) * 0.35,
    turn: F32(id % 44),
  }
}

fn goal_of(stone: Stone) -> Goal {
  Goal {
    place: lattice.center_of(stone.cell),
    lichen: F32(stone.lichen) / full_lichen,
    hue: hue_of(stone.lichen),
  }
}

// Each rock lies a little off its cell's center, which hides the honeycomb.
fn offset_of(kind: F32) -> Vec2 { direction(kind * 300) * 0.2 }

pub fn resting_place(id: StoneId, cell: Cell) -> Vec2 {
  lattice.center_of(cell) + offset_of(random(id))
}

pub fn Rocks.follow(edit self, stones: [Stone]) { @goals = gpu.Buffer.of(stones.map(goal_of)) }

// A rock with a short way to go slides, and one with a long way is thrown.
pub fn Rocks.glide(edit self, seconds: F32) {
  share = 1 - exp(-seconds * 6)
  @shown.each((id, edit rock) => {
    goal = @goals.items()[id]
    way = lattice.way(rock.place, goal.place + offset_of(rock.kind))
    rock.place = lattice.wrapped(rock.place + way * share)
    rock.turn += min(way.length(), 6) * share * (rock.kind - 0.5) * 2
    rock.lift = mix(rock.lift, min(way.length() * 0.3, 3), saturate(share * 3))

    // Lichen isn't eased, or a stone that had just moved would look older than those around it.
    (rock.lichen, rock.hue) = (goal.lichen, goal.hue)
  })
}
