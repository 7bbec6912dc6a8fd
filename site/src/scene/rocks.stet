// How the stones look. The rules move a stone a whole cell at once, and its rock glides after it.
import gpu
import graphics { RenderPass }
import math { tau }
import shading {
  Quad, Rgb, Rgba, Vec2, Vec3, direction, exp, mix, noise, random, rgb, saturate, smoothstep, vec2,
  white,
}
import ../rules/cut { CutStone }
import ../rules/lattice { Cell }
import ../rules/stones { Stone, StoneId, full_lichen, stone_count }
import ./camera { Camera }
import ./lichen { Hue, hue_of }
import ./sky { Sky }

// `lichen` runs from 0 to 1, and so does `kind`, which picks the shape and the color. `lift` is the
// height above the ground.
data Rock { place: Vec2, lichen: F32, hue: Hue, kind: F32, radius: F32, turn: F32, lift: F32 = 0 }

// Where the rules have a stone, and its lichen.
data Goal { place: Vec2, lichen: F32, hue: Hue }

pub type Rocks { shown: gpu.Buffer<Rock>, goals: gpu.Buffer<Goal> }

pub fn Rocks.new(stones: [Stone]) -> Rocks {
  goals = stones.map(goal_of)
  shown = List.filled_by(goals.size, id => Rock(id, goals[id]))
  Rocks { shown: gpu.Buffer.of(shown), goals: gpu.Buffer.of(goals) }
}

fn Rock.new(id: Int, goal: Goal) -> Rock {
  Rock {
    place: goal.place + offset_of(random(id)),
    lichen: goal.lichen,
    hue: goal.hue,
    kind: random(id),
    // Later rocks cover earlier ones, so the largest come last.
    radius: 0.5 + F32(id) / stone_count * 0.2 + (F32(id) / stone_count).powi(14) * 0.35,
    turn: F32(id % 44),
  }
}

fn goal_of(stone: Stone) -> Goal {
  Goal {
    place: lattice.center_of(stone.cell),
    lichen: F32(stone.lichen) / full_lichen,
    hue: hue_of(stone.lichen),
  }
}

// Each rock lies a little off its cell's center, which hides the honeycomb.
fn offset_of(kind: F32) -> Vec2 { direction(kind * 300) * 0.2 }

pub fn resting_place(id: StoneId, cell: Cell) -> Vec2 {
  lattice.center_of(cell) + offset_of(random(id))
}

pub fn Rocks.follow(edit self, stones: [Stone]) { @goals = gpu.Buffer.of(stones.map(goal_of)) }

// A rock with a short way to go slides, and one with a long way is thrown.
pub fn Rocks.glide(edit self, seconds: F32) {
  share = 1 - exp(-seconds * 6)
  @shown.each((id, edit rock) => {
    goal = @goals.items()[id]
    way = lattice.way(rock.place, goal.place + offset_of(rock.kind))
    rock.place = lattice.wrapped(rock.place + way * share)
    rock.turn += min(way.length(), 6) * share * (rock.kind - 0.5) * 2
    rock.lift = mix(rock.lift, min(way.length() * 0.3, 3), saturate(share * 3))

    // Lichen isn't eased, or a stone that had just moved would look older than those around it.
    (rock.lichen, rock.hue) = (goal.lichen, goal.hue)
  })
}

pub fn Rocks.draw(self, edit pass: RenderPass, camera: Camera, sky: Sky) {
  pass.draw_quads(
    @shown,
    :multiply,
    rock => Quad.square(camera.nearest(rock.shadow_place(sky)), rock.radius * 1.5),
    (pixel, rock) => shadow(pixel.uv * 2 - 1, 1 / (1 + rock.lift * 0.3)),
  )
  pass.draw_quads(
    @shown,
    :alpha,
    rock => rock.quad(camera),
    (pixel, rock) => rock.color_at((pixel.uv * 2 - 1) * 1.4, pixel.position_2d(), sky),
  )
}

fn Rock.quad(self, camera: Camera) -> Quad {
  Quad.square(camera.nearest(@place), @radius * (1.4 + @lift * 0.3))
}

// Draws them again over the others, so that a dab never seems to be on an unpainted neighbor.
pub fn Rocks.draw_painted(self, ids: [StoneId], edit pass: RenderPass, camera: Camera, sky: Sky) {
  if ids.is_empty() { return }
  pass.draw_quads(
    gpu.Buffer.of(ids.sorted()),
    :alpha,
    id => @shown.items()[id].quad(camera),
    (pixel, id) => @shown.items()[id].color_at((pixel.uv * 2 - 1) * 1.4, pixel.position_2d(), sky),
  )
}

pub fn Rocks.draw_dabs(self, ids: [StoneId], edit pass: RenderPass, camera: Camera, sky: Sky) {
  if ids.is_empty() { return }
  pass.draw_quads(
    gpu.Buffer.of(ids),
    :alpha,
    id => @shown.items()[id].quad(camera),
    (pixel, id) => @shown.items()[id].dab_at((pixel.uv * 2 - 1) * 1.4, sky.pixel),
  )
}

// It's like nothing that grows here, and ignores the light, so that it shows in the polar night.
const paint_color = rgb(0, 1.3, 2.4)

// A dab is across the rock's top from the first spot of lichen, so that both show.
fn Rock.dab_at(self, at: Vec2, pixel: F32) -> Rgba {
  from_dab = at.rotate(direction(-@turn)) + first_spot(@kind) * 1.15
  inside = 0.36 + noise(from_dab * 3 + @kind * 90) * 0.12 - from_dab.length()
  color = (paint_color * 0.12).mix(paint_color, smoothstep(0, 0.12, inside))
  color.with_alpha(saturate(inside * @radius / pixel + 0.6))
}

// Each stone comes with the pixel at its middle, and a cell is `scale` pixels wide. The light is a
// summer's all year, so that the lichen is plain to see.
pub fn draw_in_cut(stones: [(CutStone, Vec2)], edit pass: RenderPass, scale: F32) {
  shown = gpu.Buffer.of(stones.map(((stone, place)) => rock_in_cut(stone, place, scale)))
  painted = stones.filter(((stone, _)) => stone.is_painted)
  summer = Sky(0.8, 0, 0, 1)
  pass.draw_quads(
    shown,
    :multiply,
    rock => Quad.square(rock.place + vec2(0.1, 0.25) * rock.radius, rock.radius * 1.4),
    (pixel, _) => shadow(pixel.uv * 2 - 1, 0.8),
  )
  pass.draw_quads(
    shown,
    :alpha,
    rock => Quad.square(rock.place, rock.radius * 1.4),
    (pixel, rock) => rock.color_at((pixel.uv * 2 - 1) * 1.4, Vec2.zero(), summer),
  )
  pass.draw_quads(
    gpu.Buffer.of(painted.map(((stone, place)) => rock_in_cut(stone, place, scale))),
    :alpha,
    rock => Quad.square(rock.place, rock.radius * 1.4),
    (pixel, rock) => rock.dab_at((pixel.uv * 2 - 1) * 1.4, 1),
  )
}

// They're more alike in size than in the field, so that a small one can be made out.
fn rock_in_cut(stone: CutStone, place: Vec2, scale: F32) -> Rock {
  rock = Rock(stone.id, goal_of(Stone { cell: 0, lichen: stone.lichen }))
  Rock { ..rock, place, radius: (0.45 + rock.radius * 0.35) * scale }
}

fn Rock.shadow_place(self, sky: Sky) -> Vec2 {
  @place - sky.sunward.xy() / sky.sunward.z * (@radius * 0.45 + @lift)
}

fn shadow(at: Vec2, depth: F32) -> Rgba {
  white.mix(rgb(0.32, 0.36, 0.5), smoothstep(1, 0.45, at.length()) * depth).opaque()
}

// `at` is measured from the rock's center, in radii.
fn Rock.color_at(self, at: Vec2, place: Vec2, sky: Sky) -> Rgba? {
  (reach, normal) = @surface(at)
  cover = saturate((1 - reach) * @radius / sky.pixel + 0.5)
  if cover <= 0 { return none }

  // The markings turn with the rock.
  mark = at.rotate(direction(-@turn))
  bare = mineral(@kind) * (0.82 + noise((mark + @kind * 200) * 4) * 0.36)
  color = with_lichen(bare, @lichen, @hue, @kind, mark) * (1 - smoothstep(0.72, 1.05, reach) * 0.5)
  (color * sky.light(place, normal, 1)).with_alpha(cover)
}

const faces = 6

// A rock is a flat top with sloping faces round it. This gives how far out a point is, which is 1
// at the outline, and the way that the surface faces there. The high power rounds the corners.
fn Rock.surface(self, at: Vec2) -> (F32, Vec3) {
  var total: F32 = 0.000001, outward = Vec2.zero()
  for face in 0..faces {
    quirk = direction((@kind + 1) * F32(face + 1) * 77)
    facing = direction(@turn + (F32(face) + quirk.x * 0.3) * tau / faces)
    weight = max(at.dot(facing) / (0.9 + quirk.y * 0.17), 0).powi(12)
    total += weight
    outward += facing * weight
  }

  reach = total.pow(1.0 / 12)
  top = direction(@turn * 3) * 0.25
  (reach, Vec3.of(top.mix(outward / total, smoothstep(0.45, 0.7, reach)), 0.95).normalize_or_zero())
}

// Most are pale limestone, with some slate and some rusty sandstone among them.
fn mineral(kind: F32) -> Rgb {
  rgb(0.16, 0.18, 0.22)
    .mix(rgb(0.5, 0.5, 0.5), smoothstep(0, 0.7, kind))
    .mix(rgb(0.44, 0.34, 0.28), smoothstep(0.88, 1, kind))
}

fn first_spot(kind: F32) -> Vec2 { direction(kind * 700) * 0.3 }

// Lichen spreads in spots. The first is always on the rock's top, so every rock shows its hue.
fn with_lichen(bare: Rgb, lichen: F32, hue: Hue, kind: F32, mark: Vec2) -> Rgb {
  if hue == :bare { return bare }
  (broad, fine) = (noise((mark + kind * 200) * 1.7), noise((mark + kind * 200) * 6))
  from_first = (mark - first_spot(kind)).length()
  spots = (broad * 0.7 + fine * 0.3) * smoothstep(0, 0.7, from_first)
  shade = (0.35 + direction(kind * 500).x * 0.3 + fine * 0.35).powi(2)
  bare.mix(
    hue.deep.mix(hue.pale, shade),
    smoothstep(0, 0.08, saturate(lichen).pow(0.45) * 0.66 - spots),
  )
}
