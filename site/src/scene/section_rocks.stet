// The rocks as they're seen in a cut.
import gpu
import graphics { RenderPass }
import shading { Quad, Vec2, vec2 }
import ../rules/cut { CutStone }
import ../rules/stones { Stone }
import ./rock_look { color_at, dab_at, shadow }
import ./rocks { Rock }
import ./sky { Sky }

// Each stone comes with the pixel at its middle, and a cell is `scale` pixels wide. The light is a
// summer's all year, so that the lichen is plain to see.
pub fn draw(stones: [(CutStone, Vec2)], edit pass: RenderPass, scale: F32) {
  shown = rocks_of(stones, scale)
  painted = rocks_of(stones.filter(((stone, _)) => stone.is_painted), scale)
  summer = Sky(0.8, 0, 0, 1)
  pass.draw_quads(
    shown,
    :multiply,
    rock => Quad.square(rock.place + vec2(0.1, 0.25) * rock.radius, rock.radius * 1.4),
    (pixel, _) => shadow(pixel.uv * 2 - 1, 0.8),
  )
  rock_look.draw(
    shown,
    edit pass,
    rock => rock,
    place => place,
    (rock, at, _) => color_at(rock, at, Vec2.zero(), summer),
  )
  rock_look.draw(
    painted,
    edit pass,
    rock => rock,
    place => place,
    (rock, at, _) => dab_at(rock, at, 1),
  )
}

// They're more alike in size than in the field, so that a small one can be made out.
fn rocks_of(stones: [(CutStone, Vec2)], scale: F32) -> gpu.Buffer<Rock> {
  gpu.Buffer.of(stones.map(((stone, place)) => {
    rock = Rock(stone.id, Stone { cell: 0, lichen: stone.lichen })
    Rock { ..rock, place, radius: (0.45 + rock.radius * 0.35) * scale }
  }))
}
