// The rocks as they're seen from above.
import gpu
import graphics { RenderPass }
import shading { Quad, Vec2 }
import ../rules/stones { StoneId }
import ./camera { Camera }
import ./rock_look { color_at, dab_at, shadow }
import ./rocks { Rock, Rocks }
import ./sky { Sky }

pub fn draw(rocks: Rocks, edit pass: RenderPass, camera: Camera, sky: Sky) {
  pass.draw_quads(
    rocks.shown,
    :multiply,
    rock => Quad.square(camera.nearest(shadow_place(rock, sky)), rock.radius * 1.5),
    (pixel, rock) => shadow(pixel.uv * 2 - 1, 1 / (1 + rock.lift * 0.3)),
  )
  rock_look.draw(
    rocks.shown,
    edit pass,
    rock => rock,
    place => camera.nearest(place),
    (rock, at, place) => color_at(rock, at, place, sky),
  )
}

fn shadow_place(rock: Rock, sky: Sky) -> Vec2 {
  rock.place - sky.sunward.xy() / sky.sunward.z * (rock.radius * 0.45 + rock.lift)
}

// Draws them again over the others, so that a dab never seems to be on an unpainted neighbor.
pub fn draw_painted(rocks: Rocks, ids: [StoneId], edit pass: RenderPass, camera: Camera, sky: Sky) {
  if ids.is_empty() { return }
  rock_look.draw(
    gpu.Buffer.of(ids.sorted()),
    edit pass,
    id => rocks.shown.items()[id],
    place => camera.nearest(place),
    (rock, at, place) => color_at(rock, at, place, sky),
  )
}

pub fn draw_dabs(rocks: Rocks, ids: [StoneId], edit pass: RenderPass, camera: Camera, sky: Sky) {
  if ids.is_empty() { return }
  rock_look.draw(
    gpu.Buffer.of(ids),
    edit pass,
    id => rocks.shown.items()[id],
    place => camera.nearest(place),
    (rock, at, _) => dab_at(rock, at, sky.pixel),
  )
}
