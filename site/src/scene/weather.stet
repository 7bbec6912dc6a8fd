// Falling snow, and the splashes of rain. They have no state, since the time says where each is.
import gpu
import graphics { RenderPass }
import shading { Quad, Vec2, abs, direction, floor, fract, random, rgb, smoothstep, vec2 }
import ../rules/lattice
import ./camera { Camera }
import ./sky { Sky }

// A speck falls when the weather is heavier than its `rank`, which is from 0 to 1.
data Speck { start: Vec2, rank: F32 }

pub type Weather { specks: gpu.Buffer<Speck> }

const speck_count = 1200

pub fn Weather.new() -> Weather {
  specks = List.filled_by(speck_count, number => Speck {
    start: vec2(random(5000 + number), random(9000 + number)) * lattice.size,
    rank: F32(number) / speck_count,
  })

  Weather { specks: gpu.Buffer.of(specks) }
}

// `rain` is from 0 to 1. Only the upper half of that shows in summer.
pub fn Weather.draw(self, edit pass: RenderPass, camera: Camera, sky: Sky, rain: F32) {
  snowfall = sky.snowfall * (0.3 + rain * 0.7)
  rainfall = smoothstep(0.5, 1, rain) * (1 - max(sky.snow, sky.snowfall)) * 0.4
  if snowfall > 0.05 { @draw_flakes(edit pass, camera, sky, snowfall - 0.05) }
  if rainfall > 0 { @draw_splashes(edit pass, camera, sky, rainfall) }
}

fn Weather.draw_flakes(self, edit pass: RenderPass, camera: Camera, sky: Sky, amount: F32) {
  pass.draw_quads(
    @specks,
    :alpha,
    speck => {
      // Nearer flakes look larger and faster.
      nearness = 0.3 + fract(speck.rank * 457).powi(4)
      drift = vec2(13, 7) * sky.time + direction(sky.time + speck.start.x) * 3
      radius = nearness * 0.55 * smoothstep(0, 0.1, amount - speck.rank)
      Quad.square(camera.nearest(speck.start + drift * nearness), radius)
    },
    (pixel, _) => rgb(1.5, 1.6, 1.8)
      .with_alpha(smoothstep(0.5, 0.1, (pixel.uv - 0.5).length()) * 0.8),
  )
}

fn Weather.draw_splashes(self, edit pass: RenderPass, camera: Camera, sky: Sky, amount: F32) {
  pass.draw_quads(
    @specks,
    :alpha,
    speck => {
      place = speck.start + direction(speck.start.y) * floor(speck.splashes(sky)) * 31
      Quad.square(camera.nearest(place), if speck.rank < amount { 0.9 } else { 0 })
    },
    (pixel, speck) => {
      age = fract(speck.splashes(sky))
      ring = smoothstep(0.16, 0, abs((pixel.uv - 0.5).length() * 2.4 - age))
      rgb(0.7, 0.95, 1.2).with_alpha(ring * (1 - age) * 0.7)
    },
  )
}

// How many times it has splashed, each in a new place.
fn Speck.splashes(self, sky: Sky) -> F32 { sky.time * 1.6 + @start.x }
