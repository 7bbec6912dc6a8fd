// The ring that shows a tool's reach.
import gpu
import graphics { RenderPass }
import shading { Quad, Rgba, Vec2, abs, rgb, sin, smoothstep }
import ../rules/gear { Gear }
import ./sky { Sky }

pub data Cursor { place: Vec2, gear: Gear, is_pressed: Bool }

pub fn Cursor.draw(self, edit pass: RenderPass, sky: Sky) {
  (reach, is_pouring) = (@gear.reach(), @is_pressed and @gear == :tool(:water))
  pass.draw_quads(
    gpu.Buffer.of([@place]),
    :alpha,
    place => Quad.square(place, reach + 1),
    (pixel, place) => color_at((pixel.position_2d() - place).length(), reach, is_pouring, sky),
  )
}

fn color_at(distance: F32, reach: F32, is_pouring: Bool, sky: Sky) -> Rgba {
  ring = smoothstep(1.8 * sky.pixel, 0.4 * sky.pixel, abs(distance - reach))
  if ring > 0 or not is_pouring { return rgb(2, 2, 2).with_alpha(ring * 0.5) }
  ripple = smoothstep(0.5, 1, sin(distance * 4 - sky.time * 12))
  rgb(0.4, 0.8, 1.2).with_alpha(ripple * smoothstep(reach, 0, distance) * 0.5)
}
