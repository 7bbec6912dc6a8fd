// A trench as it's seen from above: a thin line, with a lettered peg beyond each end.
import gpu
import graphics { RenderPass }
import shading { Quad, Rgba, Vec2, abs, rgb, saturate, vec2 }
import ../rules/trench { Trench }
import ./camera { Camera }
import ./strokes { distance_to_line, outlined }

// These are in the window's pixels, so that they're the same at any zoom.
const half_width: F32 = 1
const peg_radius: F32 = 10

const chalk = rgb(2.4, 2.3, 2)
const amber = rgb(1.5, 0.65, 0.1)
const ink = rgb(0.01, 0.012, 0.015)

pub fn draw(trench: Trench, edit pass: RenderPass, camera: Camera, opacity: F32) {
  (half, scale) = ((trench.b - trench.a) / 2, 1 / camera.cells_in_pixel())
  to_peg = half + half.normalize_or_zero() * (peg_radius / scale)
  pass.draw_quads(
    gpu.Buffer.of(camera.repeats(trench.a + half)),
    :alpha,
    middle => Quad.stroke(middle - to_peg, middle + to_peg, (peg_radius + 3) / scale),
    (pixel, middle) => {
      color = color_at((pixel.position_2d() - middle) * scale, to_peg * scale)
      color.rgb().with_alpha(color.a * opacity)
    },
  )
}

// `at` and the peg at B are measured from the trench's middle, in pixels.
fn color_at(at: Vec2, peg: Vec2) -> Rgba {
  is_at_b = at.dot(peg) > 0
  on_peg = if is_at_b { at - peg } else { at + peg }
  if on_peg.length() > peg_radius + 1.5 {
    return outlined(chalk, distance_to_line(at, -peg, peg) - half_width, 0.92)
  }

  letter = if is_at_b { distance_to_b(on_peg) } else { distance_to_a(on_peg) }
  outlined(amber.mix(ink, saturate(1.4 - letter)), on_peg.length() - peg_radius, 0.92)
}

fn distance_to_a(at: Vec2) -> F32 {
  folded = vec2(abs(at.x), at.y)
  min(
    distance_to_line(folded, vec2(0, -5.5), vec2(4, 4.5)),
    distance_to_line(folded, vec2(0, 1.5), vec2(2.6, 1.5)),
  )
}

fn distance_to_b(at: Vec2) -> F32 {
  in_bowl = vec2(max(at.x - 1.2, 0), abs(at.y) - 2.5)
  stem = distance_to_line(at, vec2(-3, -5), vec2(-3, 5))
  if at.x < -3 { stem } else { min(stem, abs(in_bowl.length() - 2.5)) }
}
