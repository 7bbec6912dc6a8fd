// The arrows that run from where stones were painted to where they lie.
import gpu
import graphics { RenderPass }
import shading { Quad, Rgba, Vec2, abs, rgb, saturate, vec2 }
import ../rules/paint { Trail }
import ./camera { Camera }
import ./rocks
import ./strokes { distance_to_line, outlined }

// `half` reaches from its middle to its tip.
data Arrow { middle: Vec2, half: Vec2 }

// An arrow stops this many cells short of its stone's center, to leave the stone in view.
const gap: F32 = 0.4

// It's a deeper blue than a dab, and than snow in any light.
const ink = rgb(0.02, 0.6, 2.2)

// It ends where the stone will come to rest, so a rock that's in the air draws nothing after it.
fn arrow_of(trail: Trail) -> Arrow {
  half = (trail.way() - trail.way().normalize_or_zero() * gap) / 2
  Arrow { middle: rocks.resting_place(trail.stone, trail.start) + half, half }
}

pub fn draw(trails: [Trail], edit pass: RenderPass, camera: Camera) {
  arrows = trails
    .filter(trail => trail.has_shifted())
    .map(arrow_of)
    .flat_map(arrow => camera.repeats(arrow.middle)[..].map(middle => Arrow { ..arrow, middle }))
  if arrows.is_empty() { return }

  // These are in the window's pixels. An arrow grows a little as the view zooms in.
  scale = 1 / camera.cells_in_pixel()
  head = (scale * 0.6).clamp(5, 10)
  pass.draw_quads(
    gpu.Buffer.of(arrows),
    :alpha,
    arrow => Quad.stroke(arrow.middle - arrow.half, arrow.middle + arrow.half, (head + 2) / scale),
    (pixel, arrow) => {
      (at, forward) = ((pixel.position_2d() - arrow.middle) * scale, arrow.half.normalize_or_zero())
      length = 2 * arrow.half.length() * scale
      color_at(length / 2 - at.dot(forward), abs(at.cross(forward)), length, head)
    },
  )
}

// `behind` is measured from the tip. The line fades toward its start, which shows its direction
// too.
fn color_at(behind: F32, aside: F32, length: F32, head: F32) -> Rgba {
  line = distance_to_line(vec2(behind, aside), vec2(1, 0), vec2(length, 0)) - 0.3 - head * 0.04
  point = max((aside - behind * 0.45) * 0.9, behind - head)
  color = outlined(ink, min(line, point), 0.7)
  color.rgb().with_alpha(color.a * (1 - 0.35 * saturate(behind / length)))
}
