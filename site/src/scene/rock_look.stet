// How a rock looks, in the field or in a cut: its shape, its lichen, its dab of paint and its
// shadow.
import gpu
import graphics { RenderPass }
import math { tau }
import shading { Quad, Rgb, Rgba, Vec2, Vec3, direction, noise, rgb, saturate, smoothstep, white }
import ./lichen { Hue }
import ./rocks { Rock }
import ./sky { Sky }

// A quad reaches this many radii from its rock's center, which leaves room for the corners.
const quad_reach = 1.4

// Draws a quad for each item's rock. `middle_of` says where, given the rock's place. `color_of` is
// given the rock, a point of it in radii from its center, and the place that's under that point.
pub fn draw<Item: Plain>(
  items: gpu.Buffer<Item>,
  edit pass: RenderPass,
  rock_of: pure fn(Item) -> Rock,
  middle_of: pure fn(Vec2) -> Vec2,
  color_of: pure fn(Rock, Vec2, Vec2) -> Rgba?,
) {
  // The quad's size and the point's scale have to match, or the rock is drawn at the wrong size.
  // A rock in the air gets a larger quad for just that reason, so that it seems nearer.
  pass.draw_quads(
    items,
    :alpha,
    item => {
      rock = rock_of(item)
      Quad.square(middle_of(rock.place), rock.radius * (quad_reach + rock.lift * 0.3))
    },
    (pixel, item) => color_of(rock_of(item), (pixel.uv * 2 - 1) * quad_reach, pixel.position_2d()),
  )
}

// `at` is measured from the rock's center, in radii.
pub fn color_at(rock: Rock, at: Vec2, place: Vec2, sky: Sky) -> Rgba? {
  (reach, normal) = surface(rock, at)
  cover = saturate((1 - reach) * rock.radius / sky.pixel + 0.5)
  if cover <= 0 { return none }

  // The markings turn with the rock.
  mark = at.rotate(direction(-rock.turn))
  bare = mineral(rock.kind) * (0.82 + noise((mark + rock.kind * 200) * 4) * 0.36)
  color = with_lichen(bare, rock.lichen, rock.hue, rock.kind, mark)
    * (1 - smoothstep(0.72, 1.05, reach) * 0.5)
  (color * sky.light(place, normal, 1)).with_alpha(cover)
}

const faces = 6

// A rock is a flat top with sloping faces round it. This gives how far out a point is, which is 1
// at the outline, and the way that the surface faces there. The high power rounds the corners.
fn surface(rock: Rock, at: Vec2) -> (F32, Vec3) {
  var total: F32 = 0.000001, outward = Vec2.zero()
  for face in 0..faces {
    quirk = direction((rock.kind + 1) * F32(face + 1) * 77)
    facing = direction(rock.turn + (F32(face) + quirk.x * 0.3) * tau / faces)
    weight = max(at.dot(facing) / (0.9 + quirk.y * 0.17), 0).powi(12)
    total += weight
    outward += facing * weight
  }

  reach = total.pow(1.0 / 12)
  top = direction(rock.turn * 3) * 0.25
  (reach, Vec3.of(top.mix(outward / total, smoothstep(0.45, 0.7, reach)), 0.95).normalize_or_zero())
}

// Most are pale limestone, with some slate and some rusty sandstone among them.
fn mineral(kind: F32) -> Rgb {
  rgb(0.16, 0.18, 0.22)
    .mix(rgb(0.5, 0.5, 0.5), smoothstep(0, 0.7, kind))
    .mix(rgb(0.44, 0.34, 0.28), smoothstep(0.88, 1, kind))
}

fn first_spot(kind: F32) -> Vec2 { direction(kind * 700) * 0.3 }

// Lichen spreads in spots. The first is always on the rock's top, so every rock shows its hue.
fn with_lichen(bare: Rgb, lichen: F32, hue: Hue, kind: F32, mark: Vec2) -> Rgb {
  if hue == :bare { return bare }
  (broad, fine) = (noise((mark + kind * 200) * 1.7), noise((mark + kind * 200) * 6))
  from_first = (mark - first_spot(kind)).length()
  spots = (broad * 0.7 + fine * 0.3) * smoothstep(0, 0.7, from_first)
  shade = (0.35 + direction(kind * 500).x * 0.3 + fine * 0.35).powi(2)
  bare.mix(
    hue.deep.mix(hue.pale, shade),
    smoothstep(0, 0.08, saturate(lichen).pow(0.45) * 0.66 - spots),
  )
}

// It's like nothing that grows here, and ignores the light, so that it shows in the polar night.
const paint_color = rgb(0, 1.3, 2.4)

// A dab is across the rock's top from the first spot of lichen, so that both show.
pub fn dab_at(rock: Rock, at: Vec2, pixel: F32) -> Rgba {
  from_dab = at.rotate(direction(-rock.turn)) + first_spot(rock.kind) * 1.15
  inside = 0.36 + noise(from_dab * 3 + rock.kind * 90) * 0.12 - from_dab.length()
  color = (paint_color * 0.12).mix(paint_color, smoothstep(0, 0.12, inside))
  color.with_alpha(saturate(inside * rock.radius / pixel + 0.6))
}

// `at` runs from -1 to 1 across the shadow's own quad.
pub fn shadow(at: Vec2, depth: F32) -> Rgba {
  white.mix(rgb(0.32, 0.36, 0.5), smoothstep(1, 0.45, at.length()) * depth).opaque()
}
