// Purple saxifrage and mountain avens. They have fixed places, and open in summer wherever there's
// moss for them.
import gpu
import graphics { RenderPass }
import shading { Quad, Rgba, Vec2, Vec3, cos, direction, random, rgb, saturate, smoothstep, vec2 }
import ../rules/lattice
import ./camera { Camera }
import ./sky { Sky }
import ./terrain { Maps }

pub data Flower { place: Vec2, luck: F32, is_saxifrage: Bool }

const clumps = 260
const flowers_in_clump = 7

pub fn sown() -> List<Flower> {
  List.filled_by(clumps * flowers_in_clump, number => {
    (clump, rank) = (number / flowers_in_clump, F32(number % flowers_in_clump))
    middle = vec2(random(2 * clump), random(2 * clump + 1)) * lattice.size
    luck = random(number + 1000)
    Flower {
      place: middle + direction(F32(number) * 2.4) * rank.sqrt() * (0.4 + luck * 0.45),
      luck,
      is_saxifrage: clump % 4 != 0,
    }
  })
}

pub fn draw(
  flowers: gpu.Buffer<Flower>,
  edit pass: RenderPass,
  camera: Camera,
  maps: Maps,
  sky: Sky,
) {
  pass.draw_quads(
    flowers,
    :alpha,
    flower => Quad.square(camera.nearest(flower.place), flower.radius(maps, sky)),
    (pixel, flower) => flower.color_at(pixel.uv * 2 - 1, pixel.position_2d(), sky),
  )
}

fn Flower.radius(self, maps: Maps, sky: Sky) -> F32 {
  patch = maps.at(@place)
  room = smoothstep(0.6, 0.9, patch.moss - patch.stoniness)
  (0.45 - @luck * 0.15) * room * smoothstep(0, 0.4, sky.summer - 0.2 - @luck * 0.4)
}

fn Flower.color_at(self, at: Vec2, place: Vec2, sky: Sky) -> Rgba {
  outline = 0.78 + cos(at.y.atan2(at.x) * 5 + @luck * 40) * 0.2
  petal = if @is_saxifrage { rgb(0.62, 0.07, 0.5) } else { rgb(0.9, 0.88, 0.75) }
  color = petal.mix(rgb(0.8, 0.5, 0.05), smoothstep(0.32, 0.2, at.length()))
  light = sky.light(place, Vec3.of(at * -0.5, 1).normalize_or_zero(), 1)
  (color * light).with_alpha(saturate((outline - at.length()) * 0.4 / sky.pixel + 0.5))
}
