// How the fox and its paw prints are drawn. Its body is a few blobs that run together.
import gpu
import graphics { RenderPass }
import shading {
  Quad, Rgb, Rgba, Vec2, Vec3, abs, direction, exp, noise, rgb, sign, sin, smoothstep, vec2, vec4,
  white,
}
import ./camera { Camera }
import ./fox { Fox, print_count }
import ./sky { Sky }

// `bend` curves the spine, `step` swings the legs, and `wag` swings the tail.
data Pose { place: Vec2, heading: F32, bend: F32, step: F32, wag: F32 }

data Print { place: Vec2, depth: F32 }

const half_size = 7

pub fn draw_prints(fox: Fox, edit pass: RenderPass, camera: Camera, sky: Sky) {
  newest_first = fox.prints.reversed()
  prints = List.filled_by(newest_first.size, age => Print {
    place: newest_first[age],
    depth: (1 - F32(age) / print_count) * smoothstep(0.5, 0.9, sky.snow),
  })

  pass.draw_quads(
    gpu.Buffer.of(prints),
    :multiply,
    print => Quad.square(camera.nearest(print.place), 0.45),
    (pixel, print) => shade(smoothstep(0.5, 0.2, (pixel.uv - 0.5).length()) * print.depth),
  )
}

pub fn draw(fox: Fox, edit pass: RenderPass, camera: Camera, sky: Sky) {
  poses = gpu.Buffer.of([pose_of(fox, sky.time)])
  pass.draw_quads(
    poses,
    :multiply,
    pose => Quad.square(camera.nearest(pose.place) - sky.sunward.xy() / sky.sunward.z, half_size),
    (pixel, pose) => shade(smoothstep(0.1, 0.5, pose.fullness(pose.own(pixel.uv)))),
  )
  pass.draw_quads(
    poses,
    :alpha,
    pose => Quad.square(camera.nearest(pose.place), half_size),
    (pixel, pose) => pose.color_at(pixel.uv, pixel.position_2d(), sky),
  )
}

fn shade(depth: F32) -> Rgba { white.mix(rgb(0.25, 0.3, 0.45), depth).opaque() }

fn pose_of(fox: Fox, time: F32) -> Pose {
  Pose {
    place: fox.place,
    heading: fox.heading,
    bend: fox.swerve.clamp(-1.5, 1.5) * 0.05,
    step: sin(fox.paces * 2) * min(fox.speed / 6, 1),
    wag: sin(time * 3) * 0.22,
  }
}

// A point of the quad, as it would be on a straight fox that faced east.
fn Pose.own(self, uv: Vec2) -> Vec2 {
  at = ((uv * 2 - 1) * half_size).rotate(direction(-@heading))
  vec2(at.x, at.y - @bend * at.x * at.x - @wag * min(at.x + 1.8, 0))
}

// The outline is where this falls to 0.35.
fn Pose.fullness(self, at: Vec2) -> F32 {
  (side, swing) = (vec2(at.x, abs(at.y)), @step * sign(at.y) * 0.7)
  body = blob(at, vec2(0, 0), vec2(1.95, 1))
  head = blob(at, vec2(2.45, 0), vec2(0.85, 0.85)) + blob(at, vec2(3.4, 0), vec2(0.6, 0.3)) * 0.7
  ears = blob(side, vec2(2.5 - side.y * 0.5, 0.85), vec2(0.33, 0.5))
  tail = blob(at, vec2(-3.6, 0), vec2(1.85, 0.8))
  paws = blob(side, vec2(1.1 + swing, 0.8), vec2(0.4, 0.2))
    + blob(side, vec2(-1.3 - swing, 0.8), vec2(0.45, 0.22))
  vec4(body, head, tail, ears * 0.7 + paws * 0.6).map(part => part * part).length().sqrt()
}

fn blob(at: Vec2, center: Vec2, radii: Vec2) -> F32 {
  exp(-((at - center) / radii).length_squared())
}

fn Pose.color_at(self, uv: Vec2, place: Vec2, sky: Sky) -> Rgba {
  at = @own(uv)
  here = @fullness(at)
  beside = vec2(@fullness(@own(uv + vec2(0.01, 0))), @fullness(@own(uv + vec2(0, 0.01))))
  normal = Vec3.of((beside - here) * -7, 1).normalize_or_zero()
  fur = noise(at * vec2(2, 11))
  color = coat(at, sky) * (0.85 + fur * 0.3) * (sky.light(place, normal, 1) + sky.winter * 0.5)
  color.with_alpha(smoothstep(0.3, 0.4, here + (fur - 0.5) * 0.08))
}

// It's brown with cream flanks in summer, and turns white with the snow.
fn coat(at: Vec2, sky: Sky) -> Rgb {
  side = vec2(at.x, abs(at.y))
  pale = max(smoothstep(0.5, 1.2, side.y), smoothstep(-4, -4.8, at.x))
  summer = rgb(0.3, 0.13, 0.05).mix(rgb(0.72, 0.55, 0.34), pale)
  nose_and_eyes =
    blob(at, vec2(3.82, 0), vec2(0.17, 0.17)) + blob(side, vec2(2.95, 0.29), vec2(0.11, 0.08))
  in_ears = blob(side, vec2(2.12, 0.85), vec2(0.17, 0.26))
  darkness = max(smoothstep(0.25, 0.5, nose_and_eyes) * 0.97, in_ears * 0.7)
  summer.mix(rgb(1.1, 1.05, 0.98), smoothstep(0.1, 0.6, sky.snow)) * (1 - darkness)
}
