// The light and the look of the season. Everything is lit by this, so that it seems one place.
import math { tau }
import shading {
  Rgb, Vec2, Vec3, abs, cos, direction, exp, fract, noise, rgb, saturate, sin, smoothstep, vec2,
}

// `sunward` points at the sun, and `skylight` is what reaches the shade. Each season's share runs
// from 0 to 1, and so do the `hoar` on frozen ground, the `snowfall`, the lying `snow` and the
// `melt` that it leaves. `time` is in seconds, and `pixel` is the width of a pixel in cells.
pub data Sky {
  sunward: Vec3,
  sunlight: Rgb,
  skylight: Rgb,
  autumn: F32,
  winter: F32,
  summer: F32,
  hoar: F32,
  snowfall: F32,
  snow: F32,
  melt: F32,
  time: F32,
  pixel: F32,
}

pub Sky is vector

const high_summer = 0.82

// `phase` goes from 0 to 1 in a year, from the first frost. Seasons that flew by would make the
// screen flash, so `blur` fades them into a steady summer.
pub fn Sky.new(phase: F32, blur: F32, time: F32, pixel: F32) -> Sky {
  sky_in(phase, time, pixel) * (1 - blur * 0.97) + sky_in(high_summer, time, pixel) * (blur * 0.97)
}

fn sky_in(phase: F32, time: F32, pixel: F32) -> Sky {
  (autumn, winter) = (nearness(phase, 0), nearness(phase, 0.29))
  summer = nearness(phase, 0.8)
  bearing = direction(-2.3 + cos(phase * tau) * 0.5)
  Sky {
    sunward: Vec3.of(bearing, 0.7 + summer * 0.25 - winter * 0.2).normalize_or_zero(),
    sunlight: rgb(1.9, 1.7, 1.35)
      .mix(rgb(2.3, 1.6, 0.95), autumn)
      .mix(rgb(0.34, 0.36, 0.5), winter),
    skylight: rgb(0.3, 0.37, 0.5).mix(rgb(0.045, 0.1, 0.27), winter),
    autumn,
    winter,
    summer,
    hoar: smoothstep(0.48, 0.36, phase),
    snowfall: nearness(phase, 0.24),
    snow: smoothstep(0.14, 0.34, phase) * smoothstep(0.74, 0.52, phase),
    melt: smoothstep(0.54, 0.68, phase) * smoothstep(0.97, 0.7, phase),
    time,
    pixel,
  }
}

fn nearness(phase: F32, peak: F32) -> F32 {
  smoothstep(0.22, 0.04, abs(fract(phase - peak + 0.5) - 0.5))
}

// The light on a surface. `openness` is 0 in full shadow.
pub fn Sky.light(self, place: Vec2, normal: Vec3, openness: F32) -> Rgb {
  sun = saturate(normal.dot(@sunward)) * openness * @through_clouds(place)
  @sunlight * sun + (@skylight + @aurora(place)) * (0.45 + normal.z * 0.55)
}

fn Sky.through_clouds(self, place: Vec2) -> F32 {
  1 - 0.45 * smoothstep(0.5, 0.85, noise(place * 0.016 + vec2(-0.05, 0.02) * @time))
}

// In the polar night, curtains of green and violet light sweep over the snow.
fn Sky.aurora(self, place: Vec2) -> Rgb {
  sway = sin(place.x * 0.045 + @time * 0.5) + sin(place.x * 0.11 - @time * 0.8) * 0.35
  across = place.y * 0.075 + place.x * 0.02 + sway + @time * 0.25
  green = rgb(0, 0.34, 0.08) * smoothstep(0, 1, sin(across)).powi(2)
  violet = rgb(0.11, 0, 0.1) * smoothstep(0.2, 1, sin(across + 1.7))
  (green + violet) * @winter * @snow
}

// Deepens the shadows, and lets bright light fade to white without clipping.
pub fn develop(light: Rgb) -> Rgb {
  light.map(amount => (1 - exp(-1.6 * max(amount, 0))).pow(1.25))
}
