// The color of the ground: mud on the domes, moss between them, and the water, frost and snow that
// cover both in their seasons.
import shading { Rgb, Vec2, Vec3, mix, noise, rgb, saturate, sin, smoothstep, vec2 }
import ./grain { Piece, paving, rough }
import ./sky { Sky }
import ./terrain { Maps, Patch }

// `lean` is the way that a surface faces, as seen from above.
data Surface { color: Rgb, lean: Vec2 }

fn Surface.under(self, top: Surface, cover: F32) -> Surface {
  Surface { color: @color.mix(top.color, cover), lean: @lean.mix(top.lean, cover) }
}

// What every layer needs to know. `coarse` and `fine` are noise, from 0 to 1. `piece` is a plate of
// mud or a cushion of moss.
data Spot { place: Vec2, patch: Patch, coarse: F32, fine: F32, piece: Piece }

pub fn color_at(place: Vec2, maps: Maps, sky: Sky) -> Rgb {
  (coarse, fine) = (rough(place * 0.22), rough(place * 2.6))
  piece = paving(place * 0.65 + vec2(coarse, fine * 0.35))
  spot = Spot { place, patch: maps.at(place), coarse, fine, piece }
  surface = spot.mud(sky)
    .under(spot.moss(sky), spot.moss_cover())
    .under(spot.hoar(), spot.hoar_cover() * sky.hoar)
    .under(spot.snow(), spot.snow_cover(sky))

  normal = Vec3.of(surface.lean + lean_of_ground(place, maps), 1).normalize_or_zero()
  in_the_open = 1 - maps.at(place + sky.sunward.xy() * 1.3).stoniness * 0.6
  lit = surface.color * sky.light(place, normal, in_the_open) * (1 - spot.patch.stoniness * 0.5)
  spot.under_meltwater(lit, sky)
}

fn lean_of_ground(place: Vec2, maps: Maps) -> Vec2 {
  (across, down) = (vec2(1, 0), vec2(0, 1))
  vec2(
    maps.height(place - across) - maps.height(place + across),
    maps.height(place - down) - maps.height(place + down),
  ) / 2
}

// Mud is darkest where it's wettest. In summer it dries paler, and cracks.
fn Spot.mud(self, sky: Sky) -> Surface {
  dryness = saturate(sky.summer + sky.autumn * 0.7)
  crack =
    smoothstep(0.05 + sky.pixel * 0.6, 0.01, @piece.edge) * dryness * smoothstep(0.2, 0.6, @coarse)
  clay = rgb(0.175, 0.125, 0.082).mix(rgb(0.07, 0.048, 0.037), smoothstep(0.1, 0.8, @patch.water))
  shade = 0.5 + dryness * 0.3 + @fine * 0.3 + @piece.luck * 0.1
  Surface { color: clay * (shade * (1 - crack * 0.6)), lean: @piece.offset * (0.14 * dryness) }
}

// Moss grows in cushions, which turn gold and crimson in the autumn.
fn Spot.moss(self, sky: Sky) -> Surface {
  hue = smoothstep(0.25, 0.8, @coarse * 0.75 + @piece.luck * 0.25)
  straw = smoothstep(0.55, 1, noise(@place * 0.07) * 0.75 + @piece.luck * 0.3)
  leaves = noise(@place * 7 + @piece.offset * 5)
  green =
    rgb(0.012, 0.048, 0.028).mix(rgb(0.085, 0.13, 0.022), hue).mix(rgb(0.17, 0.135, 0.03), straw)
  turned = rgb(0.17, 0.022, 0.018).mix(rgb(0.27, 0.15, 0.02), hue)
  color = green.mix(turned, saturate((sky.autumn + sky.winter) * 1.6 - @piece.luck * 0.6))
  Surface {
    color: color * (0.3 + @fine * 0.7 + leaves * 0.45 + smoothstep(0, 0.45, @piece.edge) * 0.25),
    lean: @piece.offset * smoothstep(0, 0.3, @piece.edge) * 0.8,
  }
}

// Where the moss thins out in the open, mud creeps between its cushions and into the hollows.
fn Spot.moss_cover(self) -> F32 {
  fringe = saturate(@patch.moss * (1 - @patch.moss) * 6) * smoothstep(0.4, 0, @patch.stoniness)
  cushion = (@piece.luck - 0.5) * 0.45 + (min(@piece.edge, 0.5) - 0.25) * 0.6 - @hollow() * 1.5
  moss = @patch.moss + (@fine + @coarse - 1) * 0.6 + cushion * fringe
  smoothstep(0.4 - fringe * 0.2, 0.6 + fringe * 0.2, moss)
}

fn Spot.hoar(self) -> Surface {
  Surface { color: rgb(0.5, 0.72, 1) * (0.45 + noise(@place * 9) * 0.9), lean: Vec2.zero() }
}

// Hoar shows where the frost has got to, so it can be seen creeping out from the stones.
fn Spot.hoar_cover(self) -> F32 {
  smoothstep(0.1, 0.36, @patch.frost * (0.45 + @fine * 1.1)) * 0.6
}

fn Spot.snow(self) -> Surface {
  ripple = sin(@place.dot(vec2(1.3, 0.7)) + @coarse * 16)
  Surface { color: rgb(0.8, 0.86, 0.94), lean: vec2(0.07, 0.04) * ripple + (@fine - 0.5) * 0.1 }
}

// Snow lies on frozen ground, and the wind sweeps it off the tops of the domes.
fn Spot.snow_cover(self, sky: Sky) -> F32 {
  depth = min(sky.snow, @patch.frost * 3)
  smoothstep(0, 0.25, depth * 1.25 - @patch.dome * 2.1 - @coarse * 0.5 - @fine * 0.15)
}

// The mud has hollows and hummocks, which give a pool its bays and points. It's 0 on the average.
fn Spot.hollow(self) -> F32 {
  (broad, small) = (noise(@place.rotate(vec2(0.6, 0.8)) * 0.36 + 53), noise(@place * 0.8 + 11))
  (broad - 0.5) * 0.48 + (small - 0.5) * 0.2 + (@fine - 0.5) * 0.08
}

// For a while after the thaw, water stands in the middle of each ring and mirrors the sky. In other
// seasons it only stands where it has just been poured.
fn Spot.under_meltwater(self, bed: Rgb, sky: Sky) -> Rgb {
  brim = mix(0.95, 0.485, sky.melt)
  depth = @patch.water * (1 + @hollow() * sky.melt) - brim
  ripples = noise(@place * vec2(0.7, 1.8) + vec2(@coarse * 4, sky.time * 0.9))
  clouds = smoothstep(0.35, 0.9, noise(@place * 0.13 - sky.time * 0.12) * 0.7 + ripples * 0.22)
  mirrored = sky.skylight * rgb(0.05, 0.3, 0.42).mix(rgb(1, 1.35, 1.3), clouds)
  wet_shore = bed * (1 - smoothstep(-0.08, 0, depth) * 0.4)
  wet_shore.mix(mirrored, smoothstep(0, 0.015, depth) * (0.4 + smoothstep(0, 0.2, depth) * 0.45))
}
