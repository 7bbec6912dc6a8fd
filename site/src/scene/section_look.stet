// The picture of a cut: the season's sky, and under it the wall of the trench.
import browser
import gpu
import graphics { Frame, RenderPass }
import shading {
  Camera2d, Rgb, Vec2, abs, black, exp, mix, noise, rgb, saturate, sin, smoothstep, vec2,
}
import ../rules/cut { CutStone }
import ./grain { paving, rough }
import ./section { Column, Section }
import ./section_rocks
import ./sky { Sky, develop }

// These are shares of the picture's height, for ground that doesn't lean.
const level_surface: F32 = 0.42
const soil_floor: F32 = 0.95
const highest_dome: F32 = 0.36
const thickest_lens: F32 = 0.075

// The steepest slope takes this share of the height, and the rest is squeezed to fit.
const most_lean: F32 = 0.42

// `size` is in pixels. `lean` runs from -1 to 1, and is positive if the ground falls toward B.
pub data Layout { size: Vec2, lean: F32 }

pub fn Layout.new(size: Vec2, section: Section, tilt: Vec2) -> Layout {
  trench = section.cut.trench
  Layout { size, lean: tilt.dot(trench.b - trench.a) / trench.length() }
}

// The height in pixels that's left for the sky and the ground.
fn Layout.room(self) -> F32 { @size.y * (1 - abs(@lean) * most_lean) }

fn Layout.drop(self, along: F32) -> F32 {
  @size.y * most_lean * (abs(@lean) / 2 + @lean * (along - 0.5))
}

// The pixel at a depth in a column's soil, from 0 at its surface to 1 at its floor.
pub fn Layout.pixel_at(self, along: F32, column: Column, depth: F32) -> Vec2 {
  vec2(along * @size.x, @drop(along) + mix(surface_of(column), soil_floor, depth) * @room())
}

// Low domes are exaggerated most, so that any dome fits.
fn surface_of(column: Column) -> F32 { level_surface - highest_dome * (1 - exp(-column.dome * 3)) }

pub fn draw(section: Section, canvas: HTMLCanvasElement, tilt: Vec2, sky: Sky) {
  var frame = Frame.new(canvas)
  (width, size) = (frame.width, vec2(F32(frame.width), F32(frame.height)))
  layout = Layout(size, section, tilt)
  columns = gpu.Buffer.of(List.filled_by(width, x => section.column_at((F32(x) + 0.5) / size.x)))
  runs_backward = section.cut.trench.runs_backward()
  picture = frame.render_to_texture(width, frame.height, black.opaque(), (edit pass) => {
    pass.camera = Camera2d { top_left: Vec2.zero(), size }
    pass.fill(pixel => {
      // The grain belongs to the ground, so it's mirrored with it.
      forward: F32 = if runs_backward { -1 } else { 1 }
      at = vec2(
        (pixel.uv.x - 0.5) * forward * size.x,
        pixel.position_2d().y - layout.drop(pixel.uv.x),
      ) / layout.room()
      wander = (rough(at * vec2(3, 9)) - 0.5) * 0.07 * smoothstep(0.3, 0.6, at.y) * forward
      x = pixel.position_2d().x
      own = columns.items()[x.to_int_clamped(0, width - 1)]
      beside = columns.items()[(x + wander * layout.room()).to_int_clamped(0, width - 1)]
      column = Column { ..own, ice: beside.ice, is_damp: beside.is_damp }
      color_at(Spot { at, column, pixel: 1 / layout.room() }, sky)
    })

    draw_stones(section, edit pass, layout)
  })

  frame.render_to_screen(
    black,
    (edit pass) => pass.fill(pixel => develop(pixel.sample(picture, pixel.uv).rgb())),
  )
}

// About the width of a cell, unless that would fill the picture.
pub fn Layout.stone_scale(self, section: Section) -> F32 {
  min(@size.x / section.cut.trench.length(), @room() * 0.13)
}

// Stones lie high and low by turns, so that none hides the next.
pub fn Layout.stone_middle(self, section: Section, k: Int) -> Vec2 {
  cores = section.cut.cores
  along = cores[k].crossing.middle()
  turn = if section.cut.trench.runs_backward() { cores.size - 1 - k } else { k }
  sunk: F32 = if turn % 2 == 0 { -0.3 } else { 0.45 }
  @pixel_at(along, section.column_at(along), 0) + vec2(0, sunk * @stone_scale(section))
}

fn draw_stones(section: Section, edit pass: RenderPass, layout: Layout) {
  var stones = List<(CutStone, Vec2)>()
  for k, core in section.cut.cores {
    if core.stone is some(stone) { stones.push((stone, layout.stone_middle(section, k))) }
  }

  section_rocks.draw(stones, edit pass, layout.stone_scale(section))
}

// `at` has the lean taken out. Both it and the width of a `pixel` are in heights of the picture.
data Spot { at: Vec2, column: Column, pixel: F32 }

// How much of this pixel is past an edge.
fn Spot.past(self, distance: F32) -> F32 { saturate(distance / @pixel + 0.5) }

fn color_at(spot: Spot, sky: Sky) -> Rgb {
  below = spot.at.y - surface_of(spot.column)
  ground = spot.turf(spot.wall(), below, sky)
  spot.air(sky).mix(ground, spot.past(below + spot.tufts()))
}

// The sky, with far hills along its foot, and the aurora in winter.
fn Spot.air(self, sky: Sky) -> Rgb {
  (x, y) = (@at.x, @at.y)
  horizon =
    rgb(0.8, 0.95, 1.05).mix(rgb(1.5, 0.8, 0.4), sky.autumn).mix(rgb(0.08, 0.13, 0.28), sky.winter)
  zenith = rgb(0.12, 0.3, 0.7).mix(rgb(0.01, 0.02, 0.07), sky.winter)
  clouds = smoothstep(0.5, 0.9, rough(vec2(x * 1.2 - sky.time * 0.03, y * 7))) * (1 - sky.winter)
  curtain = smoothstep(0.16, 0, abs(y - 0.1 - sin(x * 2.3 + sky.time * 0.5) * 0.07))
    * rough(vec2(x * 12 + sky.time * 0.6, y)).powi(2)
  heavens = zenith.mix(horizon, smoothstep(-0.15, 0.42, y)).mix(horizon * 1.4, clouds * 0.6)
    + rgb(0.03, 0.9, 0.35) * (curtain * sky.winter * sky.snow)
  ridge = 0.4 - rough(vec2(x * 1.3, 4.5)) * 0.3
  heavens.mix(horizon.mix(zenith, 0.6) * (0.3 + (y - ridge) * 1.6), @past(y - ridge) * 0.85)
}

// How far the moss stands above the soil. It grows where the field's does.
fn Spot.tufts(self) -> F32 {
  @mossiness() * (0.006 + noise(vec2(@at.x * 70, 0.5)) * 0.022)
}

fn Spot.mossiness(self) -> F32 { smoothstep(0.12, 0.08, @column.water) }

fn Spot.turf(self, wall: Rgb, below: F32, sky: Sky) -> Rgb {
  moss = rgb(0.1, 0.2, 0.03).mix(rgb(0.4, 0.1, 0.03), saturate((sky.autumn + sky.winter) * 1.3))
  top = (wall * 1.7 + 0.03).mix(moss * (0.6 + noise(@at * 90)), @mossiness())
  wall.mix(top.mix(rgb(1.1, 1.25, 1.5), min(sky.snow, @column.frost * 3)), @past(0.012 - below))
}

// It's lit the same all year, so that the key's colors hold.
fn Spot.wall(self) -> Rgb {
  thickness = soil_floor - surface_of(@column)
  depth = (@at.y - surface_of(@column)) / thickness
  into_frost = (depth - @column.thawed) * thickness
  frozen = saturate(@past(into_frost) - @past(into_frost - @column.frost * thickness))
  soil = @soil().mix(@frozen_soil(), frozen) * @grain(depth)
  bedrock = rgb(0.03, 0.028, 0.03) * (0.5 + rough(@at * vec2(9, 30)))
  @with_ice(soil, depth, thickness).mix(bedrock, @past(@at.y - soil_floor))
}

// Beds of silt, with grit and pebbles in them. It's about 1 on the average.
fn Spot.grain(self, depth: F32) -> F32 {
  beds = rough(vec2(@at.x * 1.5, depth * 9))
  grit = paving(@at * 26)
  pebble = smoothstep(0.4, 0.28, grit.offset.length()) * smoothstep(0.72, 0.76, grit.luck)
  0.66 + beds * 0.6 + noise(@at * 110) * 0.24 - depth * 0.3 + pebble * (0.25 - grit.offset.y * 1.8)
}

// Dry soil is pale. Damp soil is dark, and darker the wetter it is.
fn Spot.soil(self) -> Rgb {
  if not @column.is_damp { return rgb(0.62, 0.44, 0.23) }
  rgb(0.19, 0.105, 0.055).mix(rgb(0.085, 0.048, 0.03), smoothstep(0.1, 0.7, @column.water))
}

// It's blue and shot with needles, and still darker where it's damp.
fn Spot.frozen_soil(self) -> Rgb {
  color = if @column.is_damp { rgb(0.085, 0.175, 0.36) } else { rgb(0.33, 0.49, 0.78) }
  needles = max(
    noise(@at.rotate(vec2(0.8, 0.6)) * vec2(95, 16)),
    noise(@at.rotate(vec2(0.6, -0.8)) * vec2(95, 16)),
  )
  color * (0.85 + smoothstep(0.65, 0.95, needles) * 0.6)
}

// The ice lies in three lenses, one above another.
fn Spot.with_ice(self, soil: Rgb, depth: F32, thickness: F32) -> Rgb {
  var color = soil
  for lens in 1..=3 {
    middle = 0.08 + F32(lens) * 0.23 + (noise(vec2(@at.x * 4, F32(lens) * 7)) - 0.5) * 0.08
    half = @column.ice * thickest_lens / 2 * (0.65 + noise(vec2(@at.x * 7, F32(lens) * 5)) * 0.6)
    offset = (depth - middle) * thickness
    ice = rgb(2.2, 2.6, 2.8).mix(rgb(0.8, 1.4, 1.9), smoothstep(-0.01, 0.035, offset))
    color = color.mix(
      ice * (0.75 + noise(@at * vec2(90, 12)) * 0.5),
      @past(offset + half) - @past(offset - half),
    )
  }

  color
}
