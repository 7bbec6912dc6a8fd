// The ground as shaders see it, with the cells and the ticks both smoothed away.
import gpu
import graphics { Frame, Output, Sampler, Texture }
import math { tau }
import shading { Vec2, direction, exp, floor, mix, modulo, rgba, smoothstep }
import ../engine { Survey }
import ../rules/lattice { cell_count, row_height, size }

// These all run from 0 to 1. Moss is only for show, and the rules know nothing of it.
pub data Patch { frost: F32 = 0, water: F32 = 0, dome: F32 = 0, stoniness: F32 = 0, moss: F32 = 0 }
pub Patch is vector

// The latest survey.
type Goals {
  frost: gpu.Buffer<F32>,
  water: gpu.Buffer<F32>,
  dome: gpu.Buffer<F32>,
  stoniness: gpu.Buffer<F32>,
}

fn Goals.new(survey: Survey) -> Goals {
  Goals {
    frost: gpu.Buffer.of(survey.frost),
    water: gpu.Buffer.of(survey.water),
    dome: gpu.Buffer.of(survey.dome),
    stoniness: gpu.Buffer.of(survey.stoniness),
  }
}

// Moss takes hold on dry ground, and thins out where that's just damp enough to heave.
fn Goals.at(self, cell: Int) -> Patch {
  water = @water.items()[cell]
  Patch {
    frost: @frost.items()[cell],
    water,
    dome: @dome.items()[cell],
    stoniness: @stoniness.items()[cell],
    moss: smoothstep(0.14, 0.07, water),
  }
}

// The patches of the whole field, as two pictures that repeat.
pub type Maps { levels: Texture, moss: Texture }

pub fn Maps.at(self, place: Vec2) -> Patch {
  levels = @levels.sample(place / size)
  moss = @moss.sample(place / size).r
  Patch { frost: levels.r, water: levels.g, dome: levels.b, stoniness: levels.a, moss }
}

// The ground's height in cells. The stones lie on a low bank of gravel.
pub fn Maps.height(self, place: Vec2) -> F32 {
  levels = @levels.sample(place / size)
  levels.b * 5 + levels.a * 0.3
}

pub type Terrain { goals: Goals, patches: gpu.Buffer<Patch> }

pub fn Terrain.new(survey: Survey) -> Terrain {
  goals = Goals(survey)
  patches = gpu.Buffer.filled_by(cell_count, cell => goals.at(cell))
  Terrain { goals, patches }
}

pub fn Terrain.follow(edit self, survey: Survey) { @goals = Goals(survey) }

pub fn Terrain.ease(edit self, seconds: F32) {
  (quick, slow) = (1 - exp(-seconds * 4), 1 - exp(-seconds * 0.8))
  @patches.each((cell, edit patch) => {
    goal = @goals.at(cell)
    patch = Patch { ..blend(patch, goal, quick), moss: mix(patch.moss, goal.moss, slow) }
  })
}

// They last for this frame.
pub fn Terrain.maps(self, edit frame: Frame) -> Maps {
  maps = frame.render_to_textures(
    320,
    200,
    [:rgba16_float, :r8],
    sampler: Sampler { mipmaps: false },
    (edit pass) => {
      pass.fill_with_output(:replace, pixel => {
        patch = patch_at(@patches.items(), pixel.uv * size)
        around = mean_around(@patches.items(), pixel.uv * size)
        Output {
          color: rgba(patch.frost, rounded_water(patch, around), patch.dome, patch.stoniness),
          second: rgba(thinned_moss(patch, around), 0, 0, 0),
        }
      })
    },
  )

  Maps { levels: maps[0], moss: maps[1] }
}

// The mean of a small circle.
fn mean_around(patches: [Patch], place: Vec2) -> Patch {
  var total = Patch {}
  for step in 0..5 {
    total += patch_at(patches, place + direction(F32(step) * tau / 5) * 1.4)
  }

  total / 5
}

// Water gathers in hexagons, as the cells do, so this rounds their corners off. Only poured water
// gets near the top of its range, and that's round already.
fn rounded_water(here: Patch, around: Patch) -> F32 {
  mix(around.water, here.water, smoothstep(0.93, 0.95, here.water))
}

// Fresh water ends within a cell, which would cut the moss off like a knife. So in the open it
// thins out over a few cells. A wall is still a sharp edge.
fn thinned_moss(here: Patch, around: Patch) -> F32 {
  mix(
    mix(around.moss, here.moss, 0.15),
    here.moss,
    smoothstep(0.1, 0.5, here.stoniness + around.stoniness),
  )
}

// Blends the rows above and below a place.
fn patch_at(patches: [Patch], place: Vec2) -> Patch {
  row = place.y / row_height - place.x / size.x
  above = floor(row) * size.x + place.x
  blend(along_thread(patches, above), along_thread(patches, above + size.x), row - floor(row))
}

// Blends the two cells on either side of a cell number that needn't be whole.
fn along_thread(patches: [Patch], number: F32) -> Patch {
  before = modulo(floor(number) + 0.5, cell_count).to_int_clamped(0, cell_count - 1)
  blend(patches[before], patches[lattice.neighbor(before, :east)], number - floor(number))
}

fn blend(from: Patch, to: Patch, share: F32) -> Patch { from + (to - from) * share }
