// All that's drawn. It follows the field and never changes it, so it can be made again whenever the
// browser takes the GPU away.
import browser
import gpu
import graphics { Frame }
import shading { black, exp, mix, smoothstep, transparent }
import ../engine { Engine }
import ../rules/cut { Cut }
import ../rules/paint { Trail }
import ../rules/trench { Trench }
import ./camera { Camera }
import ./cursor { Cursor }
import ./field_rocks
import ./flowers { Flower }
import ./fox { Fox }
import ./fox_look
import ./rocks { Rocks }
import ./section { Section }
import ./section_look
import ./sky { Sky, develop }
import ./soil
import ./terrain { Terrain }
import ./trails
import ./trench_look
import ./weather { Weather }

// What the controls say about a frame. `phase` is the time of year and `rain` is the slider, both
// from 0 to 1. `draft` is the trench that a drag would lay if it ended now.
pub data Outlook {
  camera: Camera,
  cursor: Cursor?,
  phase: F32,
  years_a_second: F32,
  rain: F32,
  cut: Cut? = none,
  draft: Trench? = none,
}

// `blur` goes from 0 to 1 as the years fly by too fast to show each season.
pub type Scene {
  rocks: Rocks,
  trails: List<Trail>,
  terrain: Terrain,
  flowers: gpu.Buffer<Flower>,
  weather: Weather,
  fox: Fox = Fox(),
  section: Section? = none,
  time: F64 = 0.0,
  blur: F32 = 0,
}

pub fn Scene.new(engine: Engine) -> Scene {
  Scene {
    rocks: Rocks(engine.stones()),
    trails: engine.trails(),
    terrain: Terrain(engine.survey()),
    flowers: gpu.Buffer.of(flowers.sown()),
    weather: Weather(),
  }
}

// Call this when the field or its paint has changed.
pub fn Scene.follow(edit self, engine: Engine) {
  @rocks.follow(engine.stones())
  @trails = engine.trails()
  @terrain.follow(engine.survey())
}

pub fn Scene.step(edit self, seconds: F32, outlook: Outlook) {
  @blur = mix(@blur, smoothstep(0.15, 0.5, outlook.years_a_second), 1 - exp(-seconds * 3))
  @time += seconds
  @fox.step(seconds, outlook.cursor?.place)
  @rocks.glide(seconds)
  @terrain.ease(seconds)
  @section = outlook.cut.map(cut => {
    var section = @section else Section(cut)
    section.follow(cut, seconds)
    section
  })
}

pub fn Scene.draw_cut(self, canvas: HTMLCanvasElement, outlook: Outlook) {
  section = @section else return
  section_look.draw(section, canvas, outlook.camera.tilt, Sky(outlook.phase, @blur, F32(@time), 1))
}

pub fn Scene.draw(self, canvas: HTMLCanvasElement, outlook: Outlook) {
  var frame = Frame.new(canvas)
  camera = outlook.camera
  view = camera.view()
  sky = Sky(outlook.phase, @blur, F32(@time), view.size.y / F32(frame.height))
  maps = @terrain.maps(edit frame)
  picture = frame.render_to_texture(frame.width, frame.height, transparent, (edit pass) => {
    pass.camera = view
    pass.fill(pixel => soil.color_at(pixel.position_2d(), maps, sky))
    fox_look.draw_prints(@fox, edit pass, camera, sky)
    flowers.draw(@flowers, edit pass, camera, maps, sky)
    field_rocks.draw(@rocks, edit pass, camera, sky)
    painted = @trails.map(trail => trail.stone)
    field_rocks.draw_painted(@rocks, painted, edit pass, camera, sky)
    trails.draw(@trails, edit pass, camera)
    field_rocks.draw_dabs(@rocks, painted, edit pass, camera, sky)
    fox_look.draw(@fox, edit pass, camera, sky)
    @weather.draw(edit pass, camera, sky, outlook.rain)
    if outlook.cursor is some(shown) { shown.draw(edit pass, sky) }
    if outlook.cut is some(cut) { trench_look.draw(cut.trench, edit pass, camera, 1) }
    if outlook.draft is some(draft) { trench_look.draw(draft, edit pass, camera, 0.5) }
  })

  frame.render_to_screen(black, (edit pass) => pass.fill(pixel => {
    vignette = 1.1 - (pixel.uv - 0.5).length_squared() * 0.7
    downhill = 1 - camera.tilt.dot(pixel.uv - 0.5) * 0.6
    develop(pixel.sample(picture, camera.seen_at(pixel.uv)).rgb() * vignette * downhill)
  }))
}
