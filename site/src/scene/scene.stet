// All that's drawn. It follows the field and never changes it, so it can be made again whenever the
// browser takes the GPU away.
import browser
import graphics { Frame }
import shading { Rgb, black, exp, mix, smoothstep, transparent }
import ../engine { Engine }
import ./camera { Camera }
import ./cursor { Cursor }
import ./rocks { Rocks }
import ./sky { Sky }
import ./soil
import ./terrain { Terrain }

// `blur` goes from 0 to 1 as the years fly by too fast to show each season.
pub type Scene { rocks: Rocks, terrain: Terrain, time: F64 = 0.0, blur: F32 = 0 }

pub fn Scene.new(engine: Engine) -> Scene {
  Scene { rocks: Rocks(engine.stones()), terrain: Terrain(engine.survey()) }
}

// Call this when the field has changed.
pub fn Scene.follow(edit self, engine: Engine) {
  @rocks.follow(engine.stones())
  @terrain.follow(engine.survey())
}

pub fn Scene.step(edit self, seconds: F32, years_a_second: F32) {
  @blur = mix(@blur, smoothstep(0.15, 0.5, years_a_second), 1 - exp(-seconds * 3))
  @time += seconds
  @rocks.glide(seconds)
  @terrain.ease(seconds)
}

pub fn Scene.draw(self, canvas: HTMLCanvasElement, camera: Camera, years: F64, cursor: Cursor?) {
  var frame = Frame.new(canvas)
  view = camera.view()
  sky = Sky(F32(years - years.floor()), @blur, F32(@time), view.size.y / F32(frame.height))
  maps = @terrain.maps(edit frame)
  picture = frame.render_to_texture(frame.width, frame.height, transparent, (edit pass) => {
    pass.camera = view
    pass.fill(pixel => soil.color_at(pixel.position_2d(), maps, sky))
    @rocks.draw(edit pass, camera, sky)
    if cursor is some(shown) { shown.draw(edit pass, sky) }
  })

  frame.render_to_screen(black, (edit pass) => pass.fill(pixel => {
    vignette = 1.1 - (pixel.uv - 0.5).length_squared() * 0.7
    downhill = 1 - camera.tilt.dot(pixel.uv - 0.5) * 0.6
    develop(pixel.sample(picture, camera.seen_at(pixel.uv)).rgb() * vignette * downhill)
  }))
}

// Deepens the shadows, and lets bright light fade to white without clipping.
fn develop(light: Rgb) -> Rgb {
  light.map(amount => (1 - exp(-1.6 * max(amount, 0))).pow(1.25))
}
