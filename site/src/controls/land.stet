// The controls for the lie of the land: a dish that tilts it, and a slider for the rain.
import icons { Icon }
import shading { vec2 }
import ../rules/ground { Rain, Setting }
import ../rules/slope { Slope, steepest }
import ./dial { Dial }

pub var setting = Setting {}
pub live tilt = vec2(F32(@setting.slope.x), F32(@setting.slope.y)) / steepest

// The ball can go this far from the middle, in percent of the dish's width.
const travel = 38

// Close to the middle, the ball settles there, so that it's easy to make the ground flat again.
fn slope_toward(x: F64, y: F64) -> Slope {
  steepness = x.hypot(y)
  if steepness < 12 { return Slope {} }
  scale = min(steepest / steepness, 1.0)
  Slope {
    x: (x * scale).round().to_int_clamped(-steepest, steepest),
    y: (y * scale).round().to_int_clamped(-steepest, steepest),
  }
}

expect slope_toward(5.0, -5.0) == Slope {}
expect slope_toward(30.0, -40.0) == Slope { x: 30, y: -40 }
expect slope_toward(-300.0, 400.0) == Slope { x: -60, y: 80 }

// One press of an arrow. x and y are each -1, 0 or 1.
pub fn nudge(x: Int, y: Int) { @setting.slope = nudged(@setting.slope, x, y) }

const step = 25

fn nudged(slope: Slope, x: Int, y: Int) -> Slope {
  slope_toward(F64(stepped(slope.x, x)), F64(stepped(slope.y, y)))
}

// A step stops at level. Otherwise a ball that's between steps could only jump over it.
fn stepped(grade: Int, way: Int) -> Int {
  next = grade + way * step
  if grade * next < 0 { 0 } else { next }
}

fn describe(slope: Slope) -> Text {
  degrees = F64(slope.x).hypot(F64(slope.y)) / 5
  if degrees == 0 { "Flat" } else { "{degrees.to_fixed(0)}° slope" }
}

table describe_rain(rain: Rain) -> Str {
  0       => "No rain"
  1..=33  => "Light rain"
  34..=66 => "Moderate rain"
  else    => "Heavy rain"
}

fn follow(event: PointerEvent) {
  scale = steepest / (max(event.width, 1.0) * travel / 100)
  @setting.slope =
    slope_toward((event.x - event.width / 2) * scale, (event.y - event.height / 2) * scale)
}

pub view Land() {
  <section class="land" aria-label="Land">
    <Dial
      class="dish"
      data-tip="Drag the ball downhill to tilt the ground"
      on.grab={follow(value)}
      on.drag={follow(value)}
    >
      <small class.above={@setting.slope.y > 0}>{describe(@setting.slope)}</small>
      <span
        class="ball"
        style.left="{50 + F64(@setting.slope.x * travel) / steepest}%"
        style.top="{50 + F64(@setting.slope.y * travel) / steepest}%"
      ></span>
    </Dial>
    <label class="bar" data-tip="More rain joins the rings into a net">
      <small>{describe_rain(@setting.rain)}</small>
      <Icon name={icons.cloud_rain}/>
      <input
        type="range"
        aria-label="Rain"
        min="0"
        max="100"
        value={edit @setting.rain}
        on.keydown={if event.key.starts_with("Arrow") { event.stop_propagation() }}
      />
    </label>
  </section>
}
