// The wheel of the seasons, which makes one turn in a year. It's a flywheel on a ratchet, so a hand
// can spin it forward but nothing turns it back.
import math { tau }

// Speeds are in years a second. The top one is as much as the rules can comfortably keep up with.
const top_speed = 1.5

// How the wheel turns when it's left alone.
pub table Pace | speed: F64 | label: Str {
  still        | 0.0        | "Pause"
  gentle       | 1.0 / 24.0 | "Play"
  fast         | 1.0        | "Hurry"
}

// A coasting wheel never quite stops, so a paused one counts as standing below this speed.
const standing_speed = Pace.gentle.speed / 10

pub table Season | label: Str {
  autumn         | "Autumn"
  winter         | "Winter"
  spring         | "Spring"
  summer         | "Summer"
}

// A press is only a click until it has been more than this many pixels from where it came down.
const click_slack = 4.0

// The radius of the dark middle that calendar.css leaves inside the rim, over the wheel's width.
const middle_share = 0.46 * 0.615

// A hand on the wheel. x and y stay at the press until it's dragging. All lengths are in pixels.
data Hold { x: F64, y: F64, middle_radius: F64, is_dragging: Bool = false }

// How far clockwise a straight move goes round the hub, in turns. One that touches the middle
// counts for nothing, even if it's so quick that both of its ends are outside.
fn Hold.turn_to(self, x: F64, y: F64) -> F64 {
  (dx, dy) = (x - @x, y - @y)
  if dx == 0 and dy == 0 { return 0.0 }
  nearest = (-(@x * dx + @y * dy) / (dx * dx + dy * dy)).clamp(0.0, 1.0)
  if (@x + nearest * dx).hypot(@y + nearest * dy) <= @middle_radius { return 0.0 }
  (@x * y - @y * x).atan2(@x * x + @y * y) / tau
}

// `years` counts from a first frost. `lead` is how far a hand that holds the wheel is ahead of it,
// in turns.
pub type Wheel {
  pub readonly years: F64,
  pub readonly pace: Pace = :gentle,
  pub readonly speed: F64 = Pace.gentle.speed,
  hold: Hold? = none,
  lead: F64 = 0.0,
}

pub fn Wheel.new(years: F64) -> Wheel { Wheel { years } }

// How far round it is, from 0 to 1.
pub fn Wheel.phase(self) -> F64 { @years - @years.floor() }

// Autumn begins a little before the first frost.
pub fn Wheel.season(self) -> Season {
  Season.all[((@years + 0.07) * 4).to_int_clamped().floor_mod(4)]
}

pub fn Wheel.set_pace(edit self, pace: Pace) { (@pace, @speed) = (pace, pace.speed) }

// Stops a wheel that's turning, however it was started, and plays one that's standing.
pub fn Wheel.pause_or_play(edit self) {
  spec was_standing = old @pace == :still and old @speed < Pace.gentle.speed / 10
  claim if was_standing { @pace == :gentle and @speed == Pace.gentle.speed }
  claim if not was_standing { @pace == :still and @speed == 0 }
  claim identical(self, Wheel { ..old self, pace: @pace, speed: @speed })

  @set_pace(if @pace == :still and @speed < standing_speed { :gentle } else { :still })
}

// A push that lasts about ten years, which is long enough for rings to form.
pub fn Wheel.spin(edit self) { @speed = 2 * top_speed }

// x and y are pixels from the hub, with y running down, on a wheel that's `width` pixels across.
pub fn Wheel.grab(edit self, x: F64, y: F64, width: F64) {
  (@hold, @lead) = (Hold { x, y, middle_radius: width * middle_share }, 0.0)
}

pub fn Wheel.drag(edit self, x: F64, y: F64) {
  before = @hold else return
  if not before.is_dragging and (x - before.x).hypot(y - before.y) <= click_slack { return }
  @lead = max(@lead + before.turn_to(x, y), 0.0)
  @hold = Hold { ..before, x, y, is_dragging: true }
}

pub fn Wheel.let_go(edit self) { @hold = none }

pub fn Wheel.roll(edit self, seconds: F64) {
  if seconds <= 0 { return }
  if @hold is none {
    @ease_speed_to(@pace.speed, seconds / 4)
    @years += min(@speed, top_speed) * seconds
  } else {
    turn = min(@lead, top_speed * seconds)
    @ease_speed_to(turn / seconds, seconds * 12)
    @lead -= turn
    @years += turn
  }
}

fn Wheel.ease_speed_to(edit self, speed: F64, amount: F64) {
  @speed = speed + (@speed - speed) * (-amount).exp()
}
