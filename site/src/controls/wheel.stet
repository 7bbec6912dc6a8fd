// The wheel of the seasons, which makes one turn in a year. It's a flywheel on a ratchet, so a hand
// can spin it forward but nothing turns it back.
import math { tau }

// Speeds are in years a second. The top one is as much as the rules can comfortably keep up with.
const top_speed = 1.5

// How the wheel turns when it's left alone.
pub table Pace | speed: F64 | label: Str {
  still        | 0.0        | "Pause"
  gentle       | 1.0 / 24.0 | "Play"
  fast         | 1.0        | "Hurry"
}

// A coasting wheel never quite stops, so a paused one counts as standing below this speed.
const standing_speed = Pace.gentle.speed / 10

pub table Season | label: Str {
  autumn         | "Autumn"
  winter         | "Winter"
  spring         | "Spring"
  summer         | "Summer"
}

// `years` counts from a first frost. `bearing` is where a hand holds the wheel, and `lead` is how
// far that hand is ahead of it, both in turns.
pub type Wheel {
  pub readonly years: F64,
  pub readonly pace: Pace = :gentle,
  pub readonly speed: F64 = Pace.gentle.speed,
  bearing: F64? = none,
  lead: F64 = 0.0,
}

pub fn Wheel.new(years: F64) -> Wheel { Wheel { years } }

// How far round it is, from 0 to 1.
pub fn Wheel.phase(self) -> F64 { @years - @years.floor() }

// Autumn begins a little before the first frost.
pub fn Wheel.season(self) -> Season {
  Season.all[((@years + 0.07) * 4).to_int_clamped().floor_mod(4)]
}

pub fn Wheel.set_pace(edit self, pace: Pace) { (@pace, @speed) = (pace, pace.speed) }

// Stops a wheel that's turning, however it was started, and plays one that's standing.
pub fn Wheel.pause_or_play(edit self) {
  spec was_standing = old @pace == :still and old @speed < Pace.gentle.speed / 10
  claim if was_standing { @pace == :gentle and @speed == Pace.gentle.speed }
  claim if not was_standing { @pace == :still and @speed == 0 }
  claim identical(self, Wheel { ..old self, pace: @pace, speed: @speed })

  @set_pace(if @pace == :still and @speed < standing_speed { :gentle } else { :still })
}

// A push that lasts about ten years, which is long enough for rings to form.
pub fn Wheel.spin(edit self) { @speed = 2 * top_speed }

// x and y are measured from the hub, with y running down.
pub fn Wheel.grab(edit self, x: F64, y: F64) { (@bearing, @lead) = (y.atan2(x) / tau, 0.0) }

pub fn Wheel.drag(edit self, x: F64, y: F64) {
  before = @bearing else return
  after = y.atan2(x) / tau
  shortest_turn = after - before - (after - before).round()
  (@bearing, @lead) = (after, max(@lead + shortest_turn, 0.0))
}

pub fn Wheel.let_go(edit self) { @bearing = none }

pub fn Wheel.roll(edit self, seconds: F64) {
  if seconds <= 0 { return }
  if @bearing is none {
    @ease_speed_to(@pace.speed, seconds / 4)
    @years += min(@speed, top_speed) * seconds
  } else {
    turn = min(@lead, top_speed * seconds)
    @ease_speed_to(turn / seconds, seconds * 12)
    @lead -= turn
    @years += turn
  }
}

fn Wheel.ease_speed_to(edit self, speed: F64, amount: F64) {
  @speed = speed + (@speed - speed) * (-amount).exp()
}
