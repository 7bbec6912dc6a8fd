// The field, kept in step with the controls.
import ./controls/calendar
import ./controls/land
import ./engine { Engine, first_tick }
import ./rules/seasons { ticks_in_year }

pub type World { pub readonly engine: Engine, ticks: Int = first_tick }

pub fn World.new() -> World { World { engine: Engine() } }

// Returns whether the field has changed.
pub fn World.advance(edit self, seconds: F64) -> Bool {
  calendar.roll(seconds)
  due = (calendar.wheel.years * ticks_in_year).round().to_int_clamped() - @ticks
  for _ in 0..due { @engine.step(land.setting) }
  @ticks += due
  due > 0
}
