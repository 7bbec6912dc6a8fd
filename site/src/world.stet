// The field, and the passing of its time.
import ./engine { Engine }
import ./rules/ground { Setting }
import ./rules/seasons { ticks_in_year }

const ticks_a_second = 4.0

pub type World { pub readonly engine: Engine, unspent: F64 = 0.0 }

pub fn World.new() -> World { World { engine: Engine() } }

pub fn World.phase(self) -> F64 { (F64(@engine.tick()) + @unspent) / ticks_in_year }

// Returns whether the field has changed.
pub fn World.advance(edit self, seconds: F64) -> Bool {
  @unspent += seconds * ticks_a_second
  is_due = @unspent >= 1
  while @unspent >= 1 {
    @engine.step(Setting {})
    @unspent -= 1
  }

  is_due
}
