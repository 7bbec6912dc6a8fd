// The page's state.
import ./rules/field { Field }
import ./rules/ground { Setting }
import ./rules/seasons { ticks_in_year }

const ticks_a_second = 4.0

// A visitor arrives in summer, at a field that the frost has already worked on.
pub fn first_field() -> Field {
  var young = Field(1)
  for _ in 0..2 * ticks_in_year + 70 { young.step(Setting {}) }
  young
}

pub var field = first_field()
var unspent = 0.0

pub fn phase() -> F64 { (F64(@field.tick) + @unspent) / ticks_in_year }

// Returns whether the field has changed.
pub fn advance(seconds: F64) -> Bool {
  @unspent += seconds * ticks_a_second
  is_due = @unspent >= 1
  while @unspent >= 1 {
    @field.step(Setting {})
    @unspent -= 1
  }

  is_due
}
