// The rules run as Wasm, where they're many times faster than in JavaScript. The field stays there,
// and the page reaches it through these functions.
import ./rules/field { Field }
import ./rules/ground { Setting }
import ./rules/seasons { Tick, ticks_in_year }
import ./rules/stones { Stone }

pub unique type Engine { field: Field }

// A visitor arrives in summer, at a field that the frost has already worked on.
pub fn first_field() -> Field {
  var young = Field(1)
  for _ in 0..14 * ticks_in_year + 66 { young.step(Setting {}) }
  young
}

export fn Engine.new() -> Engine { Engine { field: first_field() } }

export fn Engine.step(edit self, setting: Setting) { @field.step(setting) }

export fn Engine.tick(self) -> Tick { @field.tick }

export fn Engine.stones(self) -> List<Stone> { @field.stones.all }
