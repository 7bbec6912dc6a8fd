// The color that tells a stone's age. It goes by the age alone, so that any two stones can be
// compared.
import shading { Rgb, black, rgb }
import ../rules/seasons { temperature, ticks_in_year }
import ../rules/stones { Lichen, full_lichen }

// Lichen grows by one in each tick that's above zero.
const growth_in_summer =
  List.filled_by(ticks_in_year, tick => temperature(tick)).count(air => air > 0)

// A stone has a hue once it has lain still for that many summers. Its shades run from deep to pale,
// and none of them could be taken for another hue's.
pub table Hue | summers: Int | deep: Rgb               | pale: Rgb {
  bare        | 0            | black                   | black
  green       | 1            | rgb(0.12, 0.28, 0.07)   | rgb(0.34, 0.56, 0.2)
  yellow      | 5            | rgb(0.32, 0.25, 0.02)   | rgb(0.7, 0.56, 0.07)
  orange      | 10           | rgb(0.22, 0.036, 0.008) | rgb(0.85, 0.19, 0.025)
}

pub fn hue_of(lichen: Lichen) -> Hue {
  claim never panics
  claim (result == :bare) == (lichen < 47)
  claim (result == :green) == (47 <= lichen < 5 * 47)
  claim (result == :yellow) == (5 * 47 <= lichen < 10 * 47)
  claim (result == :orange) == (10 * 47 <= lichen)

  Hue.all.last_where(hue => lichen >= hue.summers * growth_in_summer)
    else panic("bare fits any age")
}

// Whatever the ages are, the stiller of two stones never has the younger color, and the stillest
// are orange.
pub proof fn stiller_stones_look_no_younger(less: Lichen, more: Lichen) {
  claim if less <= more { Int(hue_of(less)) <= Int(hue_of(more)) }
  claim hue_of(full_lichen) == :orange
}
