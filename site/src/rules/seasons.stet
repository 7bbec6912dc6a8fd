// The year, which begins with the first frost of autumn.

pub const ticks_in_year = 96

// A tick is one step of the rules, and stands for about four days.
pub type Tick = Int where 0 <= it < ticks_in_year

// The first tick in which the air is no longer freezing.
pub const end_of_winter = ticks_in_year / 2

// The air's temperature, in tenths of a degree Celsius.
pub type Temperature = Int where -144 <= it <= 144

// Half the year is below freezing and half is above, and each half is an arch.
pub fn temperature(tick: Tick) -> Temperature {
  claim (result < 0) == (0 < tick < 48)
  claim (result > 0) == (tick > 48)

  half = ticks_in_year / 2
  arch = (tick % half) * (half - tick % half) / 4
  if tick < half { -arch } else { arch }
}

expect temperature(24) == -144 and temperature(72) == 144
