// How the field is tilted, and what that does to anything that spreads through it.
import ./lattice { Direction }

pub const steepest = 100

pub type Grade = Int where -steepest <= it <= steepest

// It points downhill.
pub data Slope { x: Grade = 0, y: Grade = 0 }

// How steeply the ground falls in a direction. It's negative uphill.
pub fn Slope.fall(self, direction: Direction) -> Int { (@x * direction.x + @y * direction.y) / 100 }

// How readily things pass along a direction, either way, in percent of the flat's. They pass more
// readily up and down a slope than across it, which is what stretches the rings.
pub fn Slope.ease(self, direction: Direction) -> Int {
  mean_square = (@x * @x + @y * @y) / 2
  max(100 + (@fall(direction).pow(2) - mean_square) / 52, 0)
}

expect Direction.all.all(direction => Slope {}.ease(direction) == 100)
expect Slope { x: 100 }.fall(:east) == 100 and Slope { x: 100 }.fall(:north_west) == -50
expect Slope { y: 100 }.ease(:east) < 100 < Slope { y: 100 }.ease(:north_east)
