// Patterns that give surfaces their texture.
import shading { Vec2, floor, fract, noise, vec2 }

// Noise with finer noise on it, from 0 to 1. Each layer is turned, to hide the squares.
pub fn rough(at: Vec2) -> F32 {
  turned = at.rotate(vec2(0.8, 0.6))
  noise(turned) * 0.55 + noise(at * 2.3 + 17) * 0.3 + noise(turned * 5.1 + 41) * 0.15
}

// Two numbers from 0 to 1 that look random, for a square of a grid.
pub fn luck(square: Vec2) -> Vec2 {
  seed = (square * vec2(0.1031, 0.0973)).map(fract)
  stirred = seed + seed.dot(vec2(seed.y, seed.x) + 33.33)
  (stirred * (stirred.x + stirred.y)).map(fract)
}

// A place's piece of a crazy paving. `offset` is from the piece's middle, `edge` is about how far
// it is to the next piece, and `luck` is the same all over a piece.
pub data Piece { offset: Vec2, edge: F32, luck: F32 }

pub fn paving(at: Vec2) -> Piece {
  var offset = vec2(9, 9), nearest: F32 = 9, second: F32 = 9, its_luck: F32 = 0
  for y in -1..=1 {
    for x in -1..=1 {
      square = at.map(floor) + vec2(F32(x), F32(y))
      middle = luck(square)
      distance = (at - square - middle).length()
      second = min(second, max(distance, nearest))
      if distance < nearest {
        (offset, nearest, its_luck) =
          (at - square - middle, distance, fract(middle.x * 13 + middle.y))
      }
    }
  }

  Piece { offset, edge: second - nearest, luck: its_luck }
}
