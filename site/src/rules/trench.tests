import math { tau }
import shading { direction }
import ./lattice { center_of, way }

const press = vec2(40, 20)

test "a drag lays a trench from the press to the release, cut short at 6 m" {
  for release in [vec2(50, 20), vec2(22, 44), vec2(40, 80)] {
    expect Trench(press, release) == Trench { a: press, b: release }
  }

  // This one is over half as long as the field, so the shortest way would run backward.
  long = Trench(press, press + vec2(-60, 80))
  expect long.a == press and (long.b - vec2(4, 68)).length() < 0.001
}

test "a tap or a drag under 1 m lays 3 m from left to right, centered on the press" {
  release = each(press, vec2(30.1, 20), vec2(47, 27))
  expect Trench(press, release) == Trench { a: vec2(25, 20), b: vec2(55, 20) }
}

// It starts anywhere in the field or a little beyond, and is from 1 m to 6 m long.
fn trench_of(x: u8, y: u8, degrees: u16, length: u8) -> Trench {
  start = vec2(F32(x) * 0.75 - 10, F32(y) * 0.47 - 10)
  Trench(start, start + direction(F32(degrees % 360) * tau / 360) * (10.1 + F32(length) / 4))
}

test "the crossings have the cell under each point of the line, and no other" (
  x: u8,
  y: u8,
  degrees: u16,
  length: u8,
) {
  trench = trench_of(x, y, degrees, length)
  crossings = trench.crossings()
  expect crossings[0].from == 0 and crossings[crossings.size - 1].to == 1
  expect Set.of(crossings.map(crossing => crossing.cell)).size == crossings.size
  for k, crossing in crossings {
    expect crossing.from < crossing.to and (k == 0 or crossing.from == crossings[k - 1].to)
    for step in 0..=10 {
      point = trench.a.mix(trench.b, shading.mix(crossing.from, crossing.to, F32(step) / 10))

      // A cell is 1 wide and a row high, and a corner that's only touched goes to the next.
      offset = way(center_of(crossing.cell), point)
      expect offset.x.abs() < 0.57 and offset.y.abs() < 0.5
    }
  }
}

test "the same line the other way crosses the same cells, mirrored" (
  x: u8,
  y: u8,
  degrees: u16,
  length: u8,
) {
  trench = trench_of(x, y, degrees, length)
  (forth, back) = (trench.crossings(), Trench { a: trench.b, b: trench.a }.crossings().reversed())
  expect forth.map(crossing => crossing.cell) == back.map(crossing => crossing.cell)
  for k, crossing in forth {
    expect (crossing.middle() + back[k].middle() - 1).abs() < 0.0001
  }
}

test "a trench along a row crosses its cells in turn, even over the field's corner" {
  cells = Trench(vec2(-5, 0), vec2(5, 0)).crossings().map(crossing => Int(crossing.cell))
  expect cells == [18613, 18614, 18615, 18616, 18617, 0, 1, 2, 3, 4, 5]
}
