// Points all over the flat top of a rock, in radii from its center.
pub fn points_on_top() -> List<Vec2> {
  List.filled_by(24, k => direction(F32(k) * 2.4) * (F32(k) / 24).sqrt() * 0.6)
}

// For each stone, the places on the field where its top is drawn and no later rock covers it.
pub fn open_tops(stones: [Stone], is_wanted: fn(Int) -> Bool) -> List<(Stone, List<Vec2>)> {
  rocks = Rocks(stones)
  shown = rocks.shown.items()
  var tops = List<(Stone, List<Vec2>)>()
  for id, rock in shown {
    if not is_wanted(id) { continue }
    is_clear = shown[id + 1..].all(later => {
      (later.place - rock.place).length() > later.radius * 1.2 + rock.radius * 0.6
    })

    if is_clear {
      tops.push((stones[id], points_on_top().map(at => rock.place + at * rock.radius)))
    }
  }

  tops
}

// Where one rock is drawn in each frame of the two seconds after the stones move.
pub fn path_of(id: StoneId, before: [Stone], after: [Stone]) -> List<Vec2> {
  var rocks = Rocks(before), path = List<Vec2>()
  rocks.follow(after)
  for _ in 0..60 {
    rocks.glide(1.0 / 30)
    path.push(rocks.shown.items()[id].place)
  }

  path
}
