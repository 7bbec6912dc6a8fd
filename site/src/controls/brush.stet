// What's waiting to be painted, put back or washed off, and the words about the painted stones.
import shading { Vec2 }
import ../rules/paint { Trail, most_painted }

pub data Stroke { from: Vec2, to: Vec2 }

// These wait here for the next frame, which puts back first, then washes, and then paints.
var strokes: List<Stroke> = []
var wants_put_back = false
var wants_wash = false

var trails: List<Trail> = []
live can_put_back = not @wants_wash and @trails.any(trail => trail.has_shifted())

pub fn take_strokes() -> List<Stroke> { replace(edit @strokes, []) }

pub fn take_put_back() -> Bool { replace(edit @wants_put_back, false) }

pub fn take_wash() -> Bool { replace(edit @wants_wash, false) }

// A path of one place is a tap.
pub fn paint_along(path: [Vec2]) {
  for k, to in path { @strokes.push(Stroke { from: path[max(k - 1, 0)], to }) }
}

pub fn put_back() {
  if @can_put_back { @wants_put_back = true }
}

pub fn wash_off() { (@strokes, @wants_wash) = ([], true) }

pub fn show(latest: [Trail]) { @trails = latest }

pub view PaintTally() {
  if not @trails.is_empty() {
    <aside class="tally bar" aria-label="Painted stones">
      <div>
        <p>{paint.describe(@trails)}</p>
        <p role="status">
          if @trails.size == most_painted { "The paint has run out." }
        </p>
      </div>
      <button class="pill" disabled={not @can_put_back} on.click={put_back()}>"Put back"</button>
      <button class="pill" on.click={wash_off()}>"Wash off"</button>
    </aside>
  }
}
