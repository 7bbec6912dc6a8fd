// The words about the painted stones, and the buttons beside them.
import ../rules/paint { Trail, most_painted }
import ./requests

var trails: List<Trail> = []
live can_put_back = not requests.is_wash_waiting and @trails.any(trail => trail.has_shifted())

pub fn put_back() {
  if @can_put_back { requests.put_back() }
}

pub fn show(latest: [Trail]) { @trails = latest }

pub view PaintTally() {
  if not @trails.is_empty() {
    <aside class="tally bar" aria-label="Painted stones">
      <div>
        <p>{paint.describe(@trails)}</p>
        <p role="status">
          if @trails.size == most_painted { "The paint has run out." }
        </p>
      </div>
      <button class="pill" disabled={not @can_put_back} on.click={put_back()}>"Put back"</button>
      <button class="pill" on.click={requests.wash_off()}>"Wash off"</button>
    </aside>
  }
}
