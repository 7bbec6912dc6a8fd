// The field, kept in step with the controls.
import ./controls/brush
import ./controls/calendar
import ./controls/dig
import ./controls/gesture
import ./controls/hand
import ./controls/land
import ./controls/requests { Stroke, Tap }
import ./controls/viewport { camera }
import ./engine { Engine, first_tick }
import ./rules/seasons { ticks_in_year }
import ./scene/cursor { Cursor }
import ./scene/scene { Outlook }

// A tool that's held down is used this often, whatever the frame rate.
const uses_a_second = 30.0
const uses_in_tap = 6

pub type World { pub readonly engine: Engine, ticks: Int = first_tick, uses_due: F64 = 0.0 }

pub fn World.new() -> World { World { engine: Engine() } }

pub fn outlook() -> Outlook {
  Outlook {
    camera: camera(),
    cursor: cursor_now(),
    phase: F32(calendar.wheel.phase()),
    years_a_second: F32(calendar.wheel.speed),
    rain: F32(land.setting.rain) / 100,
    cut: dig.latest_cut,
    draft: gesture.draft(camera()),
  }
}

fn cursor_now() -> Cursor? {
  Cursor {
    place: camera().place_at(try hand.aim),
    gear: hand.gear,
    is_pressed: gesture.is_working(),
  }
}

// Carries out all that's waiting, and then lets the time pass. Returns whether the field or its
// paint has changed, as each method below that returns a Bool does.
pub fn World.advance(edit self, seconds: F64) -> Bool {
  // A drag may ask for paint, so it goes on before the requests are taken.
  gesture.go_on_dragging(camera())
  asked = requests.take_all()

  // The order matters, and each step is taken whether or not an earlier one changed anything.
  // Putting back is first, since it goes by trails that a jumble, a tool or a wash would end.
  if asked.wants_put_back { @engine.put_back() }

  // A jumble after the tools would wipe out their work.
  if asked.wants_jumble { @jumble() }
  if asked.tap is some(tap) { @use_tap(tap) }
  has_used_tool = @use_held_tool(seconds)

  // Any strokes that are still waiting were made after the wash, so they have to outlast it.
  if asked.wants_wash { @engine.wash_off() }
  has_painted = @paint(asked.strokes)

  // Time is last, so that the frost doesn't move a stone from under the hand that was aimed at it.
  has_aged = @pass_time(seconds)

  was_asked =
    asked.wants_put_back or asked.wants_jumble or asked.tap is not none or asked.wants_wash
  has_changed = was_asked or has_used_tool or has_painted or has_aged
  @update_panels(has_changed)
  has_changed
}

fn World.jumble(edit self) {
  @engine.jumble(land.setting)

  // Sorting takes years, so give the wheel a push unless someone has stopped it.
  if calendar.wheel.pace != :still { calendar.spin() }
}

fn World.use_tap(edit self, tap: Tap) {
  for _ in 0..uses_in_tap { @engine.use(tap.tool, camera().place_at(tap.point)) }
}

fn World.use_held_tool(edit self, seconds: F64) -> Bool {
  held = cursor_now() else return false
  :tool(tool) = held.gear else return false
  if not held.is_pressed { return false }
  @uses_due += seconds * uses_a_second
  uses = @uses_due.to_int_clamped()
  for _ in 0..uses { @engine.use(tool, held.place) }
  @uses_due -= F64(uses)
  uses > 0
}

fn World.paint(edit self, strokes: [Stroke]) -> Bool {
  var has_changed = false
  for stroke in strokes {
    if @engine.brush(stroke.from, stroke.to) { has_changed = true }
  }

  has_changed
}

fn World.pass_time(edit self, seconds: F64) -> Bool {
  calendar.roll(seconds)
  due = (calendar.wheel.years * ticks_in_year).round().to_int_clamped() - @ticks
  for _ in 0..due { @engine.step(land.setting) }
  @ticks += due
  due > 0
}

fn World.update_panels(self, has_changed: Bool) {
  if has_changed { brush.show(@engine.trails()) }
  if dig.trench is some(trench) and (has_changed or dig.latest_cut?.trench != trench) {
    dig.show(@engine.cut(trench))
  }
}
