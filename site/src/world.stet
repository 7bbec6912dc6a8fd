// The field, kept in step with the controls.
import ./controls/brush
import ./controls/calendar
import ./controls/dig
import ./controls/hand
import ./controls/land
import ./controls/viewport { camera }
import ./engine { Engine, first_tick }
import ./rules/seasons { ticks_in_year }
import ./scene/cursor { Cursor }
import ./scene/scene { Outlook }

// A tool that's held down is used this often, whatever the frame rate.
const uses_a_second = 30.0
const uses_in_tap = 6

pub type World { pub readonly engine: Engine, ticks: Int = first_tick, uses_due: F64 = 0.0 }

pub fn World.new() -> World { World { engine: Engine() } }

pub fn outlook() -> Outlook {
  Outlook {
    camera: camera(),
    cursor: cursor_now(),
    phase: F32(calendar.wheel.phase()),
    years_a_second: F32(calendar.wheel.speed),
    rain: F32(land.setting.rain) / 100,
    cut: dig.latest_cut,
    draft: hand.draft(camera()),
  }
}

fn cursor_now() -> Cursor? {
  pointer = try hand.pointer
  Cursor {
    place: camera().place_at(pointer.point),
    gear: hand.gear,
    is_pressed: pointer.is_pressed,
  }
}

// Returns whether the field or its paint has changed, as the methods below do.
pub fn World.advance(edit self, seconds: F64) -> Bool {
  has_changed = @put_back_if_asked()
    | @jumble_if_asked()
    | @use_tap()
    | @use_held_tool(seconds)
    | @use_paint()
    | @pass_time(seconds)
  if has_changed { brush.show(@engine.trails()) }
  if dig.trench is some(trench) and (has_changed or dig.latest_cut?.trench != trench) {
    dig.show(@engine.cut(trench))
  }

  has_changed
}

fn World.put_back_if_asked(edit self) -> Bool {
  if not brush.take_put_back() { return false }
  @engine.put_back()
  true
}

fn World.jumble_if_asked(edit self) -> Bool {
  if not hand.take_jumble() { return false }
  @engine.jumble(land.setting)

  // Sorting takes years, so give the wheel a push unless someone has stopped it.
  if calendar.wheel.pace != :still { calendar.spin() }
  true
}

fn World.use_tap(edit self) -> Bool {
  (tool, point) = hand.take_tap() else return false
  for _ in 0..uses_in_tap { @engine.use(tool, camera().place_at(point)) }
  true
}

fn World.use_held_tool(edit self, seconds: F64) -> Bool {
  held = cursor_now() else return false
  :tool(tool) = held.gear else return false
  if not held.is_pressed { return false }
  @uses_due += seconds * uses_a_second
  uses = @uses_due.to_int_clamped()
  for _ in 0..uses { @engine.use(tool, held.place) }
  @uses_due -= F64(uses)
  uses > 0
}

fn World.use_paint(edit self) -> Bool {
  hand.go_on_dragging(camera())
  var has_changed = brush.take_wash()
  if has_changed { @engine.wash_off() }
  for stroke in brush.take_strokes() {
    if @engine.brush(stroke.from, stroke.to) { has_changed = true }
  }

  has_changed
}

fn World.pass_time(edit self, seconds: F64) -> Bool {
  calendar.roll(seconds)
  due = (calendar.wheel.years * ticks_in_year).round().to_int_clamped() - @ticks
  for _ in 0..due { @engine.step(land.setting) }
  @ticks += due
  due > 0
}
