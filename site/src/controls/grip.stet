// Which pointer has hold of a dial. It's the last to have pressed there, so that a dial can be
// passed from one finger to the next, and any other is ignored.
import ./buttons

pub type Grip { holder: Int? = none }

pub fn Grip.new() -> Grip { Grip {} }

// Returns whether the press takes hold. One that opens the browser's menu doesn't, since the page
// may never hear it end. On a Mac, a press with Ctrl is one of those.
pub fn Grip.press(edit self, event: PointerEvent) -> Bool {
  if event.button != 0 or event.ctrl { return false }
  @holder = event.id
  true
}

pub fn Grip.is_held_by(self, event: PointerEvent) -> Bool { @holder == event.id }

// Returns whether that lets go of the dial.
pub fn Grip.lift(edit self, event: PointerEvent) -> ignorable Bool {
  if not @is_held_by(event) { return false }
  @holder = none
  true
}

// The same for a move, which is how the main button is let go while another is down.
pub fn Grip.lift_if_released(edit self, event: PointerEvent) -> ignorable Bool {
  buttons.down_in(event) != :main and @lift(event)
}

// If the browser's menu opened during a drag, the page wouldn't hear the drag end.
pub fn Grip.refuse_menu(self, event: PointerEvent) {
  if @holder is not none { event.prevent_default() }
}
