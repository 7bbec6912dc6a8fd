// A round control that a pointer takes hold of. The last to have pressed there has it, so that a
// dial can be passed from one finger to the next, and any other is ignored.
import ./buttons

pub view Dial(children: view(), on.grab: PointerEvent, on.drag: PointerEvent, on.let_go, ...div) {
  var holder: Int? = none

  // A press that opens the browser's menu doesn't take hold, since the page may never hear it end.
  // On a Mac, a press with Ctrl is one of those.
  fn press(event: PointerEvent) {
    if event.button != 0 or event.ctrl { return }
    @holder = event.id
    on.grab(event)
  }

  fn lift(event: PointerEvent) {
    if @holder != event.id { return }
    @holder = none
    on.let_go()
  }

  fn move(event: PointerEvent) {
    if @holder != event.id { return }
    if buttons.down_in(event) == :main { on.drag(event) } else { lift(event) }
  }

  // If the browser's menu opened during a drag, the page wouldn't hear the drag end.
  fn refuse_menu(event: PointerEvent) {
    if @holder is not none { event.prevent_default() }
  }

  <div
    class="dial"
    on.pointerdown={press(event)}
    on.pointermove={move(event)}
    on.pointerup={lift(event)}
    on.pointercancel={lift(event)}
    on.contextmenu={refuse_menu(event)}
    ...
  >
    children()
  </div>
}
