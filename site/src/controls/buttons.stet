// Which of a pointer's buttons are down as it moves. The browser only sends pointerup for the last
// to be let go, and reports the release of any other as a move.
import browser

pub type Down = main | only_others | nothing

// A finger counts as the main button.
pub fn down_in(event: PointerEvent) -> Down {
  bits = bits_of(event)
  if bits & 1 != 0 { :main } else if bits != 0 { :only_others } else { :nothing }
}

// A move that the browser didn't send, as when the page scrolls under a drag, lets go of nothing.
fn bits_of(event: PointerEvent) -> Int {
  if event.touch { return 1 }
  browser.event_of(event.handle)?.as<MouseEvent>()?.buttons else 1
}
