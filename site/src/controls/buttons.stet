// Which of a pointer's buttons are down as it moves. The browser only sends pointerup for the last
// to be let go, and reports the release of any other as a move.
import browser

// A finger counts as the main button.
pub fn is_main_down(event: PointerEvent) -> Bool { bits_of(event) & 1 != 0 }

pub fn is_any_down(event: PointerEvent) -> Bool { bits_of(event) != 0 }

// A move that the browser didn't send, as when the page scrolls under a drag, lets go of nothing.
fn bits_of(event: PointerEvent) -> Int {
  if event.touch { return 1 }
  browser.event_of(event.handle)?.as<MouseEvent>()?.buttons else 1
}
