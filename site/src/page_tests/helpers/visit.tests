// A page, and an engine that's taken through the same steps to say what it should show.
import shading { Vec2 }
import test_tabs { BrowserTab, wait }
import ../../engine { Engine }
import ../../rules/ground { Setting }
import ../../rules/lattice { way }
import ./pixels { look }
import ./places { middle }
import ./steps { hurry, look_aside, zoom_in }

// `center` is the place in the middle of the view.
pub data Visit { tab: BrowserTab, engine: Engine, center: Vec2 = lattice.size / 2, zoom: F32 = 1 }

// The tab has to have the opening field still.
pub fn Visit.new(tab: BrowserTab) -> Visit { Visit { tab, engine: Engine() } }

// `setting` is the slope and the rain that the page has been given.
pub fn Visit.hurry(edit self, years: Int, setting: Setting = Setting {}) {
  hurry(@tab, years)
  for _ in 0..years * 96 { @engine.step(setting) }
}

// Lets this many ticks go by at Play, where each is a frame, and looks at the last.
pub fn Visit.watch(edit self, ticks: Int) {
  wait(250ms * (ticks - 1))
  look(@tab)
  for _ in 0..ticks { @engine.step(Setting {}) }
}

pub fn Visit.jumble(edit self) {
  @tab.press("j")
  @engine.jumble(Setting {})
}

pub fn Visit.look_aside(edit self, right: Int, down: Int) {
  @center += look_aside(@tab, right, down)
}

pub fn Visit.zoom_in(edit self, presses: Int) { @zoom *= zoom_in(@tab, presses) }

// Where in the first view to look for a place, now that the view has moved.
pub fn Visit.in_view(self, place: Vec2) -> Vec2 { middle + way(@center, place) * @zoom }
