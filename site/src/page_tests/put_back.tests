// Putting the painted stones back, as a visitor does it.
import shading { Vec2, direction }
import test_tabs { BrowserTab, TestColor, css, wait }
import ../rules/ground { Setting }
import ../rules/lattice { center_of, way }
import ../rules/paint { Trail }
import ../rules/stones { Stone }
import ../rules/trench { Trench }
import ../scene/rocks { path_of, resting_place }
import ../scene/section { Section }
import ../scene/section_look { Layout }
import ./helpers/boxes { expect_words_and_buttons_to_fit }
import ./helpers/pixels { colors_at, cut_color, cut_size, dabs_in_cut, is_ink, is_paint, look }
import ./helpers/steps { open_paused }
import ./helpers/visit { Visit }
import ./helpers/words { date_on, lit_pace, tally }

with test_tabs

// Looks this many times to the right and down, and paints there.
fn painted_at(right: Int, down: Int, is_jumbled: Bool = false) -> Visit {
  var visit = Visit(open_paused(holding: :paint))
  if is_jumbled { visit.jumble() }
  visit.look_aside(right, down)
  visit.tab.press("u")
  expect visit.engine.brush(visit.center, visit.center)
  visit
}

fn look_closely(edit visit: Visit) {
  if visit.zoom == 1 { visit.zoom_in(6) }
  wait(2s)
  look(visit.tab)
}

fn has_dab_at(visit: Visit, place: Vec2) -> Bool {
  around = List.filled_by(12, k => visit.in_view(place + direction(F32(k) * 0.524) * 0.2))
  colors_at(visit.tab, around).any(is_paint)
}

// How many of the trails have a dab where they start.
fn count_dabs(visit: Visit, trails: [Trail]) -> Int {
  trails.count(trail => has_dab_at(visit, resting_place(trail.stone, trail.start)))
}

// How many of the trails have an arrow halfway along. A dab is paler than that.
fn count_arrows(visit: Visit, trails: [Trail]) -> Int {
  trails.count(trail => {
    start = resting_place(trail.stone, trail.start)
    along = List.filled_by(5, k => visit.in_view(start + trail.way() * (0.3 + F32(k) * 0.05)))
    colors_at(visit.tab, along).count(color => is_ink(color) and color.g < 205) >= 3
  })
}

// Whether just the stones that had shifted have changed, and those lie bare on their starts.
fn went_back(trails: [Trail], before: [Stone], after: [Stone]) -> Bool {
  var wanted: List<Stone> = before
  for trail in trails {
    if trail.has_shifted() { wanted[trail.stone] = Stone { cell: trail.start, lichen: 0 } }
  }

  after == wanted
}

test "B returns three stones to where they were painted, and the wheel stays paused" {
  set_time_limit(20m)
  var visit = painted_at(0, -1)
  tab = visit.tab
  expect tally(tab) == "3 painted, 0 shifted" and tab.is_disabled("Put back")
  fresh = tab.screen()
  tab.press("b")
  wait(250ms)
  expect tab.screen() == fresh

  visit.hurry(10)
  expect tally(tab) == "3 painted, 3 shifted, farthest 30 cm" and not tab.is_disabled("Put back")
  (trails, before) = (visit.engine.trails(), visit.engine.stones())
  look_closely(edit visit)
  expect count_dabs(visit, trails) == 0 and count_arrows(visit, trails) == 3

  tab.press("b")
  expect tally(tab) == "3 painted, 0 shifted" and tab.is_disabled("Put back")
  look_closely(edit visit)
  expect count_dabs(visit, trails) == 3 and count_arrows(visit, trails) == 0
  expect date_on(tab) == ["Summer", "Year 25"] and lit_pace(tab) == "Pause"
  visit.engine.put_back()
  expect went_back(trails, before, visit.engine.stones())
}

// The colors of a cut's wall, below where a stone or its shadow could reach.
fn wall_colors(tab: BrowserTab, section: Section) -> List<TestColor> {
  layout = Layout(cut_size(tab), section, Vec2.zero())
  List.filled_by(100, k => {
    along = (F32(k) + 0.5) / 100
    cut_color(tab, layout.pixel_at(along, section.column_at(along), 0.5 + F32(k % 5) * 0.1))
  })
}

test "an open cut loses the stones that go back and keeps its ground, and the stones go again" {
  set_time_limit(20m)
  var visit = painted_at(1, 1, is_jumbled: true)
  (tab, center) = (visit.tab, visit.center)
  visit.hurry(10)
  expect tally(tab) == "12 painted, 12 shifted, farthest 80 cm"
  for key in ["4", "u"] { tab.press(key) }
  look_closely(edit visit)
  (trails, before) = (visit.engine.trails(), visit.engine.cut(Trench(center, center)))
  painted = trails.map(trail => Int(trail.stone))
  expect dabs_in_cut(tab, visit.engine, painted, center: center)
      .filter(((has, should)) => has or should)
    == [(true, true), (true, true)]
  wall = wall_colors(tab, Section(before))

  tab.click("Put back")
  expect tally(tab) == "12 painted, 0 shifted" and tab.attribute("Dig", "aria-pressed") == "true"
  look_closely(edit visit)
  expect dabs_in_cut(tab, visit.engine, painted, center: center).all(((has_dab, _)) => not has_dab)
  visit.engine.put_back()
  after = visit.engine.cut(Trench(center, center))
  expect after.cores.map(core => core.plot) == before.cores.map(core => core.plot)
  expect after.cores.all(core => core.stone?.is_painted != true)
  expect wall_colors(tab, Section(before)) == wall
  expect tab.has_text(css(".cut"), after.describe_frost())

  // The keys still work, though the button that had the focus is now disabled.
  tab.press("escape")
  tab.press("5")
  expect tab.count(css(".cut")) == 0 and tab.attribute("Paint", "aria-pressed") == "true"

  visit.hurry(5)
  again = visit.engine.trails()
  expect tally(tab) == paint.describe(again) and again.count(trail => trail.has_shifted()) > 6
  expect again.map(trail => trail.start) == trails.map(trail => trail.start)
  look_closely(edit visit)
  expect count_arrows(visit, again.filter(trail => trail.has_shifted())) > 6
}

test "the one stone that has shifted goes back, and the other 17 keep their places and lichen" {
  set_time_limit(20m)
  var visit = painted_at(0, 4)
  visit.hurry(5)
  expect tally(visit.tab) == "18 painted, 1 shifted, farthest 30 cm"
  (trails, before) = (visit.engine.trails(), visit.engine.stones())
  visit.tab.press("b")
  expect tally(visit.tab) == "18 painted, 0 shifted"
  look_closely(edit visit)
  expect count_dabs(visit, trails) == 18

  visit.engine.put_back()
  after = visit.engine.stones()
  expect went_back(trails, before, after)
  expect trails.count(trail => after[trail.stone].lichen > 0) == 17
}

test "a stone that has crept over the field's bottom side glides back the short way" {
  set_time_limit(20m)
  var visit = painted_at(-2, 12, is_jumbled: true)
  visit.hurry(10)
  expect tally(visit.tab) == "9 painted, 9 shifted, farthest 60 cm"
  (trails, before) = (visit.engine.trails(), visit.engine.stones())
  visit.tab.press("b")
  expect tally(visit.tab) == "9 painted, 0 shifted"
  look_closely(edit visit)
  expect count_dabs(visit, trails) == 9

  visit.engine.put_back()
  expect went_back(trails, before, visit.engine.stones())
  [crept] = trails.filter(trail => (center_of(trail.start).y - center_of(trail.end).y).abs() > 50)
    else panic("one has crept over")
  path = path_of(crept.stone, before, visit.engine.stones())
  left = path.map(place => way(place, resting_place(crept.stone, crept.start)).length())
  expect crept.way().length() * 0.7 < left[0] < crept.way().length() < 7
  expect left == left.sorted().reversed() and left[59] < 0.01
}

test "B doesn't undo a sweep, and does nothing once the paint is washed off" {
  set_time_limit(20m)
  var visit = painted_at(0, 0)
  tab = visit.tab
  expect tally(tab) == "17 painted, 0 shifted"
  for key in ["2", "u"] { tab.press(key) }
  expect tally(tab) == "17 painted, 0 shifted" and tab.is_disabled("Put back")
  painted = visit.engine.trails()
  for _ in 0..6 { visit.engine.use(:sweep, visit.center) }
  tab.press("b")
  look_closely(edit visit)
  expect count_dabs(visit, painted) == 0 and count_dabs(visit, visit.engine.trails()) == 17

  tab.press("w")
  expect tally(tab) == "" and not tab.is_visible("Put back") and not tab.is_visible("Wash off")
  washed = tab.screen()
  tab.press("b")
  wait(250ms)
  expect tab.screen() == washed
}

test "B works once while the years hurry by, even if it's held, and they go on hurrying" {
  set_time_limit(20m)
  var visit = painted_at(1, 1, is_jumbled: true)
  tab = visit.tab
  tab.click("Hurry")
  wait(3500ms)
  tab.key_down("b")
  for _ in 0..6 {
    wait(250ms)
    tab.key_repeat("b")
  }

  tab.key_up("b")
  expect lit_pace(tab) == "Hurry"
  tab.click("Pause")

  // The press comes in the middle of a winter.
  for tick in 0..5 * 96 {
    if tick == 3 * 96 + 48 { visit.engine.put_back() }
    visit.engine.step(Setting {})
  }

  expect tally(tab) == paint.describe(visit.engine.trails()) and not tab.is_disabled("Put back")
}

test "B changes no control, on a slope and in heavy rain" {
  set_time_limit(20m)
  var visit = painted_at(0, -1)
  tab = visit.tab
  visit.hurry(10)
  for key in ["left", "left", "3"] { tab.press(key) }
  tab.type("Rain", "100")
  others = css(".land, .calendar, .tools [aria-pressed=true]")
  before = tab.texts(others)
  tab.press("b")
  expect tally(tab) == "3 painted, 0 shifted"
  expect tab.texts(others) == before and tab.is_visible("Heavy rain") and not tab.is_visible("Flat")
}

test "B does nothing straight after W, even in the same frame" {
  set_time_limit(20m)
  var visit = painted_at(0, -1)
  visit.hurry(10)
  for key in ["w", "b", "u"] { visit.tab.press(key) }
  visit.engine.wash_off()
  _ = visit.engine.brush(visit.center, visit.center)
  expect visit.engine.trails().is_empty() and tally(visit.tab) == ""
}

test "the dialog lists B, which does nothing while it's open, and then both buttons fit a phone" {
  set_time_limit(20m)
  var visit = painted_at(0, -1)
  tab = visit.tab
  visit.hurry(10)
  tab.click("How it works")
  labels = tab.texts(css("dialog dt"))
  row = labels.find("Put the painted stones back") else panic("it's listed")
  expect tab.texts(css("dialog dd"))[row] == "B"
  tab.press("b")
  wait(250ms)
  tab.click("Close")
  expect tally(tab) == "3 painted, 3 shifted, farthest 30 cm"

  for (width, height) in [(320, 568), (568, 320)] {
    expect_words_and_buttons_to_fit(tab, width, height)
  }

  tab.press("b")
  expect tally(tab) == "3 painted, 0 shifted"
}
