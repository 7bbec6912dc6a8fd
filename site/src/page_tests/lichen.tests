// The lichen as a visitor sees it, read from the page's pixels.
import test_tabs { BrowserTab, TestColor, css, wait }
import ../rules/field { Field }
import ../rules/stones { Stone, full_lichen }
import ../scene/rock_look { color_for }
import ../scene/rocks { open_tops }
import ./helpers/pixels { colors_at, look, name_of, vividness }
import ./helpers/places { field_after, is_in_view, zoomed }
import ./helpers/steps { open_field, zoom_in }
import ./helpers/visit { Visit }
import ./helpers/words { date_on }

with test_tabs

// The stones in plain view that are wanted, each with the color on its top that scores highest.
fn stones_seen(
  tab: BrowserTab,
  field: Field,
  zoom: F32,
  score: fn(TestColor) -> Int,
  is_wanted: fn(Int, Stone) -> Bool,
) -> List<(Stone, TestColor)> {
  all = field.stones.all
  open_tops(all, id => is_wanted(id, all[id])).filter_map(((stone, top)) => {
    places = top.map(place => zoomed(place, zoom))
    if not places.all(is_in_view) { return none }
    (stone, try colors_at(tab, places).max_by(score))
  })
}

test "every stone with full lichen is orange, and they aren't all one shade" {
  set_time_limit(10m)
  var visit = Visit(open_field())
  visit.hurry(9)
  (field, tab) = (visit.engine.field, visit.tab)
  zoom = zoom_in(tab, 3)
  wait(2s)
  look(tab)
  expect date_on(tab) == ["Summer", "Year 24"]
  colors = stones_seen(tab, field, zoom, vividness, (_, stone) => stone.lichen == full_lichen)
    .map(((_, color)) => color)
  expect colors.size >= 10
  expect colors.map(name_of).filter(name => name != "orange") == []
  greens = colors.map(color => color.g).sorted()
  expect greens[greens.size * 3 / 4] - greens[greens.size / 4] > 10
}

test "the opening field has stones of all four colors, each with the one for its age" {
  set_time_limit(10m)
  (field, tab) = (field_after(0), open_field())
  tab.click("Pause")
  zoom = zoom_in(tab, 4)
  look(tab)
  seen = stones_seen(tab, field, zoom, vividness, (id, stone) => id % 3 == 0 or stone.lichen >= 470)
  for name in ["bare", "green", "yellow", "orange"] {
    names = seen
      .filter(((stone, _)) => color_for(stone.lichen) == name)
      .map(((_, color)) => name_of(color))
    expect names.size >= 3 and names.filter(other => other != name) == []
  }
}

fn warmth(color: TestColor) -> Int { color.r - color.b }

test "old stones can be told from bare ones all through the autumn, winter and spring" {
  set_time_limit(10m)
  var visit = Visit(open_field())
  (first, tab) = (visit.engine.stones(), visit.tab)
  zoom = zoom_in(tab, 3)
  for (season, seconds) in [("Autumn", 8), ("Winter", 6), ("Spring", 5)] {
    visit.watch(seconds * 4)
    expect tab.texts(css(".hub strong")) == [season]

    seen = stones_seen(tab, visit.engine.field, zoom, warmth, (id, stone) => {
      stone.cell == first[id].cell and (stone.lichen > 470 or 0 < stone.lichen < 47)
    })

    aged = seen.filter(((stone, _)) => stone.lichen > 470).map(((_, color)) => warmth(color))
    bare = seen.filter(((stone, _)) => stone.lichen < 47).map(((_, color)) => warmth(color))
    expect aged.size >= 8 and bare.size >= 8
    expect (aged.min() else 0) > (bare.max() else 0) + 40
  }
}
