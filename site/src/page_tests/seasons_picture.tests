// The ground, the weather, the flowers and the fox through the year, read from the page's pixels.
import shading { Vec2, vec2 }
import test_tabs { TestColor, wait }
import ../engine { first_field }
import ../rules/field { Field }
import ../rules/lattice
import ../scene/flowers
import ../scene/fox { Fox }
import ./helpers/pixels { color_of, colors_at, look }
import ./helpers/places { field_after, soil_where, stones_where }
import ./helpers/steps { open_field }

with test_tabs

test "the first summer shows stones, lichen, moss, mud and pools where the rules have them" {
  set_time_limit(5m)
  (field, tab) = (field_after(0), open_field())
  look(tab)
  bare = color_of(tab, stones_where(field, stone => stone.lichen < 20))
  expect bare.r > 130 and (bare.r - bare.b).abs() < 20
  oldest = color_of(tab, stones_where(field, stone => stone.lichen > 480))
  expect oldest.r > 150 and oldest.r > oldest.b + 50
  moss = color_of(tab, soil_where(field, plot => plot.water < 600))
  expect moss.g > moss.r + 10 and moss.g > moss.b + 30
  mud = color_of(tab, soil_where(field, plot => 2000 < plot.water < 3500))
  expect 150 > mud.r > mud.g + 10 > mud.b + 20
  pool = color_of(tab, soil_where(field, plot => plot.water > 7000))
  expect pool.b > pool.r + 30
}

fn dome_at(field: Field, place: Vec2) -> Int { field.plots[lattice.cell_at(place)].dome }

test "a dome is lit on the side that faces the sun" {
  set_time_limit(5m)
  (field, tab) = (first_field(), open_field())
  look(tab)
  (mud, sunward) = (soil_where(field, plot => 1500 < plot.water < 3500), vec2(-1, -1))
  sunny =
    mud.filter(place => dome_at(field, place - sunward) > dome_at(field, place + sunward) + 500)
  shady =
    mud.filter(place => dome_at(field, place + sunward) > dome_at(field, place - sunward) + 500)
  expect color_of(tab, sunny, most: 80).r > color_of(tab, shady, most: 80).r + 10
}

test "the moss turns red, hoar creeps out from the stones, and then snow lies" {
  set_time_limit(5m)
  (field, tab) = (field_after(38), open_field())
  wait(9s)
  look(tab)
  open_moss = soil_where(field, plot => plot.water < 600 and plot.frost < 1400)
  moss = color_of(tab, open_moss)
  expect moss.r > moss.g + 25
  frosted = color_of(tab, soil_where(field, plot => plot.water < 600 and plot.frost > 2000))
  expect frosted.b > moss.b + 10

  wait(8s)
  look(tab)
  snow = color_of(tab, open_moss)
  expect snow.r > 170 and snow.b >= snow.r
}

// The wind sweeps the snow off a dome as it rises, so the bare ground shows its height.
test "a second after the air turns warm, the domes have stopped coming through the snow" {
  set_time_limit(20m)
  (field, tab) = (field_after(78), open_field())
  domes = soil_where(field, plot => plot.dome > 3000)
  wait(19500ms)
  tab.click("Pause")
  look(tab)
  swept = colors_at(tab, domes).count(color => color.b < 180)
  wait(10s)
  look(tab)
  expect swept > 50 and colors_at(tab, domes).count(color => color.b < 180) < swept * 11 / 10
}

fn water_at(field: Field, place: Vec2) -> Int { field.plots[lattice.cell_at(place)].water }

fn is_purple(color: TestColor) -> Bool { min(color.r, color.b) > color.g + 20 }

test "saxifrage flowers on the moss and not on the mud, and heavy rain splashes" {
  set_time_limit(5m)
  (field, tab) = (first_field(), open_field())
  mud = soil_where(field, plot => 1500 < plot.water < 4000)
  saxifrage = flowers.sown().filter(flower => flower.is_saxifrage).map(flower => flower.place)
  tab.click("Pause")
  look(tab)
  on_moss = colors_at(tab, saxifrage.filter(place => water_at(field, place) < 600))
  on_mud = colors_at(tab, saxifrage.filter(place => 2500 < water_at(field, place) < 4000))

  // A flower is only a few pixels wide here, so some of these are of its yellow eye.
  expect on_moss.count(is_purple) > on_moss.size / 3
  expect on_mud.size > 50 and not on_mud.any(is_purple)

  dry = colors_at(tab, mud[..900])
  tab.type("Rain", "100")
  look(tab)
  wet = colors_at(tab, mud[..900])
  gains = List.filled_by(wet.size, k => wet[k].b - dry[k].b)
  expect 5 <= gains.count(gain => gain > 25) < 90
}

test "on a winter's night, flakes fall and the aurora lights part of the snow" {
  set_time_limit(5m)
  tab = open_field()
  wait(13s)
  look(tab)
  snow = colors_at(
    tab,
    soil_where(first_field(), plot => plot.water < 600).chunks(3).map(three => three[0]),
  )
  expect 2 <= snow.count(color => color.r > 170) < snow.size / 20
  expect snow.size / 10 < snow.count(color => color.g > color.r + 50) < snow.size / 2
}

test "in winter the fox is white, and leaves prints in the snow" {
  set_time_limit(5m)
  (field, tab) = (field_after(57), open_field())
  wait(14s)
  look(tab)
  var fox = Fox()
  for _ in 0..56 { fox.step(0.25, none) }
  spine = [-1, 0, 1].map(along => fox.place + shading.direction(fox.heading) * F32(along))
  expect color_of(tab, spine).r > 165

  open_ground = Set.of(soil_where(field, _ => true).map(lattice.cell_at))
  prints = fox.prints.filter(print => open_ground.has(lattice.cell_at(print)))
  expect color_of(tab, prints).g < color_of(tab, prints.map(print => print + vec2(0, 0.6))).g - 15
}
