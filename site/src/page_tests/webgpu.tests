// The page in a browser that has no GPU, or that takes it away.
import test_tabs { open_tab, wait }
import ./helpers/pixels { color_of, look }
import ./helpers/places { stones_where }
import ./helpers/steps { open_field }
import ./helpers/visit { Visit }
import ./helpers/words { date_on }

with test_tabs

test "a browser without WebGPU is told so" {
  expect open_tab("/").is_visible("This page needs WebGPU.")
}

test "the field is drawn again after the GPU is lost, with its years kept" {
  set_time_limit(5m)
  var visit = Visit(open_field())
  tab = visit.tab
  visit.hurry(2)
  tab.lose_gpu()
  wait(10s)
  look(tab)
  expect date_on(tab) == ["Summer", "Year 17"]
  expect color_of(tab, stones_where(visit.engine.field, _ => true)).r > 140
}
