// Where the page lays things out.
import test_tabs { BrowserTab, css }

pub fn expect_words_and_buttons_to_fit(tab: BrowserTab, width: Int, height: Int) {
  tab.resize(width, height)
  parts = [css(".tally > div"), "Put back", "Wash off"].map(part => tab.bounding_box(part))
  controls = tab.bounding_boxes(css(".dial, .bar:not(.tally), .cut"))
  expect not tab.overflows_horizontally(css(".tally, .tally > *"))
  for index, box in parts {
    expect box.x >= 0 and box.x + box.width <= F64(width)
    expect box.y >= 0 and box.y + box.height <= F64(height)
    expect not (controls + parts[..index]).any(other => other.overlaps(box))
  }
}
