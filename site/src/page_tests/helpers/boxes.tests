// Where the page lays things out.
import test_tabs { BrowserTab, css }

// Each of the targets' boxes is inside a window of this size, and clear of all the others.
pub fn expect_to_fit(tab: BrowserTab, targets: [Text], width: Int, height: Int) {
  boxes = targets.flat_map(target => tab.bounding_boxes(target))
  for index, box in boxes {
    expect box.x >= 0 and box.x + box.width <= F64(width)
    expect box.y >= 0 and box.y + box.height <= F64(height)
    expect not boxes[..index].any(other => other.overlaps(box))
  }
}

pub fn expect_words_and_buttons_to_fit(tab: BrowserTab, width: Int, height: Int) {
  tab.resize(width, height)
  parts: List<Text> = [css(".tally > div"), "Put back", "Wash off"]
  expect parts.all(part => tab.count(part) == 1)
  expect not tab.overflows_horizontally(css(".tally, .tally > *"))
  expect_to_fit(tab, parts + [css(".dial, .bar:not(.tally), .cut")], width, height)
}
