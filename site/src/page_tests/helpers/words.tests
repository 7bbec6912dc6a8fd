// What the page says.
import test_tabs { BrowserTab, css, wait }

pub fn date_on(tab: BrowserTab) -> List<Text> { tab.texts(css(".hub > *")) }

pub fn lit_pace(tab: BrowserTab) -> Str? {
  ["Pause", "Play", "Hurry"].first_where(pace => tab.attribute(pace, "aria-pressed") == "true")
}

// The words in the next frame.
pub fn tally(tab: BrowserTab) -> Text {
  wait(250ms)
  tab.texts(css(".tally p")).join(" ").trim()
}

// The length on the cut's panel in the next frame, or nothing if there's no trench.
pub fn trench_length(tab: BrowserTab) -> Text {
  wait(250ms)
  tab.texts(css(".cut strong")).join("")
}
