// The dialog that explains the toy.
import test_tabs { css, open_tab }

with test_tabs

test "a dialog explains the toy" {
  tab = open_tab("/")
  tab.click("How it works")
  expect tab.is_visible("Nobody arranged these stones") and tab.is_visible("Spin the wheel")
  ages = "green after 1 summer, yellow after 5 summers, and orange after 10 summers."
  expect tab.has_text(css("dialog"), ages)
  for words in [
    "Drag a trench",
    "Paint up to 300 stones",
    "Put back returns the painted stones",
    "Fill in the trench",
    "Wash off the paint",
  ] {
    expect tab.has_text(css("dialog"), words)
  }

  tab.click("Close")
  expect not tab.is_visible("Nobody arranged these stones")
}
