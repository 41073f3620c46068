import test_tabs { css, open_tab }

with test_tabs

test "the help lists the keys" {
  tab = open_tab("/")
  tab.press("?")
  expect tab.is_visible("Next sentence") and tab.is_visible("Take back an away goal")
  expect tab.is_visible("Following a match") and tab.is_visible("Pinned lines and the score")
  tab.click("Close")
  expect not tab.is_visible("Next sentence")
}

test "the help opens at its top, even if it's taller than the window" {
  tab = open_tab("/")
  tab.resize(1280, 500)
  tab.press("?")
  expect tab.bounding_box(css("dialog h2")).y >= 0.0
}
