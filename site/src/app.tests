import test_tabs { css, open_tab }

test "the kiln is drawn with its first load" with test_tabs {
  tab = open_tab("/")
  expect tab.is_visible(css("#scene"))
}
