import test_tabs { css, open_tab }

test "the page draws a town" with test_tabs {
  tab = open_tab("/")
  expect tab.attribute(css("path.lot"), "d") is some(path) and path.count("Z") > 1000
}
