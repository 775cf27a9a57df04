import test_tabs { css, open_tab }

test "the page shows two households" with test_tabs {
  tab = open_tab("/")
  expect tab.count(css(".post")) == 2
}
