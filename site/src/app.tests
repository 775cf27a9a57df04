import test_tabs { css, open_tab }

test "the page shows two households, and a weight for each garment" with test_tabs {
  tab = open_tab("/")
  expect tab.count(css(".post")) == 2
  expect tab.texts(css(".tag")) == deal(1, :sunday).line.garments.map(it => "{it.kilograms} kg")
}
