import test_tabs { css, open_tab }

test "the example's piles and hydrants are on the map" with test_tabs {
  tab = open_tab("/")
  expect tab.count(css(".map .label")) == 6
  expect tab.count(css(".map .hydrant")) == 4
}
