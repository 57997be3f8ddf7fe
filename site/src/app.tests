import test_tabs { css, open_tab }

with test_tabs

test "the first map has two bridges, a tunnel and a gap" {
  tab = open_tab("/")
  expect tab.count(css(".land .bridge")) == 2 and tab.count(css(".land .tunnel")) == 1
  expect tab.count(css(".barrier")) == 2 and tab.count(css(".land .paved")) == 0
}
