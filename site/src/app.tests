import test_tabs { css, open_tab }

with test_tabs

test "the sample's pages are drawn" {
  tab = open_tab("/")
  expect tab.count(css(".sheet")) == 3 and tab.count(css(".print")) == 11
}
