import test_tabs { css, open_tab }

test "the first visit draws the invented season" with test_tabs {
  tab = open_tab("/")
  expect tab.count(css(".yard")) == 8 and tab.count(css(".lane")) == 352
  expect tab.count(css(".lane .comb")) == 324
  expect tab.count(css(".chart .kind-split")) == 100
}
