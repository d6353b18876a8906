import test_tabs { css, open_tab }
import ./helpers { text_of }

with test_tabs

test "a first visit has three requests and a few coins" {
  tab = open_tab("/")
  expect tab.count(css(".request")) == 3
  expect text_of(tab, "header dd") == "35 | 0 lb | 0 of 36"
}
