import test_tabs { css, open_tab }

with test_tabs

test "the first screen's example really gains a line" {
  tab = open_tab("/")
  expect tab.texts(css(".galley figcaption span")) == ["2 lines", "3 lines"]
}
