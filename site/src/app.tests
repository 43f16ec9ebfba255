import test_tabs { css, open_tab, wait }

with test_tabs

test "the page opens on a running machine" {
  tab = open_tab("/")
  expect tab.count(css("[data-name=Scoop]")) == 1
  before = tab.attribute(css(".drop:first-child"), "transform")
  wait(200ms)
  expect tab.attribute(css(".drop:first-child"), "transform") != before
}
