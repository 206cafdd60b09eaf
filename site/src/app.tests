import test_tabs { css, open_tab }

with test_tabs

test "the page opens on the next two weeks of the invented reservations" {
  tab = open_tab("/")
  expect tab.is_visible("Tue Mar 2 – Mon Mar 15") and tab.count(css("polyline")) == 3
}
