import test_tabs { BrowserTab, css, open_tab, wait }
import ./samples { cell, chosen_nights, chosen_scope, march }

with test_tabs

// Clicks twice without moving, whatever has come under the pointer in between.
fn click_twice(tab: BrowserTab, target: Str) {
  tab.hover(target)
  for _ in 0..2 {
    tab.pointer_down()
    tab.pointer_up()
    wait(150ms)
  }
}

fn shown(tab: BrowserTab) -> Text {
  "{chosen_scope(tab)}, {chosen_nights(tab)}, {tab.texts(css(".pace .verdict")).join("")}"
}

test "a double click on a warning shows that warning, and a later click still counts" {
  set_time_limit(180s)
  (card, hotel, night, later) =
    each((17, "Ring Road", "Sat Mar 13", "Ahead"), (13, "Campus", "Fri Mar 19", "On pace"))

  tab = open_tab("/")
  tab.resize(1440, 900)
  tab.click("Show all 35")
  wait(1s)
  click_twice(tab, css(".warning-card:nth-child({card})"))
  expect shown(tab) == "{hotel} · All channels, {night}, Behind"
  curves = tab.bounding_box(css(".plot"))
  expect curves.y >= 0.0 and curves.y + curves.height <= 900.0

  wait(1s)
  tab.click(cell(march(31)))
  expect shown(tab) == "{hotel} · All channels, Wed Mar 31, {later}"
}
