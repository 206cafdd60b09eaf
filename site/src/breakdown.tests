import test_tabs { BrowserTab, css, open_tab }
import ./bookings { Bookings }
import ./days { Day }
import ./pace { Standing }
import ./page_helpers { Figures, cell, choice, chosen_scope, figures, steps, style_percent }
import ./reservations { Reservation }
import ./samples { SmallBook, march, stays }

with test_tabs, Bookings = SmallBook {}

// This leaves out the rows that have nothing in either year.
fn busy_rows(tab: BrowserTab) -> List<Text> {
  tab.texts(css(".choice")).filter(row => not row.ends_with(" 0 rooms 0%"))
}

test "each hotel and channel shows its pace and its projection" {
  tab = open_tab("/")
  expect busy_rows(tab) == [
    "Airport −33.3% 5%",
    "Harbor +60.0% 13%",
    "Our website +145.0% 2%",
    "Travel sites −76.0% 0%",
    "Corporate −33.3% 1%",
  ]
  expect tab.texts(css(".choice:has(svg) .name")) == ["Airport", "Travel sites", "Corporate"]
}

test "a hotel narrows the curves, the figures, the calendar and the channels" {
  tab = open_tab("/")
  tab.click(cell(march(12)))
  tab.click(choice("Harbor"))
  expect figures(tab) is Figures { sold: "36", to_come: "+7", projected: "60%", empty: "29", .. }
  expect tab.is_visible("Full: 72")
  expect tab.texts(css(".night.behind")) == ["12 60%"]
  expect busy_rows(tab) == ["Harbor −20.0% 60%", "Our website +50.0% 56%", "Travel sites −76.0% 4%"]
  tab.click(choice("Airport"))
  expect steps(tab, "sold") == "90,0 11,0"
}

test "a channel narrows them too, but other channels' rooms don't count as empty" {
  tab = open_tab("/")
  tab.click(cell(march(12)))
  tab.click(choice("Harbor"))
  tab.click(choice("Travel sites"))
  expect figures(tab) is Figures { sold: "6", to_come: "−3", projected: "4%", empty: "29", .. }
  expect steps(tab, "projected") == "11,6 5,3 0,3"
  expect steps(tab, "last-year") == "90,0 60,25 5,10 0,10"
  expect busy_rows(tab)[0] == "Harbor −76.0% 4%"
}

test "the projection stops at the hotel's rooms" {
  tab = open_tab("/")
  tab.click(cell(march(13)))
  tab.click(choice("Harbor"))
  expect figures(tab) is Figures { sold: "68", to_come: "+4", projected: "100%", empty: "0", .. }
  expect steps(tab, "projected") == "12,68 2,72 0,72"
}

test "a second click, or All, undoes just that choice" {
  tab = open_tab("/")
  for label in ["Airport", "Corporate", "Airport"] { tab.click(choice(label)) }
  expect chosen_scope(tab) == "All hotels · Corporate"
  tab.click(choice("Arena"))
  tab.click(each("All channels", choice("Corporate")))
  expect chosen_scope(tab) == "Arena · All channels"
  tab.click("All hotels")
  expect tab.count(css(".choice[aria-pressed=true]")) == 0
}

test "a hotel's bar is drawn against its rooms" {
  tab = open_tab("/")
  harbor = ".choice:nth-of-type(4):is([aria-label=Hotels] *)"
  bar = tab.bounding_box(css("{harbor} .bar"))
  for (part, rooms) in [("sold", 104.0), ("changing", 135.0), ("mark", 150.0)] {
    box = tab.bounding_box(css("{harbor} .{part}"))
    expect (box.x + box.width - bar.x - bar.width * rooms / (72.0 * 14.0)).abs() < 1.5
  }
}

test "a channel's row says what it compares, and its bar shows the cancellations to come" {
  tab = open_tab("/?hotel=harbor&channel=travel_sites&from=2027-03-12&to=2027-03-12")
  row = "[aria-label=Channels] [aria-pressed=true]"
  expect tab.texts(css("{row} .name")) == ["Travel sites"]
  expect tab.attribute(css("{row} .gap"), "data-tip")
    == "6 sold, against 25 at this point last year"

  // These are 3, 6 and 10 rooms, against the 70 at which the website ended last year.
  widths = [".sold", ".falling"].map(part => style_percent(tab, "{row} {part}", "width"))
  expect widths == [4, 9] and style_percent(tab, "{row} .mark", "left") == 14
}

fn gap_of(tab: BrowserTab, label: Str) -> Text {
  row = tab.texts(css(".choice .name")).find(label) else panic("there's no such row")
  tab.texts(css(".choice .gap"))[row]
}

test "a gap of a few rooms is given in rooms" with Bookings = bookings.Invented {} {
  tab = open_tab("/?from=2027-05-24&to=2027-05-24&hotel=harbor")
  expect ["Harbor", "Old Town", "Ring Road", "Travel sites", "Corporate"].map(it => gap_of(tab, it))
    == ["−1 room", "0 rooms", "+2 rooms", "−1 room", "0 rooms"]
}

test "a larger gap keeps its percent and its flag" with Bookings = bookings.Invented {} {
  tab = open_tab("/")
  expect ["Airport", "Harbor"].map(it => gap_of(tab, it)) == ["−4 rooms", "−12.7%"]
  expect tab.texts(css(".choice:has(svg) .name")) == ["Harbor", "Ring Road"]
}

// Over three nights, this has sold 181 rooms against 201, which is 9.95% less.
data NearlyBehind {}

NearlyBehind is Bookings {
  fn known_on(self, _today: Day) -> List<Reservation> {
    [(10, 60), (11, 60), (12, 61)].flat_map(((date, sold)) => {
      stays(sold, march(date), 30) + stays(67, march(date) - 364, 30)
    })
  }
}

test "a hotel that's not quite 10% behind isn't said to be" with Bookings = NearlyBehind {} {
  tab = open_tab("/")
  expect tab.count(css(".choice svg")) == 0
  expect tab.texts(choice("Harbor")) == ["Harbor −9.9% 18%"]
}

test "a screen reader is told a row's standing, and which figure is which"
    with Bookings = bookings.Invented {} {
  set_time_limit(120s)
  tab = open_tab("/")
  expect tab.name_of(choice("Harbor")) == "Harbor: Behind. Pace −12.7%. Projected to fill 62%."
  expect tab.name_of(choice("Arena")).starts_with("Arena: On pace. ")
  tab.click(choice("Arena"))
  expect tab.name_of(choice("Travel sites")).starts_with("Travel sites: Behind. ")
  expect tab.name_of(choice("Corporate")).starts_with("Corporate: Ahead. ")
}

test "whatever shows a standing by a flag or a tint also says it" {
  tab = open_tab(each("/", "/?hotel=harbor&from=2027-03-12&to=2027-03-12", "/?channel=website"))
  for standing in Standing.all {
    shown = ":is(button, [role=option]):is(.{standing.name}, :has(.{standing.name}))"
    expect tab.count(css(shown)) > 0
    expect tab.count(css("{shown}[aria-label*=': {standing.label}. ']")) == tab.count(css(shown))
  }
}

test "each row is read with the verdict and the projection that choosing it shows" {
  set_time_limit(120s)
  tab = open_tab(each("/", "/?from=2027-03-12&to=2027-03-13"))
  for i, label in tab.texts(css(".choice .name")) {
    (name, pace) = (tab.name_of(choice(label)), tab.texts(css(".choice .gap"))[i])
    tab.press_in(choice(label), "enter")
    verdict = tab.texts(css(".pace .verdict"))[0]
    expect name == "{label}: {verdict}. Pace {pace}. Projected to fill {figures(tab).projected}."
    tab.press("enter")
  }
}
