import test_tabs { becomes_true, css, open_tab }
import ./bookings { Bookings }
import ./days { Day }
import ./page_helpers { Figures, add_offer, choice, chosen_nights, chosen_scope, figures }
import ./reservations { Reservation }
import ./samples { SmallBook }

with test_tabs

test "warnings list each hotel's runs of flagged nights, worst first" with Bookings = SmallBook {} {
  expect open_tab("/").texts(css(".warning-card")) == [
    "Airport −40 room nights Wed Mar 10 – Thu Mar 11 · heading for 33% Corporate −40",
    "Harbor −9 room nights Fri Mar 12 · heading for 60% Travel sites −19",
  ]
}

test "a warning opens on its hotel and nights, with every channel" with Bookings = SmallBook {} {
  tab = open_tab("/")
  tab.click(choice("Groups"))
  tab.click(css(".warning-card", showing: "Airport"))
  expect chosen_nights(tab) == "Wed Mar 10 – Thu Mar 11"
  expect chosen_scope(tab) == "Airport · All channels"
  expect tab.texts(css("[aria-current=true] .hotel")) == ["Airport"]

  // A manager who narrows to a channel is still looking into that warning.
  tab.click(choice("Corporate"))
  expect tab.texts(css("[aria-current=true] .hotel")) == ["Airport"]
  tab.click("1 week")
  expect tab.count(css("[aria-current=true] .hotel")) == 0
}

test "README.md's example: most of the first warning is last year's concerts" {
  set_time_limit(120s)
  tab = open_tab("/")
  first = css(".warning-card:first-child")
  expect tab.texts(first) == [
    "Arena −100 room nights Thu Mar 18 – Sun Mar 21 · heading for 70% Travel sites −38 · Stadium concerts last year",
  ]
  tab.click(first)
  expect figures(tab) is Figures { sold: "164", gap: "100 fewer than", projected: "70%", .. }
  add_offer(tab, "Stadium concerts")
  expect figures(tab) is Figures { sold: "164", gap: "20 fewer than", projected: "74%", .. }
}

test "on a phone, a warning brings its curves into view" with Bookings = SmallBook {} {
  set_time_limit(120s)
  tab = open_tab("/")
  tab.resize(390, 700)
  expect tab.bounding_box(css(".pace")).y > 700.0
  tab.click(css(".warning-card", showing: "Airport"))
  expect becomes_true(10s, () => tab.bounding_box(css(".pace")).y < 350.0)
}

test "the worst four show until all are asked for, with the diary's notes" {
  tab = open_tab("/")
  expect tab.count(css(".warning-card")) == 4
  worst = tab.texts(css(".warning-card"))
  label = tab.texts(css(".warnings .link"))[0]
  tab.click(label)
  expect tab.texts(css(".warning-card"))[..4] == worst
  expect label == "Show all {tab.count(css(".warning-card"))}"
  expect tab.texts(css(".warning-card", showing: "Rival's price cut"))[0].starts_with("Ring Road")
  expect tab.texts(css(".warning-card", showing: "concerts last year"))[0].starts_with("Arena")
  tab.click("Show fewer")
  expect tab.count(css(".warning-card")) == 4
}

test "on a phone, the button that shows all comes after the heading's sentence" {
  set_time_limit(120s)
  tab = open_tab("/")
  for width in [390, 320, 639] {
    tab.resize(width, 800)
    [heading, sentence, button] = ["h2", "p", ".link"].map(part => {
      tab.bounding_box(css(".warnings > header > {part}"))
    }) else panic("there are three")

    expect heading.y + heading.height <= sentence.y and sentence.y + sentence.height <= button.y
  }
}

data EmptyBook {}

EmptyBook is Bookings {
  fn known_on(self, _today: Day) -> List<Reservation> { [] }
}

test "with no reservations, the page draws and has nothing to warn of"
    with Bookings = EmptyBook {} {
  tab = open_tab("/")
  tab.click(choice("Groups"))
  expect tab.is_visible("No hotel is behind last year on any coming night.")
  expect figures(tab) is Figures { sold: "0", to_come: "0", projected: "0%", empty: "7,000", .. }
}
