import sim { always }
import test_tabs { BrowserTab, css, open_tab, role, wait }
import ./bookings { Bookings }
import ./page_helpers {
  Figures, add_offer, choice, entry_names, figures, notices, opener, set_aside_as,
}
import ./samples { FiveFridays }

with test_tabs, Bookings = FiveFridays {}

fn listed(tab: BrowserTab) -> List<Text> {
  tab.click(opener())
  names = entry_names(tab)
  tab.click("Close")
  names
}

test "the list is saved, and keeps its dates as days pass" with Bookings = bookings.Invented {} {
  set_time_limit(120s)
  first = open_tab("/")
  add_offer(first, "Stadium concerts")
  first.close()
  tab = open_tab("/")
  expect tab.is_visible("Show all 35") and notices(tab).is_empty()

  tab.visit("/?from=2027-03-19&to=2027-03-19&hotel=arena")
  wait(15h + 1m)
  for _ in 0..2 {
    expect tab.is_visible("Invented reservations, as of Tue Mar 2, 2027")
    expect tab.has_text(css(".pace header"), "against Fri Mar 13, 2026")
    tab.reload()
  }

  tab.click(opener())
  expect tab.texts(css(".entries .hint")) == ["Arena · Thu Mar 19 – Sun Mar 22, 2026"]
}

test "an entry that was saved from an older offer keeps its nights and its figures"
    with Bookings = bookings.Invented {} {
  set_time_limit(120s)
  tab = open_tab("/?aside=Stadium+concerts.arena.2026-03-19.2026-03-21")
  tab.click("Add to mine")
  tab.visit("/?hotel=arena&from=2027-03-21&to=2027-03-21")
  expect figures(tab) is Figures { sold: "29", gap: "14 fewer than", .. }
  expect tab.is_visible("Show all 36")
}

test "two tabs that change the list keep each other's changes" {
  set_time_limit(120s)
  (one, other) = (open_tab("/"), open_tab("/"))
  for tab in [one, other] { tab.click(opener()) }
  for (tab, name) in [(one, "Gig"), (other, "Fair"), (one, "Storm")] { set_aside_as(tab, name) }
  other.click(css(".entries li:first-child button"))
  wait(1s)
  for tab in [one, other] {
    expect entry_names(tab) == ["Fair", "Storm"]
    tab.reload()
    expect listed(tab) == ["Fair", "Storm"] and notices(tab).is_empty()
  }
}

test "if saving fails, the page says so and keeps working" {
  set_time_limit(120s)
  tab = open_tab("/?from=2027-03-12&to=2027-03-12")
  add_offer(tab, "Trade fair")
  tab.set_storage_full(true)
  tab.click(opener())
  for name in ["Gig", "Storm"] { set_aside_as(tab, name) }
  expect entry_names(tab) == ["Trade fair", "Gig", "Storm"]
  expect tab.has_text(css("dialog"), "couldn’t save your list")
  tab.click(css(".entries li:nth-child(2) button"))
  tab.click("Close")
  expect tab.has_text(css(".notice"), "couldn’t save your list")
  expect tab.has_text(css(".pace header"), "against Fri Mar 20, 2026")

  tab.set_storage_full(false)
  add_offer(tab, "Conference")
  expect notices(tab).is_empty() and listed(open_tab("/")) == ["Trade fair", "Storm", "Conference"]
}

test "a saved list that can't be read starts empty, and the page says so" {
  tab = open_tab("/")
  tab.store(:local, "set-aside", `{"entries":[{"name":"Gig","nights":{"first":2,"last":1}}]}`)
  tab.reload()
  expect notices(tab) == ["Your saved list couldn’t be read, so it starts empty."]
  add_offer(tab, "Trade fair")
  expect notices(tab).is_empty() and listed(tab) == ["Trade fair"]
}

fn link_of(tab: BrowserTab) -> Text {
  wait(1s)
  tab.address()
}

const concerts = "Stadium+concerts.arena.2026-03-19.2026-03-21"
const fair = "Trade+fair.all.2026-03-03.2026-03-06"

// Opens a link in a browser that has saved only the trade fair.
fn with_fair_saved(link: Str) -> BrowserTab {
  tab = open_tab("/")
  add_offer(tab, "Trade fair")
  tab.visit(link)
  tab
}

test "a name is the same after a reload, and in a link" {
  set_time_limit(120s)
  name = each(`Rock & roll, 50%; "live"`, "a+b ~ #1 %7E <i>é.🎸")
  tab = open_tab("/")
  tab.click(opener())
  set_aside_as(tab, name)
  link = link_of(tab)
  tab.reload()
  expect listed(tab) == [name] and notices(tab).is_empty()
  tab.visit("/")
  expect link_of(tab) == link
  expect listed(open_tab(link.replace("/?", "/index.html?"), browser: "other")) == [name]
}

test "a link shows the sender's figures" with Bookings = bookings.Invented {} {
  set_time_limit(120s)
  sender = open_tab("/?from=2027-03-19&to=2027-03-26&hotel=arena", browser: "sender")
  add_offer(sender, "Stadium concerts")
  tab = with_fair_saved(link_of(sender))
  parts = css(".warnings, .board, .night-table")
  expect tab.texts(parts) == sender.texts(parts) and tab.is_visible("Show all 35")
  expect tab.has_text(css(".notice"), "isn’t your saved one")
}

test "a link from someone who has never had a list shows their figures too"
    with Bookings = bookings.Invented {} {
  set_time_limit(180s)
  sender = open_tab("/", browser: "sender")
  expect link_of(sender) == "/"
  sender.click(css(".warning-card:first-child"))
  link = link_of(sender)

  reader = open_tab("/")
  reader.click(opener())
  reader.click("Add them all")
  reader.visit(link)
  expect figures(reader) is Figures { sold: "164", gap: "100 fewer than", projected: "70%", .. }
  expect figures(reader).range == "Low 59%, high 80%"
  expect reader.is_visible("Add to mine")
  reader.click("Use mine")
  expect reader.texts(opener()) == ["Set aside: 10 entries"]
  expect figures(reader) is Figures { sold: "164", gap: "20 fewer than", projected: "75%", .. }
  expect figures(reader).range == "Low 69%, high 78%"

  third = open_tab(link, browser: "third")
  expect figures(third) is Figures { sold: "164", gap: "100 fewer than", .. }
  expect notices(third).is_empty()

  // An address with no list still stands for the saved one.
  reader.visit("/?hotel=arena&from=2027-03-18&to=2027-03-21")
  expect figures(reader) is Figures { sold: "164", gap: "20 fewer than", .. }
  expect notices(reader).is_empty()
}

type History = never_had_one | has_one | emptied_it | took_a_links | dropped_a_links

fn sender_who(history: History) -> BrowserTab {
  came_by_link = history is :took_a_links | :dropped_a_links
  tab = open_tab(if came_by_link { "/?aside={fair}" } else { "/" }, browser: "sender")
  if history is :has_one | :emptied_it { add_offer(tab, "Trade fair") }
  if history is :dropped_a_links { tab.click("Use mine") }
  if history is :emptied_it {
    for target in [opener(), css(".entries button"), "Close"] { tab.click(target) }
  }

  tab
}

type Way = night | weeks | warning | hotel | channel | typed_address

fn choose_by(tab: BrowserTab, way: Way) {
  match way {
    :night => tab.press_in("Nights", "down")
    :weeks => tab.click("4 weeks")
    :warning => tab.click(css(".warning-card:first-child"))
    :hotel => tab.click(choice("Harbor"))
    :channel => tab.click(choice("Our website"))
    :typed_address => tab.visit("/index.html?hotel=harbor")
  }
}

test "a link to anything chosen shows the sender's figures, and leaves the reader's list alone" {
  set_time_limit(180s)
  sender = sender_who(History.all[each(0..History.all.size)])
  choose_by(sender, Way.all[each(0..Way.all.size)])

  // By the reader's own list, the Harbor's March 12 has other figures than by any sender's.
  reader = open_tab("/?aside=Regatta.harbor.2026-03-13.2026-03-13")
  reader.click("Add to mine")
  saved = reader.stored(:local, "set-aside")
  reader.visit(link_of(sender))
  parts = css(".warnings, .board, .night-table")
  expect reader.texts(parts) == sender.texts(parts) and reader.is_visible("Use mine")
  wait(1s)
  expect saved is not none and reader.stored(:local, "set-aside") == saved
}

test "a list that has always been empty is in the address just while something is chosen" {
  tab = open_tab("/")
  always(
    () => tab.address() == "/" or tab.address().contains("aside=none"),
    () => {
      for address in ["/?hotel=harbor&aside=none", "/"] {
        tab.click(choice("Harbor"))
        expect link_of(tab) == address
      }
    },
  )

  expect tab.stored(:local, "set-aside") is none
  expect link_of(sender_who(:emptied_it)) == "/?aside=none"
}

test "an empty list that came in the address stays there" with Bookings = bookings.Invented {} {
  set_time_limit(120s)
  tab = open_tab("/?aside=none")
  expect link_of(tab) == "/?aside=none" and notices(tab).is_empty()
  for target in [choice("Harbor"), "All hotels"] { tab.click(target) }
  expect link_of(tab) == "/?aside=none" and notices(tab).is_empty()
}

test "the address follows a change that's made in another tab"
    with Bookings = bookings.Invented {} {
  set_time_limit(120s)
  (first, second) = (open_tab("/"), open_tab("/"))
  add_offer(second, "Trade fair")
  expect link_of(first) == "/?aside={fair}"
  for target in [opener(), css(".entries button")] { second.click(target) }
  expect link_of(first) == "/?aside=none"
}

test "a link changes the saved list only if it's added to it" {
  set_time_limit(120s)
  (pick, shown, saved) = each(
    ("Use mine", "Trade fair", "Trade fair"),
    ("Add to mine", "Trade fair, Stadium concerts", "Trade fair, Stadium concerts"),
    ("1 week", "Stadium concerts", "Trade fair"),
  )

  tab = with_fair_saved("/?aside={concerts}")
  tab.click(pick)
  for address in [link_of(tab), "/"] {
    expect listed(tab).join(", ") == shown and tab.is_visible("Use mine") == (shown != saved)
    tab.visit(address)
  }

  expect listed(tab).join(", ") == saved
}

test "until one is picked, changes affect only the address, even if the lists come to match" {
  set_time_limit(120s)
  tab = with_fair_saved("/?aside={concerts}~{fair}")
  tab.click(opener())
  set_aside_as(tab, "Gig")
  for row in [3, 1, 1] { tab.click(css(".entries li:nth-child({row}) button")) }
  expect link_of(tab) == "/?aside=none"
  tab.reload()
  expect listed(tab).is_empty()
  tab.click("Use mine")
  add_offer(tab, "Conference")
  tab.visit("/")
  expect listed(tab) == ["Trade fair", "Conference"]
}

test "a link with the saved entries in another order is the saved list" {
  set_time_limit(120s)
  tab = with_fair_saved("/?aside={concerts}")
  tab.click("Add to mine")
  tab.visit("/?aside={concerts}~{fair}")
  expect notices(tab).is_empty()
}

test "the page says how many of a link's entries it skipped" {
  set_time_limit(120s)
  tab = with_fair_saved("/?aside=Gig.ritz~{fair}~{each("Gig.all.2026-0", "Rock%2", "Caf%C3")}")
  expect notices(tab) == ["Skipped 2 damaged entries in this link’s list of nights set aside."]
  expect listed(tab) == ["Trade fair"]
}

const gig = "Gig.arena.2026-03-19.2026-03-21"
const one_damaged = "Skipped 1 damaged entry in this link’s list of nights set aside."

test "a damaged entry leaves the address at once, and Use mine clears all that the link brought"
    with Bookings = bookings.Invented {} {
  set_time_limit(120s)
  tab = open_tab("/?aside={gig}~Gig.ritz")
  expect notices(tab).size == 2 and tab.is_visible(one_damaged)
  expect link_of(tab) == "/?aside={gig}" and tab.is_visible("Compared with another week")
  tab.click("Use mine")
  expect notices(tab).is_empty()
  expect link_of(tab) == "/?aside=none" and not tab.is_visible("Compared with another week")
}

test "a link's entry can be added if it ends tomorrow, but no later"
    with Bookings = bookings.Invented {} {
  set_time_limit(120s)
  tab = open_tab("/?aside=Gig.arena.2027-03-02.2027-03-02~Late.arena.2027-03-03.2027-03-03")
  expect tab.is_visible(one_damaged)
  tab.click("Add to mine")
  expect notices(tab).is_empty()
  tab.click(opener())
  expect tab.texts(css(".entries li")) == ["Gig Arena · Tue Mar 2, 2027 Remove"]
}

test "a link's sound entries after the fiftieth aren't called damaged" {
  set_time_limit(120s)
  entries = List.filled_by(52, i => "Gig{i}.arena.2026-03-19.2026-03-21").join("~")
  full = "Skipped 2 entries in this link’s list of nights set aside, because a list holds only 50."
  tab = open_tab("/?aside={entries}")
  expect tab.texts(css("p.notice")) == [full]
  expect listed(tab) == List.filled_by(50, i => "Gig{i}")

  tab.visit("/?aside={entries}~Gig.ritz")
  expect tab.texts(css("p.notice")) == [one_damaged, full]
}

test "every way of adding refuses a fifty-first entry" {
  set_time_limit(120s)
  fifty = List.filled_by(50, i => "Gig{i}.arena.2026-03-19.2026-03-21").join("~")
  tab = with_fair_saved("/?aside={fifty}")
  tab.click("Add to mine")
  tab.click(opener())
  set_aside_as(tab, "Storm")
  tab.click("Add them all")
  tab.click(css(".offers li:first-child button"))
  refusals = tab.texts(role(:alert))
  expect refusals.count(it => it == "The list can have at most 50 entries, so nothing was added.")
    == 4
  expect entry_names(tab).size == 50
  tab.visit("/")
  expect listed(tab) == ["Trade fair"]
}
