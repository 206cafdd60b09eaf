import test_tabs { css, open_tab, role }
import ./bookings { Bookings }
import ./samples { SmallBook, choice, style_percent }

with test_tabs, Bookings = SmallBook {}

test "the table has a row for each chosen night" {
  tab = open_tab("/")
  tab.click(choice("Harbor"))
  rows = tab.texts(css("tbody tr"))
  expect rows.size == 14
  expect rows[9..12] == [
    "Thu Mar 11 On pace 0 0 0 0 0% 0 0 72",
    "Fri Mar 12 Behind 36 45 −9 +7 60% 43 80 29",
    "Sat Mar 13 Ahead 68 20 +48 +4 100% 72 70 0",
  ]
}

test "the nights that are behind can be sorted, and download as they show" {
  tab = open_tab("/")
  tab.click("Only nights behind")
  tab.click(role(:button, "Sold"))
  expect tab.texts(css("tbody tr > :first-child")) == ["Fri Mar 12", "Wed Mar 10", "Thu Mar 11"]
  tab.click("Download CSV")
  expect tab.downloads()[0].text().lines() == [
    "Night,Hotel,Channel,Pace,Sold,Last year then,Projected,Last year's end,Available,Left empty",
    "2027-03-12,All,All,Behind,36,45,43,80,500,457",
    "2027-03-10,All,All,Behind,40,60,40,60,500,460",
    "2027-03-11,All,All,Behind,40,60,40,60,500,460",
  ]
}

test "a download has every page, and choosing fewer nights doesn't strand the table" {
  tab = open_tab("/")
  tab.click("12 weeks")
  tab.click("Next page")
  tab.click("Download CSV")
  expect tab.downloads()[0].text().lines().size == 85
  tab.click("1 week")
  expect tab.count(css("tbody tr")) == 7
}

test "the table says so when no night is behind" {
  tab = open_tab("/")
  tab.click("1 week")
  tab.click("Only nights behind")
  expect tab.is_visible("None of these nights is behind.") and tab.is_disabled("Download CSV")
}

test "a channel's row doesn't count other channels' rooms as empty" {
  tab = open_tab("/?hotel=harbor&channel=travel_sites&from=2027-03-12&to=2027-03-12")
  expect tab.texts(css("tbody tr")) == ["Fri Mar 12 Behind 6 25 −19 −3 4% 3 10 29"]
  tab.click("Download CSV")
  expect tab.downloads()[0].text().lines()[1]
    == "2027-03-12,Harbor,Travel sites,Behind,6,25,3,10,72,29"
}

test "a night's bar is drawn against the rooms available" {
  tab = open_tab("/?hotel=harbor&from=2027-03-12&to=2027-03-12")
  expect [".sold", ".changing"].map(part => style_percent(tab, "tbody {part}", "width")) == [50, 60]
}
