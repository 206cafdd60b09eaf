// The ways in which tests find things on the page, drive it and read it back.
import test_tabs { BrowserTab, css }
import ./days { Day }

// Targets.

pub fn cell(night: Day) -> Text { css("#night-{night}") }

pub fn choice(label: Str) -> Text { css(".choice", showing: label) }

pub fn opener() -> Text { css(".opener") }

// What the page shows.

pub fn chosen_nights(tab: BrowserTab) -> Text { tab.texts(css(".pace h2")).join("") }

pub fn chosen_scope(tab: BrowserTab) -> Text { tab.texts(css(".pace header strong")).join("") }

pub fn notices(tab: BrowserTab) -> List<Text> { tab.texts(css(".notice")) }

// The four large figures over the curves. `gap` is as in "14 fewer than", and `range` as in
// "Low 39%, high 55%".
pub data Figures {
  sold: Text,
  gap: Text,
  to_come: Text,
  projected: Text,
  range: Text?,
  empty: Text,
}

pub fn figures(tab: BrowserTab) -> Figures {
  Figures {
    sold: number_under(tab, "Sold so far"),
    gap: only_text(tab, ".figures .toned")?.strip_suffix(" at this point last year")
      else panic("there's no gap, or it's worded wrongly"),
    to_come: number_under(tab, "Still to come"),
    projected: number_under(tab, "Projected to fill"),
    range: only_text(tab, ".figures .range"),
    empty: number_under(tab, "Left empty"),
  }
}

// One of those figures, with its heading and all of its captions.
pub fn figure_in_full(tab: BrowserTab, heading: Str) -> Text {
  tab.texts(css(".figures div", showing: heading)).join("")
}

fn number_under(tab: BrowserTab, heading: Str) -> Text {
  place = tab.texts(css(".figures dt")).find(heading) else panic("there's no such heading")
  tab.texts(css(".figures dt + dd"))[place]
}

fn only_text(tab: BrowserTab, selector: Str) -> Text? {
  found = tab.texts(css(selector))
  expect found.size <= 1
  found.first()
}

// Reads one of the chart's lines from left to right, and returns its two ends and each point at
// which it changes, as "lead,rooms".
pub fn steps(tab: BrowserTab, line: Str) -> Text {
  drawn = tab.attribute(css("polyline.{line}"), "points") else panic("the line has no points")
  points = drawn.words().list().reversed()
  var kept = List<Text>()
  for i, point in points {
    if i == 0 or i == points.size - 1 or point.cut(',').1 != points[i - 1].cut(',').1 {
      kept.push(point)
    }
  }

  kept.join(" ")
}

// Reads a length from an element's own style, to the nearest percent.
pub fn style_percent(tab: BrowserTab, selector: Str, property: Str) -> Int? {
  style = try tab.attribute(css(selector), "style")
  rest = try style.cut_text("{property}:").1
  (try rest.cut('%').0.trim().to_float()).round().to_int()
}

// Whether all the matches in a panel are inside it, from side to side. There has to be one.
pub fn fits_in(tab: BrowserTab, panel: Str, selector: Str) -> Bool {
  frame = tab.bounding_box(css(panel))
  boxes = tab.bounding_boxes(css("{panel} {selector}"))
  boxes.all(box => frame.x <= box.x and box.x + box.width <= frame.x + frame.width)
}

// The sheet in which nights are set aside.

// Sends the open sheet's form under this name.
pub fn set_aside_as(tab: BrowserTab, name: Str) {
  tab.type("Name", name)
  tab.click("Set aside")
}

// Sets aside every like night of Friday, March 12, in the chosen hotel, and closes the sheet.
pub fn set_aside_five_fridays(tab: BrowserTab) {
  tab.click(opener())
  tab.type("First night", "2026-02-27")
  tab.type("Last night", "2026-03-27")
  set_aside_as(tab, "Repairs")
  tab.click("Close")
}

// Adds the first known event that has this name, and closes the sheet.
pub fn add_offer(tab: BrowserTab, name: Str) {
  tab.click(opener())
  row = tab.texts(css(".offers strong")).find(name) else panic("that isn't offered")
  tab.click(css(".offers li:nth-child({row + 1}) button"))
  tab.click("Close")
}

pub fn entry_names(tab: BrowserTab) -> List<Text> { tab.texts(css(".entries strong")) }
