#!/usr/bin/env python3
"""Judges the page by its pixels, with forced colors on, in a light theme and a dark one."""
import base64
import json
import sys

sys.dont_write_bytecode = True
from support.chromium import open_tab

# At this scale, even the thinnest letter has pixels of its own color.
SCALE = 3

# Defines `colors(box)`, which gives each color in a box of the picture and its share, most first.
READ_PICTURE = """async (png, scale) => {
  const picture = await createImageBitmap(new Blob([Uint8Array.from(atob(png), it => it.charCodeAt(0))]))
  const pen = new OffscreenCanvas(picture.width, picture.height).getContext("2d", { willReadFrequently: true })
  pen.drawImage(picture, 0, 0)
  window.colors = box => {
    const { data } = pen.getImageData(...[box.x, box.y, box.width, box.height].map(it => Math.round(it * scale)))
    const counts = new Map()
    for (const pixel of new Uint32Array(data.buffer)) counts.set(pixel, (counts.get(pixel) ?? 0) + 1)
    return [...counts].sort((a, b) => b[1] - a[1])
      .map(([pixel, count]) => [[0, 8, 16].map(shift => pixel >> shift & 255), 4 * count / data.length])
  }
}"""

# Gives each piece of text in these elements that's in sight, with its colors.
READ_TEXT = """selector => [...document.querySelectorAll(selector)].flatMap(element =>
  [...element.childNodes].filter(node => node.nodeType == Node.TEXT_NODE && node.data.trim()).flatMap(node => {
    const range = new Range()
    range.selectNode(node)
    const box = [...range.getClientRects()].sort((a, b) => b.width - a.width)[0]
    const is_in_sight = box?.width > 1 && box.top >= 0 && box.bottom <= innerHeight && !element.closest(".sr-only")
    return is_in_sight ? [[node.data, colors(box).slice(0, 2)]] : []
  }))"""

faults = []


def check(is_right, fault):
    if not is_right:
        faults.append(f"{theme}: {fault}")


def luminance(color):
    linear = [part / 3294.6 if part <= 10 else ((part / 255 + 0.055) / 1.055) ** 2.4 for part in color]
    return 0.2126 * linear[0] + 0.7152 * linear[1] + 0.0722 * linear[2]


def contrast(one, other):
    dark, light = sorted([luminance(one), luminance(other)])
    return (light + 0.05) / (dark + 0.05)


def look():
    tab.run(f'({READ_PICTURE})("{base64.b64encode(tab.screenshot()).decode()}", {SCALE})')


def colors(box):
    return tab.run(f"colors({json.dumps(box)})")


def ink(box):
    """The share of a box that stands out from the page's background."""
    return sum(share for color, share in colors(box) if contrast(color, paper) >= 3)


def check_text(selector):
    pieces = tab.run(f"({READ_TEXT})({json.dumps(selector)})")
    assert pieces, f"there's no text in {selector}"
    for text, commonest in pieces:
        ratio = contrast(commonest[0][0], commonest[-1][0])
        check(ratio >= 4.5, f"“{text}” has a contrast of {ratio:.1f} to 1")


def check_the_arena():
    tab.visit("/?hotel=arena")
    look()
    check_text(".choice[aria-pressed=true] :is(.name, .full), [aria-label^='Fri Mar 5:'] .full")
    check(ink(tab.box("[aria-label=Hotels] .choice:nth-of-type(4) .sold")) > 0.8, "the Harbor has no bar")
    samples = [colors(tab.box(f"figure .key.{line}"))[:2] for line in ["sold", "projected", "last-year"]]
    check(all(samples.count(it) == 1 for it in samples), "the chart's key draws two lines alike")


# This has chosen nights of each standing, marked nights, a chosen row of each kind, and notices.
BUSY = "/?hotel=arena&from=2027-03-02&to=2027-03-15&aside=Fair.all.2026-03-03.2026-03-05~damaged"
FIRST_WARNING = "/?hotel=arena&channel=travel_sites&from=2027-03-18&to=2027-03-21"


def check_all_text():
    for address, pointed_at in [(BUSY, ".choice[aria-pressed=true]"), (FIRST_WARNING, "[aria-current=true]")]:
        tab.visit(address)
        tab.hover(tab.middle(pointed_at))
        tab.settle()
        look()
        check_text("body *")

    tab.hover(tab.middle(".night"))
    tab.wait_for(":popover-open [role=tooltip]")
    look()
    check_text("[role=tooltip]")

    for target, opened in [
        (".probe", ".readout"),
        ("tbody .swapped", "[popover]:has(.reason):popover-open"),
        (".masthead button", "dialog"),
        (".opener", "dialog"),
    ]:
        tab.visit(BUSY)
        tab.click(tab.middle(target))
        tab.wait_for(opened)
        look()
        check_text(f"{opened} *")


def check_what_is_chosen():
    def inks(address, selectors):
        tab.visit(address)
        look()
        return [ink(tab.box(it)) for it in selectors]

    for address, selectors in [
        (FIRST_WARNING, [".warning-card", "[aria-label=Hotels] .choice:nth-of-type(3)",
                         "[aria-label=Channels] .choice:nth-of-type(2)", "[aria-label^='Fri Mar 19:']"]),
        ("/?from=2027-03-02&to=2027-03-29", [".segmented :nth-child(3)", "[aria-label^='Tue Mar 16:']"]),
    ]:
        for selector, plain, chosen in zip(selectors, inks("/", selectors), inks(address, selectors)):
            check(chosen > plain + 0.05, f"{selector} doesn't stand out when it's chosen")

    tab.run("scrollTo(0, document.body.scrollHeight)")
    tab.settle()
    look()
    check_text("[aria-current=page]")
    check(ink(tab.box("[aria-current=page]")) > 0.5, "the table's current page doesn't stand out")


def corner(selector, side, size):
    box = tab.box(selector)
    return {"x": box["left"] if side == "left" else box["right"] - size, "y": box["top"], "width": size, "height": size}


def along(box):
    """A thin strip along the middle, which leaves out edges that fall between pixels."""
    return {"x": box["x"] + 0.6, "y": box["y"] + box["height"] / 2 - 0.3, "width": box["width"] - 1.2, "height": 0.6}


def check_key(name, sample, explained):
    """A key's sample must show, in the color of what it explains, and be about as dense."""
    strongest = [next((color for color, _ in colors(box) if contrast(color, paper) >= 3), None)
                 for box in [sample, explained]]
    check(strongest[0] and strongest[0] == strongest[1] and abs(ink(sample) - ink(explained)) < 0.15,
          f"the key's {name} doesn't match what it explains")


def check_keys():
    tab.visit("/?hotel=arena&from=2027-03-08&to=2027-03-21&aside=Gig.all.2026-05-19.2026-05-19")
    look()
    for bar in [".choice[aria-pressed=false]", ".choice[aria-pressed=true]", "tbody"]:
        sold, changing, mark = [tab.box(f"{bar} .bar {part}") for part in [".sold", ".changing", ".mark"]]

        # What's sold is drawn over the start of the hatching.
        changing.update(x=sold["right"], width=changing["right"] - sold["right"])
        for part, box in [(".sold", sold), (".changing", changing), (".mark", mark)]:
            check_key(f"{part}, in {bar},", along(tab.box(f".breakdown .legend {part}")), along(box))

    plain = ".night[aria-selected=false]"
    check_key("flag", tab.box(".legend .behind svg"), tab.box(f"{plain}.behind svg"))
    check_key("“Ahead”", tab.box(".legend .ahead .swatch"), corner(f"{plain}.ahead .full", "left", 10))
    check(ink(corner(f"{plain}.on_pace .full", "left", 10)) == 0, "a night that's on pace has a mark")
    check_key("corner", corner(".legend .swapped", "right", 7), corner(".tile.swapped", "right", 7))

    # A contrast theme may have only one color to draw in, so the lines must differ without it.
    patterns = []
    for line in ["sold", "projected", "last-year"]:
        stroke, dashes = tab.run(f"""(it => [it.stroke.match(/\\d+/g).slice(0, 3).map(Number), it.strokeDasharray])
          (getComputedStyle(document.querySelector("polyline.{line}")))""")
        sample = along(tab.box(f"figure .key.{line}"))
        is_alike = stroke in [color for color, _ in colors(sample)[:2]] and (ink(sample) > 0.9) == (dashes == "none")
        check(contrast(stroke, paper) >= 3 and is_alike, f"the key's {line} line doesn't match the chart's")
        patterns.append(dashes)
    check(len(set(patterns)) == 3, "two of the chart's lines differ only in color")


with open_tab() as tab:
    tab.resize(1440, 1200, SCALE)
    for theme, paper in [("light", [255, 255, 255]), ("dark", [0, 0, 0])]:
        media = {"forced-colors": "active", "prefers-color-scheme": theme}
        tab.call("Emulation.setEmulatedMedia", features=[{"name": k, "value": v} for k, v in media.items()])
        check_the_arena()
        check_all_text()
        check_what_is_chosen()
        check_keys()

sys.exit("\n".join(faults) or None)
