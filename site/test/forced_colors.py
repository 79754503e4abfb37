#!/usr/bin/env python3
"""With the system's forced colors on, light or dark, the board can still be read from its pixels."""
import sys

from chromium import READ_PIXELS, open_page

# Worked out by hand. A highlighted or true tick is #, and a bar's tick has its verdict's mark.
FIRST_SCREEN = [
    ("[data-part=A0] .lane", "verdicts", "✕" * 10 + "?" * 14),
    ("[data-signal=request] .lane", "highlights", ".........#.............."),
    ("[data-signal=grant] .lane", "highlights", ".........######........."),
    ("[data-signal=request] .lane", "shape", "..#......#...........#.."),
    ("[data-signal=grant] .lane", "shape", ".....##.........##......"),
]

# The same for every track, from the elements that the page tests check.
DESCRIBE_TRACKS = """() => [...document.querySelectorAll(".track:is(.signal, .part)")].flatMap(track => {
  const lane = track.querySelector(".lane"), {signal, part} = track.dataset
  const selector = signal ? `[data-signal=${signal}] .lane` : `[data-part=${part}] .lane`
  const spell = (bars, letter) => {
    const ticks = Array(Number(lane.ariaValueMax) + 1).fill(".")
    for (const bar of lane.querySelectorAll(bars)) {
      ticks.fill(letter(bar), ...["--from", "--to"].map(it => bar.style.getPropertyValue(it)))
    }
    return ticks.join("")
  }

  return [
    [selector, "highlights", spell(".highlight", _ => "#")],
    track.matches(".signal, .leaf")
      ? [selector, "shape", spell(".high, .holds", _ => "#")]
      : [selector, "verdicts", spell(".run", bar => bar.dataset.mark)],
  ]
})"""

# These lead to each sample in turn, two of them with B explained.
BUTTONS = ["[role=tab]:nth-child(1)", "[aria-label='Explain B']"]
BUTTONS += [f"[role=tab]:nth-child({place})" for place in range(2, 7)] + ["[aria-label='Explain B']"]

MEASURE = """selector => {
  const lane = document.querySelector(selector)
  const box = it => it.getBoundingClientRect().toJSON()
  return [box(lane), box(lane.querySelector(".run, .stretch")), Number(lane.ariaValueMax) + 1]
}"""


def shade(pixel, scheme):
    """A pixel is # for the text's color, a dot for the page's, or + for any other."""
    if scheme == "dark":
        pixel = [255 - level for level in pixel]
    return "#" if max(pixel) < 40 else "." if min(pixel) > 215 else "+"


def read_lane(tab, picture, scheme, selector):
    """Gives a letter for each tick, for each of the things that a lane may show."""
    lane, bar, ticks = tab.call(MEASURE, selector)
    width = lane["width"] / ticks

    # These points are clear of a tick's edges, and of a verdict's mark.
    heights = [lane["top"] + 1, bar["top"], bar["top"] + 2, bar["bottom"] - 1]
    shares = [0.3 + step * 0.05 for step in range(9)]
    xs = [lane["x"] + (tick + share) * width for tick in range(ticks) for share in shares]
    pixels = tab.call(READ_PIXELS, picture, [(int(x), round(y)) for y in heights for x in xs])
    shades = "".join(shade(pixel, scheme) for pixel in pixels)
    cells = [shades[at:at + len(shares)] for at in range(0, len(shades), len(shares))]
    above, top, inside, bottom = (cells[at:at + ticks] for at in range(0, len(cells), ticks))

    return {
        "highlights": "".join(["#" if set(it) == {"+"} else "." for it in above]),
        "verdicts": "".join(map(verdict, top, inside)),
        "shape": "".join(map(level, top, bottom)),
    }


def verdict(top, inside):
    if set(inside) == {"#"}:
        return "✕"
    return "✓" if set(top) == {"#"} else "?" if "#" in top else " "


def level(top, bottom):
    return "#" if set(top) == {"#"} else "." if set(bottom) == {"#"} else " "


def mistakes_on_screen(tab, name, cases):
    for scheme in ["light", "dark"]:
        picture = tab.picture({"forced-colors": "active", "prefers-color-scheme": scheme})
        lanes = {it: read_lane(tab, picture, scheme, it) for it in {case[0] for case in cases}}
        for selector, subject, wanted in cases:
            if (seen := lanes[selector][subject]) != wanted:
                yield f"{name}, {scheme}: the {subject} of {selector}\n  wanted {wanted}\n  seen   {seen}"


def main():
    with open_page(width=1366) as tab:
        mistakes = list(mistakes_on_screen(tab, "The first screen", FIRST_SCREEN))
        for button in BUTTONS:
            tab.click(button)
            mistakes += mistakes_on_screen(tab, f"After {button}", tab.call(DESCRIBE_TRACKS))

    if mistakes:
        sys.exit("\n".join(mistakes))


main()
