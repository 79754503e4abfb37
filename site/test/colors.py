#!/usr/bin/env python3
"""Green means holds, red means fails, and a highlight can be seen.

A page test can only read a canvas's pixels. So this takes pictures of the built site in Chromium,
light and dark, and compares them with answers that were worked out by hand.
"""
import colorsys
import sys

from chromium import FIND_BOXES, READ_PIXELS, open_page

# A pixel is g for green, r for red, y for a highlight's yellow, b for blue, or a dot if it's gray.
HUES = [("r", 0, 20), ("y", 35, 65), ("g", 90, 170), ("b", 200, 260), ("r", 340, 360)]

# Each gives the points to look at in a box. A tick's are clear of its edges and of a verdict's mark.
SPOTS = {
    "bars": lambda box: [(tick_x(box, tick), box["y"] + box["height"] / 2) for tick in range(24)],
    "highlights": lambda box: [(tick_x(box, tick), box["y"] + 3) for tick in range(24)],
    "fill": lambda box: [(box["x"] + 5, box["y"] + 11)],
}

FIRST_SCREEN = [
    ("[data-part=A0] .lane", "bars", "rrrrrrrrrr.............."),
    ("[data-part=A1] .lane", "bars", "gggggggggrggggggggggg.gg"),
    ("[data-part=A2] .lane", "bars", "..b......b...........b.."),
    ("[data-part=A3] .lane", "bars", "gggggggrrrrgggggggr....."),
    ("[data-part=B3] .lane", "bars", "gggggggggggggggggg......"),
    ("[data-signal=request] .lane", "highlights", ".........y.............."),
    ("[data-signal=grant] .lane", "highlights", ".........yyyyyy........."),
    ("[data-part=A0] .lane", "highlights", "y......................."),
    ("[data-part=A1] .lane", "highlights", ".........y.............."),
    ("[data-part=A4] .lane", "highlights", ".........yyyyyy........."),
    ("[data-part=B4] .lane", "highlights", "........................"),
    (".signal .beyond", "fill", ".."),
    (".requirement .verdict", "fill", "r."),
    (".why li", "fill", "rrgrr"),
    (".examples .verdict", "fill", "..r."),
]

# In the sketch Brackets, A fails and B holds.
BRACKETS = [(".requirement .verdict", "fill", "rg")]

# Deadline's B is undecided, and waits on both signals.
EXPLAINING_B = [(".signal .beyond", "fill", "yy")]

# What to click first, and what should then be seen.
SCREENS = [
    (None, FIRST_SCREEN),
    ("[aria-label='Explain B']", EXPLAINING_B),
    ("[role=tab]:nth-child(2)", BRACKETS),
]


def tick_x(box, tick):
    return box["x"] + (tick + 0.2) * box["width"] / 24


def color_letter(pixel):
    if max(pixel) - min(pixel) < 25:
        return "."
    hue = colorsys.rgb_to_hsv(*pixel)[0] * 360
    return next((letter for letter, low, high in HUES if low <= hue <= high), "?")


def mistakes_on_screen(tab, scheme, cases):
    picture = tab.picture({"prefers-color-scheme": scheme})
    for selector, spots, wanted in cases:
        points = [point for box in tab.call(FIND_BOXES, selector) for point in SPOTS[spots](box)]
        seen = "".join(map(color_letter, tab.call(READ_PIXELS, picture, points)))
        if seen != wanted:
            yield f"{scheme}: the {spots} of {selector}\n  wanted {wanted}\n  seen   {seen}"


def main():
    mistakes = []
    with open_page(width=1280) as tab:
        for button, cases in SCREENS:
            if button:
                tab.click(button)
            for scheme in ["light", "dark"]:
                mistakes += mistakes_on_screen(tab, scheme, cases)

    if mistakes:
        sys.exit("\n".join(mistakes))


main()
