#!/usr/bin/env python3
"""A link that's opened straight after a crash loses neither the user's work nor its own sketch.

A page test can't kill its browser, so this kills a real one and starts it again.
"""
import sys
import time

from chromium import open_tab, site_and_profile

# A sketch called "L".
LINK = (
    "#eyJ0aXRsZSI6ICJMIiwgInRyYWNlIjogeyJsZW5ndGgiOiAzLCAic2lnbmFscyI6IFtbImEiLCAiIyJdXX0sICJyZXF1aXJl"
    "bWVudHMiOiBbImEiXX0"
)

# A star marks the one that's open.
WANTED = ["Mine", "Brackets", "Does now count?", "Until", "Settling down", "Again and again", "L*"]

READ_TITLES = """() =>
  [...document.querySelectorAll("[role=tab]")].map(it => it.textContent + (it.ariaSelected == "true" ? "*" : ""))"""


def enter_title(tab, title):
    tab.call("() => document.querySelector('[aria-label=Title]').select()")
    tab.send("Input.insertText", text=title)
    tab.send("Input.dispatchKeyEvent", type="keyDown", key="Enter", windowsVirtualKeyCode=13, text="\r")


def expect_titles(tab, when):
    if (seen := tab.call(READ_TITLES)) != WANTED:
        sys.exit(f"{when}:\n  wanted {WANTED}\n  seen   {seen}")


def main():
    with site_and_profile() as (site, profile):
        with open_tab(profile) as tab:
            tab.visit(site)
            enter_title(tab, "Mine")
            time.sleep(4)

        with open_tab(profile) as tab:
            tab.visit(site + LINK)
            time.sleep(3)
            expect_titles(tab, "After the crash")
            tab.send("Page.navigate", url="about:blank")
            tab.visit(site)
            time.sleep(1)
            expect_titles(tab, "After loading the page again")


main()
