#!/usr/bin/env python3
"""No swipe leaves the page, and leaving with readings asks first."""
import sys

sys.dont_write_bytecode = True
from chromium import open_tab

ROWS = ".readings tbody tr"


def swipe(tab, x, y, right, down):
    def touch(kind, *points):
        tab.call("Input.dispatchTouchEvent", type=kind, touchPoints=list(points))

    touch("touchStart", {"x": x, "y": y})
    for step in range(1, 13):
        touch("touchMove", {"x": x + right * step / 12, "y": y + down * step / 12})
    touch("touchEnd")


def swipe_from(tab, selector, right, down):
    box = tab.box(selector)
    swipe(tab, box["left"] + 12, box["top"] + box["height"] / 2, right, down)
    tab.pass_frames(60)


def is_same_page(tab):
    return tab.run("self.isFirstVisit") is True


with open_tab() as tab:
    tab.resize(390, 800)
    tab.call("Emulation.setTouchEmulationEnabled", enabled=True)
    tab.call("Page.navigate", url=tab.site + "licenses.txt")
    tab.visit_page()
    tab.run("self.isFirstVisit = true")
    tab.press("r", "Home", "t", "t")
    readings = tab.texts(ROWS)
    assert len(readings) == 2, readings

    for start in [".readings", ".mix"]:
        swipe_from(tab, start, 300, 0)
        assert is_same_page(tab) and tab.questions == 0, f"a swipe from {start} went Back"
    assert tab.texts(ROWS) == readings

    # The tally and the map's label would both change with a new strip.
    caption = tab.texts(".caption")
    for asked, leave in enumerate(["location.reload()", "history.back()"], start=1):
        tab.run(leave)
        tab.pass_frames(60)
        assert tab.questions == asked and is_same_page(tab), f"{leave} didn't ask"
        assert tab.texts(ROWS) == readings and tab.texts(".caption") == caption

    tab.press(*["t"] * 18)
    scrolled = "document.querySelector('.readings').scrollTop"
    for down in [100, -100]:
        before = tab.run(scrolled)
        swipe_from(tab, ".readings", 0, down)
        assert (tab.run(scrolled) - before) * down < 0, "the table didn't scroll"
