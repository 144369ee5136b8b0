#!/usr/bin/env python3
"""No swipe leaves the page, and leaving with readings asks first."""
import sys
import time
from concurrent.futures import ThreadPoolExecutor

sys.dont_write_bytecode = True
from chromium import open_tab

ROWS = ".readings tbody tr"


def swipe(tab, x, y, right, down):
    def touch(kind, *points):
        tab.call("Input.dispatchTouchEvent", type=kind, touchPoints=list(points))

    touch("touchStart", {"x": x, "y": y})
    for step in range(1, 13):
        touch("touchMove", {"x": x + right * step / 12, "y": y + down * step / 12})
    touch("touchEnd")

    # The browser slides the page away before it goes Back.
    time.sleep(1)


def swipe_from(tab, selector, right, down):
    box = tab.box(selector)
    swipe(tab, box["left"] + 12, box["top"] + box["height"] / 2, right, down)


def is_same_page(tab):
    return tab.run("self.isFirstVisit") is True


def come_from_another_page(tab):
    tab.resize(390, 800)
    tab.call("Emulation.setTouchEmulationEnabled", enabled=True)
    tab.call("Page.navigate", url=tab.site + "licenses.txt")
    tab.visit_page()
    tab.run("self.isFirstVisit = true")
    tab.press("r")


with open_tab() as tab:
    come_from_another_page(tab)
    tab.press("Home", "t", "t")
    readings = tab.texts(ROWS)
    assert len(readings) == 2, readings
    for start in [".readings", ".mix"]:
        swipe_from(tab, start, 300, 0)
        assert is_same_page(tab) and tab.questions == 0, f"a swipe from {start} went Back"
    assert tab.texts(ROWS) == readings

    # The tally would change with a new strip.
    caption = tab.texts(".caption")
    for asked, leave in enumerate(["location.reload()", "history.back()"], start=1):
        tab.run(leave)
        tab.pass_frames(60)
        assert tab.questions == asked and is_same_page(tab), f"{leave} didn't ask"
        assert tab.texts(ROWS) == readings and tab.texts(".caption") == caption

    tab.press(*["t"] * 18)
    scrolled = "document.querySelector('.readings').scrollTop"
    for down in [100, -100]:
        before = tab.run(scrolled)
        swipe_from(tab, ".readings", 0, down)
        assert (tab.run(scrolled) - before) * down < 0, "the table didn't scroll"


# Some parts have to be opened, and a swipe to the left may close How it works again.
def show(tab, part):
    if part == ".plot":
        tab.run("document.querySelector('[role=tab]:last-child').click()")
    if part in [".about", ".ledger"] and not tab.texts(part):
        tab.press("?")
    tab.pass_frames(20)
    tab.run(f"document.querySelector({part!r}).scrollIntoView()")


# Each part gets its own browser, since a swipe that was stopped can keep a later one from going Back.
def swipe_every_way(part):
    with open_tab() as tab:
        come_from_another_page(tab)
        for x_end, y_end in [(389, None), (1, None), (None, 799), (None, 1)]:
            show(tab, part)
            box = tab.box(part)
            x = box["left"] + (box["width"] - 4 if x_end == 1 else 4)
            y = box["top"] + min(box["height"] / 2, 200)
            swipe(tab, x, y, (x_end or x) - x, (y_end or y) - y)
            assert is_same_page(tab), f"a swipe from {part} left the page"
        if part == ".about":
            assert tab.run("document.querySelector('.about').scrollTop") > 0, "it didn't scroll"


PARTS = ".reticle .caption .map .notes .readings .plot .tools .mix .ledger .about".split()
with ThreadPoolExecutor(4) as pool:
    list(pool.map(swipe_every_way, PARTS))
