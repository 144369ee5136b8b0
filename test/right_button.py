#!/usr/bin/env python3
"""The right button moves the view while measuring, and never bends the front."""
import sys

sys.dont_write_bytecode = True
from chromium import open_tab


def mouse(tab, kind, x, y):
    buttons = 0 if kind == "mouseReleased" else 2
    tab.call("Input.dispatchMouseEvent", type=kind, x=x, y=y, button="right", buttons=buttons, clickCount=1)
    tab.pass_frames(3)


def microns_back(tab):
    return float(tab.texts(".whereabouts span")[1].split()[0])


with open_tab() as tab:
    tab.resize(800, 512)
    tab.visit_page()
    tab.press("r")
    before, remark = microns_back(tab), tab.texts(".notes > [role=status]")
    mouse(tab, "mousePressed", 450, 100)
    mouse(tab, "mouseMoved", 650, 100)
    mouse(tab, "mouseReleased", 650, 100)

    # The seed is random here, and the caption rounds each distance to a tenth.
    assert abs(microns_back(tab) - before - 20.0) < 0.11, (before, microns_back(tab))
    assert tab.texts(".notes > [role=status]") == remark, "it laid a line"

    tab.press("s")
    mouse(tab, "mousePressed", 700, 100)
    assert tab.texts(".hint")[0].startswith("A student is at work."), tab.texts(".caption")
