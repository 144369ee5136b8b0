#!/usr/bin/env python3
"""In a light or a dark high-contrast theme, what's drawn can be told from the panel behind it."""
import sys

sys.dont_write_bytecode = True
from chromium import open_tab

# WCAG asks this much of a part of a graphic.
LEAST_CONTRAST = 3

# The greatest ratio of brightness between the same pixel of two PNGs.
COMPARE = """async (...pictures) => {
  const linear = byte => byte <= 10 ? byte / 3294 : ((byte / 255 + 0.055) / 1.055) ** 2.4
  const [one, other] = await Promise.all(pictures.map(async text => {
    const image = await createImageBitmap(new Blob([Uint8Array.from(atob(text), c => c.charCodeAt())]))
    const pen = new OffscreenCanvas(image.width, image.height).getContext("2d")
    pen.drawImage(image, 0, 0)
    const bytes = pen.getImageData(0, 0, image.width, image.height).data
    return Array.from({ length: bytes.length / 4 }, (_, k) =>
      0.05 + [0.2126, 0.7152, 0.0722].reduce((sum, share, c) => sum + share * linear(bytes[4 * k + c]), 0))
  }))
  return one.reduce((most, light, k) => Math.max(most, light / other[k], other[k] / light), 1)
}"""


def contrast_of(tab, part):
    """How much hiding a part, and not what's inside it, changes the screen there."""
    box = tab.run(f"{part}.getBoundingClientRect().toJSON()")
    clip = dict(x=box["x"] - 2, y=box["y"] - 2, width=box["width"] + 4, height=box["height"] + 4, scale=1)
    tab.run(f"for (const inside of {part}.querySelectorAll('div')) inside.style.visibility = 'visible'")
    pictures = []
    for visibility in ["hidden", ""]:
        tab.run(f"{part}.style.visibility = {visibility!r}")
        pictures.append(tab.call("Page.captureScreenshot", clip=clip)["data"])
    return tab.run(f"({COMPARE})(...{pictures!r})")


def take_two_readings(tab):
    """At Speed 100 and then 65, which is a little under half as fast."""
    for keys in [["ArrowRight"] * 20, ["ArrowLeft"] * 7]:
        tab.press(*keys)
        tab.pass_frames(480)
        tab.press("r", "t", "r")
    assert len(tab.texts(".plot line.fit")) == 1, tab.texts(".notes")


# The browser recolors words by itself. These are the parts that are drawn.
PARTS = ".glass :is(svg:not(.plot svg), .plot svg *:not(svg, g), span:empty, .map, .map div)"

with open_tab() as tab:
    tab.resize(1280, 720)
    tab.visit_page()
    take_two_readings(tab)
    tab.press("r", "l", "l")

    # A thin line then fills whole pixels.
    tab.resize(1280, 720, pixel_ratio=2)
    faint = []
    for theme in ["light", "dark"]:
        features = {"forced-colors": "active", "prefers-color-scheme": theme}
        tab.call("Emulation.setEmulatedMedia", features=[{"name": n, "value": v} for n, v in features.items()])
        tab.pass_frames(30)
        for index in range(len(tab.texts(PARTS))):
            part = f"document.querySelectorAll({PARTS!r})[{index}]"
            if (contrast := contrast_of(tab, part)) < LEAST_CONTRAST:
                name = tab.run(f"{part}.localName + ' in .' + {part}.closest('[class]').classList")
                faint.append(f"{name} is {contrast:.1f}:1 in the {theme} theme")
    assert not faint, "\n".join(faint)
