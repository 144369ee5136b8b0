#!/usr/bin/env python3
"""In a light or a dark high-contrast theme, what's drawn can be told from the panel behind it."""
import sys

sys.dont_write_bytecode = True
from chromium import open_tab

# WCAG asks this much of a part of a graphic.
LEAST_CONTRAST = 3

# The greatest ratio of brightness between the same pixel of two PNGs.
COMPARE = """async (...pictures) => {
  const linear = byte => byte <= 10 ? byte / 3294 : ((byte / 255 + 0.055) / 1.055) ** 2.4
  const [one, other] = await Promise.all(pictures.map(async text => {
    const image = await createImageBitmap(new Blob([Uint8Array.from(atob(text), c => c.charCodeAt())]))
    const pen = new OffscreenCanvas(image.width, image.height).getContext("2d")
    pen.drawImage(image, 0, 0)
    const bytes = pen.getImageData(0, 0, image.width, image.height).data
    return Array.from({ length: bytes.length / 4 }, (_, k) =>
      0.05 + [0.2126, 0.7152, 0.0722].reduce((sum, share, c) => sum + share * linear(bytes[4 * k + c]), 0))
  }))
  return one.reduce((most, light, k) => Math.max(most, light / other[k], other[k] / light), 1)
}"""


def contrast_of(tab, selector):
    """How much hiding the first match changes what's on the screen there."""
    box = tab.box(selector)
    clip = dict(x=box["x"] - 2, y=box["y"] - 2, width=box["width"] + 4, height=box["height"] + 4, scale=1)
    pictures = []
    for visibility in ["hidden", ""]:
        tab.run(f"document.querySelector({selector!r}).style.visibility = {visibility!r}")
        pictures.append(tab.call("Page.captureScreenshot", clip=clip)["data"])
    return tab.run(f"({COMPARE})(...{pictures!r})")


def take_two_readings(tab):
    """At Speed 100 and then 65, which is a little under half as fast."""
    for keys in [["ArrowRight"] * 20, ["ArrowLeft"] * 7]:
        tab.press(*keys)
        tab.pass_frames(480)
        tab.press("r", "t", "r")
    assert len(tab.texts(".plot line.fit")) == 1, tab.texts(".notes")


PARTS = [
    ".plot .speeds line",
    ".plot .speeds text",
    ".plot .spacings line",
    ".plot .spacings text",
    ".plot > svg > text",
    ".plot circle",
    ".plot circle.chosen",
    ".plot line.fit",
    ".plot line.theory",
]

with open_tab() as tab:
    tab.resize(1280, 720)
    tab.visit_page()
    take_two_readings(tab)
    tab.press("r", "l", "l")

    # A thin line then fills whole pixels.
    tab.resize(1280, 720, pixel_ratio=2)
    faint = []
    for theme in ["light", "dark"]:
        features = {"forced-colors": "active", "prefers-color-scheme": theme}
        tab.call("Emulation.setEmulatedMedia", features=[{"name": n, "value": v} for n, v in features.items()])
        tab.pass_frames(30)
        for part in PARTS:
            if (contrast := contrast_of(tab, part)) < LEAST_CONTRAST:
                faint.append(f"{part} is {contrast:.1f}:1 in the {theme} theme")
    assert not faint, "\n".join(faint)
