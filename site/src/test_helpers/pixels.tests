// Reads the picture's pixels, and says what each color is of.
import test_tabs { BrowserTab, TestColor, css }

// This asks for a pixel's middle, since its corner may be rounded into the pixel before.
pub fn color(tab: BrowserTab, x: Int, y: Int) -> TestColor {
  tab.color_at(css("canvas"), F64(x) + 0.5, F64(y) + 0.5)
}

// The colors down a short line, which crosses two or three stripes.
pub fn colors_down(tab: BrowserTab, x: Int, y: Int) -> List<TestColor> {
  List.filled_by(12, k => color(tab, x, y + 2 * k))
}

// ## The alloy, in the Metal look

pub fn shows_stripes(tab: BrowserTab, x: Int, y: Int) -> Bool {
  colors = colors_down(tab, x, y)
  colors.count(is_silver_stripe) >= 2 and colors.count(is_copper_stripe) >= 2
}

fn is_silver_stripe(seen: TestColor) -> Bool { seen.g > 130 and (seen.r - seen.b).abs() < 45 }

fn is_copper_stripe(seen: TestColor) -> Bool { seen.r > seen.b + 50 and 25 < seen.g < 140 }

// Which solid a pixel shows, if it's known to be well inside a stripe. That may be in shadow.
pub fn is_copper_not_silver(seen: TestColor) -> Bool { seen.r > 2 * seen.b }

pub fn shows_melt(tab: BrowserTab, x: Int, y: Int) -> Bool { colors_down(tab, x, y).all(is_melt) }

pub fn is_melt(seen: TestColor) -> Bool { seen.r > 60 and seen.r > 2 * seen.b }

pub fn is_plume_of_silver(seen: TestColor) -> Bool { seen.b > 190 and seen.b > seen.r }

pub fn is_plume_of_copper(seen: TestColor) -> Bool { seen.r > 220 and seen.g > 120 and seen.b < 90 }

pub fn is_bare_mold(seen: TestColor) -> Bool { seen.r < 70 and (seen.r - seen.b).abs() < 10 }

// ## What's drawn over it

pub fn is_fork_mark(seen: TestColor) -> Bool { seen.g > 200 and seen.r < 120 }

pub fn is_ending_mark(seen: TestColor) -> Bool { seen.r > 200 and seen.g < 110 and seen.b > 140 }

pub fn is_chosen_line(seen: TestColor) -> Bool { seen.r > 190 and seen.g > 170 and seen.b < 90 }

pub fn is_unchosen_line(seen: TestColor) -> Bool { seen.b > 190 and seen.r < 120 }

// The hand has a white dot at its middle.
pub fn shows_hand(tab: BrowserTab, x: Int, y: Int) -> Bool {
  seen = color(tab, x, y)
  min(seen.r, min(seen.g, seen.b)) > 250
}
