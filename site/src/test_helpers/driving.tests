// Opens the page in a test's tab, lets time pass there, and works the pointer.
import test_tabs { BrowserTab, css, open_blank_tab, wait }
import ../seeds { Seeds }

pub const seed: u32 = 7

pub data KnownSeed {}

pub KnownSeed is Seeds {
  fn next(self) -> u32 { seed }
}

// ## Opening

// This is the window that the twin knows.
pub fn open_page(has_touch_screen: Bool = false) -> BrowserTab {
  tab = open_with_gpu(800, 512, has_touch_screen)
  pass_time(tab, 200ms)
  tab
}

// A window this large is slow to draw, so nothing is drawn until a test calls `pass_time`.
pub fn open_desktop() -> BrowserTab {
  tab = open_with_gpu(1280, 720, has_touch_screen: false)
  pass_unseen(tab, 200ms)
  tab
}

pub fn open_phone() -> BrowserTab {
  tab = open_page(has_touch_screen: true)
  tab.resize(390, 800)
  pass_unseen(tab, 0ms)
  tab
}

fn open_with_gpu(width: Int, height: Int, has_touch_screen: Bool) -> BrowserTab {
  tab = blank_tab(has_touch_screen)
  tab.add_gpu()
  tab.resize(width, height)
  tab.set_frame_rate(15)
  tab.visit("/")
  tab
}

// The controls work, but the casting takes no steps, so waiting costs nothing.
pub fn open_without_gpu(has_touch_screen: Bool = false) -> BrowserTab {
  tab = blank_tab(has_touch_screen)
  tab.visit("/")
  tab
}

fn blank_tab(has_touch_screen: Bool) -> BrowserTab {
  tab = open_blank_tab()
  if has_touch_screen { tab.add_touch_screen() }
  tab
}

// ## Time

// The GPU is drawn in software, so only the last frames are drawn.
pub fn pass_time(tab: BrowserTab, time: Duration) {
  tab.set_gpu_drawing(false)
  wait(time)
  tab.set_gpu_drawing(true)
  wait(140ms)
}

// The same, for a test that won't look at the pixels.
pub fn pass_unseen(tab: BrowserTab, time: Duration) {
  tab.set_gpu_drawing(false)
  wait(time + 140ms)
}

// ## The pointer

pub fn hold_pointer(tab: BrowserTab, x: F64, y: F64) {
  tab.point_at(css("canvas"), x, y)
  tab.pointer_down()
}

pub fn drag(tab: BrowserTab, from: (F64, F64), to: (F64, F64)) {
  hold_pointer(tab, from.0, from.1)
  tab.point_at(css("canvas"), to.0, to.1)
  tab.pointer_up()
}

pub fn click_at(tab: BrowserTab, x: F64, y: F64) { drag(tab, (x, y), (x, y)) }
