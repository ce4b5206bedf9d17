// Reads the colors of the picture in a page test. A place in it is given in meters.
import test_tabs { BrowserTab, TestColor, css, wait }
import ./browsing { pixel_of }

pub fn look(tab: BrowserTab, check: fn()) {
  tab.set_gpu_drawing(true)
  wait(200ms)
  check()
  tab.set_gpu_drawing(false)
}

pub fn color(tab: BrowserTab, x: F64, y: F64) -> TestColor {
  (across, down) = pixel_of(tab, x, y)
  tab.color_at(css("canvas"), across, down)
}

pub fn is_blue(color: TestColor) -> Bool { color.b > color.r + 50 }
pub fn is_red(color: TestColor) -> Bool { color.r > color.b + 20 }
pub fn is_yellow(color: TestColor) -> Bool { color.g > color.b + 90 and color.r > color.g }
pub fn is_rusty(color: TestColor) -> Bool { color.r > color.g + 60 }
pub fn is_dark(color: TestColor) -> Bool { max(color.r, max(color.g, color.b)) < 70 }
pub fn is_white(color: TestColor) -> Bool { min(color.r, min(color.g, color.b)) > 175 }

// Spray is patchy, so this looks at a few points across a plume.
pub fn is_white_over(tab: BrowserTab, x: F64, y: F64) -> Bool {
  [-0.6, 0.0, 0.6, 1.2].any(offset => is_white(color(tab, x + offset, y)))
}

// The colors every half meter along a line across the picture.
pub fn colors_along(tab: BrowserTab, from: F64, to: F64, y: F64) -> List<TestColor> {
  List.filled_by(((to - from) * 2.0).to_int_clamped(0, 99), k => color(tab, from + F64(k) / 2.0, y))
}
