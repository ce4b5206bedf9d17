// Helpers for the page tests, which find their way around the picture in meters.
import test_tabs { BrowserTab, TestColor, css, open_blank_tab, wait }
import ./keeping { storage_key }
import ./snapshot { Snapshot }
import ./world { Pace, World }

// The GPU is drawn in software, so it's left off until a test asks to look.
pub fn open_park() -> BrowserTab {
  tab = open_blank_tab()
  tab.add_gpu()
  tab.resize(760, 480)
  tab.set_frame_rate(10)
  tab.set_gpu_drawing(false)
  tab.visit("/")
  tab
}

// With no GPU the park still runs, and a page loads far more quickly.
pub fn open_unseen(address: Str = "/", browser: Str = "tab") -> BrowserTab {
  tab = open_blank_tab(browser: browser)
  tab.resize(760, 480)
  tab.set_frame_rate(10)
  tab.visit(address)
  wait(300ms)
  tab
}

pub fn open_unseen_ground() -> BrowserTab {
  tab = open_unseen()
  choose(tab, "Untouched ground")
  tab
}

pub fn look(tab: BrowserTab, check: fn()) {
  tab.set_gpu_drawing(true)
  wait(200ms)
  check()
  tab.set_gpu_drawing(false)
}

// A wide window shows from 29 meters above the surface to 37.5 below, centered on column 66.
pub fn pixel_of(tab: BrowserTab, x: F64, y: F64) -> (F64, F64) {
  box = tab.bounding_box(css("canvas"))

  // Until something is drawn, the page takes the picture to be 135 meters by 67.5.
  if tab.attribute(css("canvas"), "height") is none {
    return (box.width * (x + 1.5) / 135.0, box.height * (y + 30.0) / 67.5)
  }

  scale = box.height / 66.5
  (box.width / 2.0 + (x - 66.0) * scale, (y + 29.0) * scale)
}

pub fn color(tab: BrowserTab, x: F64, y: F64) -> TestColor {
  (across, down) = pixel_of(tab, x, y)
  tab.color_at(css("canvas"), across, down)
}

pub fn is_blue(color: TestColor) -> Bool { color.b > color.r + 50 }
pub fn is_red(color: TestColor) -> Bool { color.r > color.b + 20 }
pub fn is_white(color: TestColor) -> Bool { min(color.r, min(color.g, color.b)) > 175 }

// Spray is patchy, so this looks at a few points across a plume.
pub fn is_white_over(tab: BrowserTab, x: F64, y: F64) -> Bool {
  [-0.6, 0.0, 0.6, 1.2].any(offset => is_white(color(tab, x + offset, y)))
}

// The colors every half meter along a line across the picture.
pub fn colors_along(tab: BrowserTab, from: F64, to: F64, y: F64) -> List<TestColor> {
  List.filled_by(((to - from) * 2.0).to_int_clamped(0, 99), k => color(tab, from + F64(k) / 2.0, y))
}

pub fn is_yellow(color: TestColor) -> Bool { color.g > color.b + 90 and color.r > color.g }
pub fn is_rusty(color: TestColor) -> Bool { color.r > color.g + 60 }

pub fn point(tab: BrowserTab, x: F64, y: F64) {
  (across, down) = pixel_of(tab, x, y)
  tab.point_at(css("canvas"), across, down)
}

pub fn drag(tab: BrowserTab, tool: Str, from: (F64, F64), to: (F64, F64)) {
  tab.click(tool)
  point(tab, from.0, from.1)
  tab.pointer_down()
  point(tab, to.0, to.1)
  tab.pointer_up()
}

pub fn is_dark(color: TestColor) -> Bool { max(color.r, max(color.g, color.b)) < 70 }

pub fn open_untouched_ground() -> BrowserTab {
  tab = open_park()
  tab.click("Start over")
  tab.click("Untouched ground")
  wait(200ms)
  tab
}

pub fn choose(tab: BrowserTab, scene: Str) {
  tab.click("Start over")
  tab.click(scene)
  wait(300ms)
}

pub fn carve_geyser(tab: BrowserTab) {
  drag(tab, "Throat", (66.5, 0.5), (66.5, 28.5))
  drag(tab, "Chamber", (63.5, 28.5), (69.5, 28.5))
  wait(200ms)
}

pub fn names(tab: BrowserTab) -> List<Text> { tab.texts(css(".lane strong")) }

pub fn reload(tab: BrowserTab) {
  tab.reload()
  wait(300ms)
}

// Has the next visit begin with this park, which is far quicker to run in the test than in the
// page.
pub fn plant(world: World, pace: Pace = :normal) {
  open_blank_tab().store(:local, storage_key, "stamp {world.snapshot(pace).pack()}")
}

pub fn open_kept(world: World, pace: Pace = :normal) -> BrowserTab {
  plant(world, pace: pace)
  open_unseen()
}

// The park that the next visit would begin with.
pub fn kept_in(tab: BrowserTab) -> Snapshot {
  text = tab.stored(:local, storage_key) else panic("a park is kept")
  keeping.read(text) else panic("the kept park can be read")
}
