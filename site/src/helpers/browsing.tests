// Opens the page in a test, and uses it as a visitor would. A place in the picture is given in
// meters.
import test_tabs { BrowserTab, css, open_blank_tab, role, wait }
import ../keeping { storage_key }
import ../rules/link
import ../snapshot { Snapshot }
import ../views/toolbar { tag_of }
import ../world { Pace, World }
import ./rocks { geyser_strokes }

// The GPU is drawn in software, so it's left off until a test asks to look.
pub fn open_park() -> BrowserTab {
  tab = open_blank_tab()
  tab.add_gpu()
  tab.resize(760, 480)
  tab.set_frame_rate(10)
  tab.set_gpu_drawing(false)
  tab.visit("/")
  tab
}

pub fn open_untouched_ground() -> BrowserTab { start_afresh(open_park()) }

// With no GPU the park still runs, and a page loads far more quickly.
pub fn open_unseen(address: Str = "/", browser: Str = "tab") -> BrowserTab {
  tab = open_blank_tab(browser: browser)
  tab.resize(760, 480)
  tab.set_frame_rate(10)
  tab.visit(address)
  wait(300ms)
  tab
}

pub fn open_unseen_ground() -> BrowserTab { start_afresh(open_unseen()) }

fn start_afresh(tab: BrowserTab) -> BrowserTab {
  choose(tab, "Untouched ground")
  tab
}

// Has the next visit begin with this park, which is far quicker to run in the test than in the
// page.
pub fn plant(world: World, pace: Pace = :normal) {
  open_blank_tab().store(:local, storage_key, "stamp {world.snapshot(pace).pack()}")
}

pub fn open_kept(world: World, pace: Pace = :normal) -> BrowserTab {
  plant(world, pace: pace)
  open_unseen()
}

pub fn link_to(world: World) -> Text { "/#{link.fragment_of(world.park.ground.rock)}" }

pub fn reload(tab: BrowserTab) {
  tab.reload()
  wait(300ms)
}

// This waits long enough for anything that a button does, even with the shelf's files.
pub fn click(tab: BrowserTab, label: Str) {
  tab.click(role(:button, label))
  wait(600ms)
}

pub fn choose(tab: BrowserTab, scene: Str) {
  tab.click("Start over")
  tab.click(scene)
  wait(300ms)
}

// "My parks" has to be open.
pub fn save_as(tab: BrowserTab, title: Str) {
  tab.type("Title", title)
  tab.press("enter")
  wait(600ms)
}

// "Name this vent" has to be open.
pub fn submit_words(tab: BrowserTab, typed: Str) {
  tab.type("Your words", typed)
  tab.press("enter")
  wait(100ms)
}

pub fn give_words(tab: BrowserTab, name: Str, typed: Str) {
  click(tab, name)
  submit_words(tab, typed)
}

// A wide window shows from 29 meters above the surface to 37.5 below, centered on column 66.
pub fn pixel_of(tab: BrowserTab, x: F64, y: F64) -> (F64, F64) {
  box = tab.bounding_box(css("canvas"))

  // Until something is drawn, the page takes the picture to be 135 meters by 67.5.
  if tab.attribute(css("canvas"), "height") is none {
    return (box.width * (x + 1.5) / 135.0, box.height * (y + 30.0) / 67.5)
  }

  scale = box.height / 66.5
  (box.width / 2.0 + (x - 66.0) * scale, (y + 29.0) * scale)
}

pub fn point(tab: BrowserTab, x: F64, y: F64) {
  (across, down) = pixel_of(tab, x, y)
  tab.point_at(css("canvas"), across, down)
}

pub fn drag(tab: BrowserTab, tool: Str, from: (F64, F64), to: (F64, F64)) {
  tab.click(tool)
  point(tab, from.0, from.1)
  tab.pointer_down()
  point(tab, to.0, to.1)
  tab.pointer_up()
}

pub fn carve_geyser(tab: BrowserTab, depth: Int = 28) {
  for (tool, from, to) in geyser_strokes(depth: depth) {
    drag(tab, tag_of(tool).label, middle_of(from), middle_of(to))
  }

  wait(200ms)
}

fn middle_of(spot: (Int, Int)) -> (F64, F64) { (F64(spot.0) + 0.5, F64(spot.1) + 0.5) }

pub fn is_on(tab: BrowserTab, label: Str) -> Bool {
  pressed = tab.attribute(label, "aria-pressed")
  expect pressed is some("true" | "false")
  pressed == "true"
}

pub fn names(tab: BrowserTab) -> List<Text> { tab.texts(css(".lane strong")) }

pub fn signs(tab: BrowserTab) -> List<Text> { tab.texts(css(".sign span")) }

// The park that the next visit would begin with.
pub fn kept_in(tab: BrowserTab) -> Snapshot {
  text = tab.stored(:local, storage_key) else panic("a park is kept")
  keeping.read(text) else panic("the kept park can be read")
}

// The first column of each vent in that park.
pub fn kept_mouths(tab: BrowserTab) -> List<Int> {
  kept_in(tab).park.vents.all.map(vent => Int(vent.first))
}
