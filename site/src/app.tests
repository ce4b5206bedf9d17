import test_tabs { BrowserTab, TestColor, css, open_blank_tab, wait }

with test_tabs

// The GPU is drawn in software, so it's left off until a test asks to look.
fn open_park() -> BrowserTab {
  tab = open_blank_tab()
  tab.add_gpu()
  tab.resize(900, 600)
  tab.set_frame_rate(10)
  tab.set_gpu_drawing(false)
  tab.visit("/")
  tab
}

fn look(tab: BrowserTab, check: fn()) {
  tab.set_gpu_drawing(true)
  wait(200ms)
  check()
  tab.set_gpu_drawing(false)
}

// A wide window shows from 29 meters above the surface to 37.5 below, centered on column 56.
fn pixel_of(tab: BrowserTab, x: F64, y: F64) -> (F64, F64) {
  box = tab.bounding_box(css("canvas"))
  scale = box.height / 66.5
  (box.width / 2.0 + (x - 56.0) * scale, (y + 29.0) * scale)
}

fn color(tab: BrowserTab, x: F64, y: F64) -> TestColor {
  (across, down) = pixel_of(tab, x, y)
  tab.color_at(css("canvas"), across, down)
}

fn is_blue(color: TestColor) -> Bool { color.b > color.r + 50 }
fn is_red(color: TestColor) -> Bool { color.r > color.b + 20 }
fn is_white(color: TestColor) -> Bool { min(color.r, min(color.g, color.b)) > 175 }

test "the cut shows stone, hot rock, cool water, superheated water and steam" {
  set_time_limit(3m)
  tab = open_park()
  wait(14s)
  look(tab, () => {
    (stone, hot_rock) = (color(tab, 35.0, 20.0), color(tab, 35.0, 36.5))
    expect is_red(stone) and stone.r < 140
    expect hot_rock.r > 150 and hot_rock.b < 90
    expect is_blue(color(tab, 17.0, 3.0))
    superheated = color(tab, 52.0, 29.0)
    expect is_red(superheated) and superheated.r > 200
    expect is_white(color(tab, 98.0, 26.0))
  })
}

test "the sky is blue by day, over a green forest and a pale basin" {
  set_time_limit(3m)
  tab = open_park()
  wait(1s)
  look(tab, () => {
    expect is_blue(color(tab, 80.0, -20.0))
    forest = color(tab, 75.0, -5.4)
    expect forest.g > forest.r and forest.g < 130
    expect color(tab, 75.0, -0.5).r > 160
  })
}

// Spray is patchy, so this looks at a few points across a plume.
fn is_white_over(tab: BrowserTab, x: F64, y: F64) -> Bool {
  [-0.6, 0.0, 0.6, 1.2].any(offset => is_white(color(tab, x + offset, y)))
}

test "the geyser throws a white column and then stops, while the steam vent goes on" {
  set_time_limit(3m)
  tab = open_park()
  wait(23s)
  look(tab, () => {
    expect is_white_over(tab, 50.5, -8.0) and is_white_over(tab, 94.5, -8.0)
    expect not is_white_over(tab, 17.0, -8.0)
  })

  wait(16s)
  look(tab, () => {
    expect not is_white_over(tab, 50.5, -8.0) and is_white_over(tab, 94.5, -8.0)
  })
}

// The colors every half meter along a line across the picture.
fn colors_along(tab: BrowserTab, from: F64, to: F64, y: F64) -> List<TestColor> {
  List.filled_by(((to - from) * 2.0).to_int_clamped(0, 99), k => color(tab, from + F64(k) / 2.0, y))
}

fn is_yellow(color: TestColor) -> Bool { color.g > color.b + 90 and color.r > color.g }
fn is_rusty(color: TestColor) -> Bool { color.r > color.g + 60 }

test "a bare basin gains iron terraces, a sulfur mound, and a pool with an orange ring" {
  set_time_limit(3m)
  tab = open_park()
  look(tab, () => {
    expect not colors_along(tab, 56.0, 59.0, -0.4).any(is_rusty)
    expect not colors_along(tab, 93.0, 96.0, -2.5).any(is_yellow)
  })

  wait(30s)
  look(tab, () => {
    expect colors_along(tab, 56.0, 59.0, -0.4).any(is_rusty)
    expect colors_along(tab, 93.0, 96.0, -2.5).any(is_yellow)
    expect is_blue(color(tab, 17.5, -0.6))
    expect colors_along(tab, 26.0, 29.0, -0.4).any(is_rusty)
  })
}

fn point(tab: BrowserTab, x: F64, y: F64) {
  (across, down) = pixel_of(tab, x, y)
  tab.point_at(css("canvas"), across, down)
}

fn drag(tab: BrowserTab, tool: Str, from: (F64, F64), to: (F64, F64)) {
  tab.click(tool)
  point(tab, from.0, from.1)
  tab.pointer_down()
  point(tab, to.0, to.1)
  tab.pointer_up()
}

fn is_dark(color: TestColor) -> Bool { max(color.r, max(color.g, color.b)) < 70 }

test "a new chamber is dark under the tool's ring, fills with cold water, and can be undone" {
  set_time_limit(3m)
  tab = open_park()
  wait(16s)
  expect tab.is_disabled("Undo")
  drag(tab, "Chamber", (70.5, 6.5), (74.5, 6.5))
  look(tab, () => {
    expect is_dark(color(tab, 70.5, 7.5)) and is_dark(color(tab, 74.5, 7.5))
    expect is_white(color(tab, 71.9, 6.5))
  })

  wait(15s)
  look(tab, () => { expect is_blue(color(tab, 70.5, 7.5)) })
  tab.click("Undo")
  look(tab, () => { expect is_red(color(tab, 70.5, 7.5)) })
}

test "hot rock, gravel and fill appear where they're painted" {
  set_time_limit(3m)
  tab = open_park()
  drag(tab, "Hot rock", (30.5, 20.5), (36.5, 20.5))
  drag(tab, "Wet gravel", (70.5, 10.5), (76.5, 10.5))
  drag(tab, "Fill", (10.5, 10.5), (24.5, 10.5))
  look(tab, () => {
    expect color(tab, 33.0, 20.5).r > 150
    gravel = color(tab, 73.0, 10.5)
    expect gravel.b > gravel.r
    expect is_red(color(tab, 17.0, 10.5))
  })
}

test "each vent is named, signposted and traced, and the gauge reads what's under the pointer" {
  set_time_limit(3m)
  tab = open_park()
  wait(24s)
  names: List<Text> = ["Emerald Pool", "Clockwork Geyser", "Roaring Vent"]
  expect tab.texts(css(".lane strong")) == names and tab.texts(css(".sign span")) == names
  expect tab.texts(css(".lane small"))
    == ["Quiet pool, 44 °C", "Geyser, 21 m, every 31 s", "Steam vent, 92 °C"]

  sign = tab.bounding_box(css(".sign.kind-geyser"))
  expect pixel_of(tab, 51.0, 0.0).0 < sign.x < pixel_of(tab, 55.0, 0.0).0

  lane_height = tab.bounding_box(css(".kind-geyser svg")).height
  expect tab.bounding_box(css(".kind-geyser path.water")).height > lane_height * 0.9
  expect tab.bounding_box(css(".kind-steam_vent path.steam")).height > lane_height * 0.5
  expect tab.attribute(css(".kind-pool path.steam"), "d")?.ends_with(" 110H600V110") == true

  point(tab, 35.5, 5.5)
  wait(200ms)
  expect tab.texts(css(".gauge > *")) == ["Stone, 25 °C", "5 m down"]
}
