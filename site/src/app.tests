import test_tabs { BrowserTab, TestColor, becomes_true, css, open_blank_tab, wait }
import ./helpers/browsing {
  carve_geyser, choose, click, drag, is_on, kept_in, names, open_park, open_unseen,
  open_unseen_ground, open_untouched_ground, pixel_of, plant, point, signs,
}
import ./helpers/looking {
  color, colors_along, is_blue, is_dark, is_red, is_rusty, is_white, is_white_over, is_yellow, look,
}
import ./helpers/playing { run_until, world_with_ditch }

with test_tabs

// The opening time-lapse is slow in a test, so it's played only once, and looked at several times.
test "the first scene plays out as a visitor would watch it" {
  set_time_limit(40m)
  tab = open_park()
  look(tab, () => check_bare_basin(tab))
  wait(14s)
  look(tab, () => check_cut(tab))
  wait(6.4s)
  look(tab, () => check_first_spray(tab))
  wait(2s)
  look(tab, () => check_eruption(tab))
  wait(800ms)
  check_names_and_traces(tab)
  wait(15s)
  look(tab, () => check_aftermath(tab))
}

fn check_bare_basin(tab: BrowserTab) {
  expect is_blue(color(tab, 80.0, -20.0))
  forest = color(tab, 75.0, -5.4)
  expect forest.g > forest.r and forest.g < 130
  expect color(tab, 75.0, -0.5).r > 160
  bison = color(tab, 109.6, -5.6)
  expect bison.r > bison.g and bison.r < 110
  expect not colors_along(tab, 56.0, 59.0, -0.4).any(is_rusty)
  expect not colors_along(tab, 93.0, 96.0, -2.5).any(is_yellow)
}

fn check_cut(tab: BrowserTab) {
  (stone, hot_rock) = (color(tab, 35.0, 20.0), color(tab, 35.0, 36.5))
  expect is_red(stone) and stone.r < 140
  expect hot_rock.r > 150 and hot_rock.b < 90

  (cool_water, superheated, steam) =
    (color(tab, 17.0, 3.0), color(tab, 52.0, 29.0), color(tab, 98.0, 26.0))
  expect is_blue(cool_water)
  expect is_red(superheated) and superheated.r > 200
  expect is_white(steam)
}

// Water is lifted out before any steam reaches the surface.
fn check_first_spray(tab: BrowserTab) { expect is_white_over(tab, 50.5, -5.5) }

fn check_eruption(tab: BrowserTab) {
  expect is_white_over(tab, 50.5, -8.0) and is_white_over(tab, 94.5, -8.0)
  expect not is_white_over(tab, 17.0, -8.0)

  // The nearest visitor wears red.
  expect is_rusty(color(tab, 63.6, -4.7))
}

// The geyser has stopped and left iron, the steam vent goes on over its sulfur, and the pool has a
// ring.
fn check_aftermath(tab: BrowserTab) {
  expect not is_white_over(tab, 50.5, -8.0) and is_white_over(tab, 94.5, -8.0)
  expect colors_along(tab, 56.0, 59.0, -0.4).any(is_rusty)
  expect colors_along(tab, 93.0, 96.0, -2.5).any(is_yellow)
  expect is_blue(color(tab, 17.5, -0.6))
  expect colors_along(tab, 26.0, 29.0, -0.4).any(is_rusty)
}

fn check_names_and_traces(tab: BrowserTab) {
  names: List<Text> = ["Emerald Pool", "Clockwork Geyser", "Roaring Vent"]
  expect tab.texts(css(".lane strong")) == names and signs(tab) == names
  expect tab.texts(css(".lane small"))
    == ["Quiet pool, 45 °C", "Geyser, 21 m, every 31 s", "Steam vent, 92 °C"]

  sign = tab.bounding_box(css(".sign.kind-geyser"))
  expect pixel_of(tab, 51.0, 0.0).0 < sign.x < pixel_of(tab, 55.0, 0.0).0

  lane_height = tab.bounding_box(css(".kind-geyser svg")).height
  expect tab.bounding_box(css(".kind-geyser path.water")).height > lane_height * 0.9
  expect tab.bounding_box(css(".kind-steam_vent path.steam")).height > lane_height * 0.5
  expect tab.attribute(css(".kind-steam_vent path.water"), "d")?.ends_with("V110H600V110") == true
  expect tab.attribute(css(".kind-pool path.steam"), "d")?.ends_with(" 110H600V110") == true

  point(tab, 35.5, 5.5)
  wait(200ms)
  expect tab.texts(css(".gauge > *")) == ["Stone, 25 °C", "5 m down"]
}

test "a new chamber is dark under the tool's ring, fills with cold water, and can be undone" {
  set_time_limit(10m)
  tab = open_park()
  expect tab.is_disabled("Undo")
  drag(tab, "Chamber", (70.5, 6.5), (74.5, 6.5))
  look(tab, () => {
    expect is_dark(color(tab, 70.5, 5.8)) and is_dark(color(tab, 74.5, 5.8))
    expect is_white(color(tab, 71.9, 6.5))
  })

  wait(5s)
  look(tab, () => { expect is_blue(color(tab, 70.5, 5.8)) })
  tab.click("Undo")
  look(tab, () => { expect is_red(color(tab, 70.5, 5.8)) })
}

test "hot rock, gravel and fill appear where they're painted" {
  set_time_limit(10m)
  tab = open_park()
  drag(tab, "Hot rock", (30.5, 20.5), (36.5, 20.5))
  drag(tab, "Wet gravel", (70.5, 10.5), (76.5, 10.5))
  drag(tab, "Fill", (10.5, 10.5), (24.5, 10.5))
  look(tab, () => {
    expect color(tab, 33.0, 20.5).r > 150
    gravel = color(tab, 73.0, 10.5)
    expect gravel.b > gravel.r
    expect is_red(color(tab, 17.0, 10.5))
  })
}

test "a sign with under 14 meters beside it shows only its number" {
  set_time_limit(10m)
  tab = open_unseen_ground()
  for x in [40.5, 54.5, 69.5, 118.5] { drag(tab, "Throat", (x, 0.5), (x, 5.5)) }
  wait(300ms)
  expect names(tab) == ["New Vent", "Nameless Vent", "Untried Vent", "New Vent 2"]
  expect signs(tab) == ["Nameless Vent", "Untried Vent"]
  expect tab.texts(css(".sign .marker")) == ["1", "2", "3", "4"]
}

test "a phone shows part of the basin, and can walk along it" {
  set_time_limit(10m)
  tab = open_park()
  tab.resize(390, 800)
  wait(300ms)
  expect tab.bounding_boxes(css(".sign")).map(sign => 50.0 < sign.x < 390.0) == [false, true, false]
  tab.type("Walk along the basin", "100")
  wait(300ms)
  expect tab.bounding_boxes(css(".sign")).map(sign => 50.0 < sign.x < 390.0) == [false, false, true]
  expect not tab.overflows_horizontally(css("main"))
}

// Three neighbors, paused so that it's quick to resize.
fn open_on_touch_screen() -> BrowserTab {
  tab = open_blank_tab()
  tab.add_touch_screen()
  tab.add_gpu()
  tab.set_frame_rate(10)
  tab.set_gpu_drawing(false)
  tab.visit("/")
  tab.click("Pause")
  tab
}

// A sign hangs a meter below the surface, and the widest mouth is drawn 2.5 meters above it. The
// picture is at least 66.5 meters high.
fn expect_clear_surface(tab: BrowserTab, width: Int, height: Int) {
  tab.resize(width, height)
  wait(200ms)
  meter = tab.bounding_box(css("canvas")).height / 66.5
  top_of_mouths = tab.bounding_boxes(css(".sign"))[0].y - 3.5 * meter
  for words in tab.bounding_boxes(css("hgroup > *")) {
    is_in_view = words.x >= 0.0 and words.y >= 0.0 and words.x + words.width <= F64(width)
    expect (width, height, is_in_view, words.y + words.height <= top_of_mouths)
      == (width, height, true, true)
  }

  expect tab.is_visible(css("hgroup p")) and not tab.overflows_horizontally(css("hgroup p"))
}

test "on a phone that's held sideways, the hint leaves the surface clear" {
  set_time_limit(10m)
  tab = open_on_touch_screen()
  for (width, height) in [(667, 375), (844, 390)] { expect_clear_surface(tab, width, height) }
}

test "in a window of any shape, the title and the hint leave the surface clear" {
  set_time_limit(10m)
  tab = open_on_touch_screen()
  for width in [320, 390, 568, 700, 701, 932, 1400] {
    for height in (if width < 568 { 460 } else { 320 })..600 by 20 {
      expect_clear_surface(tab, width, height)
    }
  }
}

test "where there's room, the hint is on a plate under the title" {
  set_time_limit(10m)
  tab = open_on_touch_screen()
  for (width, height) in [(390, 780), (1280, 800)] {
    expect_clear_surface(tab, width, height)
    (title, hint) = (tab.bounding_box(css("h1")), tab.bounding_box(css("hgroup p")))
    expect hint.x == title.x and hint.y >= title.y + title.height and hint.width == 320.0
  }
}

test "all of the gauge is on the screen, wherever a visitor points" {
  set_time_limit(10m)
  tab = open_park()
  for width in [320, 360, 720] {
    tab.resize(width, 740)
    wait(200ms)
    picture = tab.bounding_box(css("canvas"))
    for share in [0.03, 0.25, 0.49, 0.52, 0.75, 0.97] {
      tab.point_at(css("canvas"), picture.width * share, picture.height * 0.9)
      wait(200ms)
      gauge = tab.bounding_box(css(".gauge"))
      expect 0.0 <= gauge.x and gauge.x + gauge.width <= picture.width
    }
  }
}

test "a window that's only just too narrow for the basin settles on one size of picture" {
  set_time_limit(10m)
  tab = open_untouched_ground()
  tab.resize(1180, 990)
  wait(300ms)
  shown = tab.bounding_box(css("canvas")).height.round()
  expect tab.attribute(css("canvas"), "height") == shown.to_fixed(0)
}

// The picture's shape decides whether there's a slider, so the slider mustn't change that shape.
test "at any width, the toolbar is as high with the slider as without it" {
  set_time_limit(10m)
  tab = open_untouched_ground()
  for width in 320..1400 by 60 {
    heights = [(width / 2, 0), (width * 2, 1)].map(((height, sliders)) => {
      tab.resize(width, height + 120)
      wait(200ms)
      expect tab.count(css(".walk")) == sliders
      expect sliders == 0 or tab.bounding_box(css(".walk")).width >= 100.0
      tab.bounding_box(css(".toolbar")).height
    })

    expect (width, heights[0]) == (width, heights[1])
  }
}

test "the toolbar is one row, unless the window is narrow" {
  set_time_limit(10m)
  tab = open_unseen()
  for width in 741..1500 by 10 {
    tab.resize(width, 700)
    expect (width, tab.bounding_box(css(".toolbar")).height < 60.0) == (width, true)
  }
}

test "a visitor who follows the hint makes a geyser, and is told so" {
  set_time_limit(10m)
  tab = open_untouched_ground()
  expect tab.has_text(css(".traces"), "No vents yet.")
  drag(tab, "Throat", (60.5, -2.0), (62.5, 28.5))
  drag(tab, "Chamber", (61.5, 28.5), (63.5, 28.5))
  tab.click("Fast forward")
  expect becomes_true(
    15s,
    () => tab.is_visible("Vent 1 is a geyser. The rangers call it Surprise Geyser."),
  )
}

test "README.md's first geyser does what it says, when it says" {
  set_time_limit(20m)
  tab = open_unseen_ground()
  tab.click("Pause")
  point(tab, 66.5, 28.5)
  wait(200ms)
  expect tab.texts(css(".gauge small")) == ["28 m down"]
  carve_geyser(tab)
  tab.click("Pause")

  point(tab, 66.5, 28.5)
  wait(23s)
  expect tab.texts(css(".gauge > *")) == ["Water, 110 °C", "3.7 bar, boils at 139 °C"]
  for (seconds, name) in [
    (16, "New Vent"), (3, "Surprise Geyser"), (14, "Surprise Geyser"), (3, "Clockwork Geyser"),
  ] {
    wait(1s * seconds)
    expect names(tab) == [name]
  }

  expect tab.texts(css(".lane small")) == ["Geyser, 21 m, every 28 s"]
}

test "signs and traces keep their names, and a switched-off steam vent isn't hailed as a geyser" {
  set_time_limit(40m)
  tab = open_untouched_ground()
  drag(tab, "Throat", (26.5, 0.5), (26.5, 25.5))
  carve_geyser(tab, depth: 12)
  drag(tab, "Hot rock", (63.5, 15.5), (69.5, 15.5))
  tab.click("Fast forward")
  wait(48s)
  tab.click("Undo")

  names = signs(tab)
  expect names is [pool, "Roaring Vent"] and pool.ends_with("Pool")
  for _ in 0..10 {
    wait(1s)
    expect signs(tab) == names and tab.texts(css(".lane strong")) == names
    expect tab.texts(css(".lane small"))[1].starts_with("Steam vent, ")
    expect not tab.screen().contains("The rangers call it")
  }
}

test "a geyser's jet is drawn over its throat, with clear air over the ditch beside it" {
  set_time_limit(20m)
  tab = open_untouched_ground()
  carve_geyser(tab)
  drag(tab, "Throat", (66.5, 0.5), (96.5, 0.5))
  tab.click("Fast forward")
  expect becomes_true(
    30s,
    () => tab.texts(css(".lane small")) is [caption] and caption.contains("every"),
  )
  tab.click("Fast forward")
  wait(2s)
  look(tab, () => {
    expect is_white_over(tab, 66.5, -8.0)
    expect not colors_along(tab, 78.0, 96.0, -8.0).any(is_white)
  })
}

// Mats run from lime to rust, and the bare basin is a pale gray.
fn is_mat(color: TestColor) -> Bool { color.r > color.b + 60 }

test "a ditch beside a geyser is drawn as cold water, with mats only near the throat" {
  set_time_limit(20m)
  var world = world_with_ditch([66])
  run_until(edit world, 138)
  plant(world, pace: :paused)
  tab = open_park()
  look(tab, () => {
    expect colors_along(tab, 75.0, 95.0, -0.4).all(water => water.b > water.g + 30)
    for y in [-0.4, -1.0, -1.6, -2.2, -2.6] {
      expect not colors_along(tab, 75.0, 103.0, y).any(is_mat)
    }

    expect colors_along(tab, 67.0, 71.0, -2.2).any(is_mat)
  })
}

test "keys choose a tool and pause, and the guide lists them" {
  set_time_limit(10m)
  tab = open_park()
  tab.press("4")
  tab.press("p")
  expect is_on(tab, "Hot rock")
  wait(200ms)
  trace = tab.attribute(css(".lane:first-child .heat"), "d")
  wait(1s)
  expect tab.attribute(css(".lane:first-child .heat"), "d") == trace
  tab.click("Pause")
  wait(200ms)
  expect tab.attribute(css(".lane:first-child .heat"), "d") != trace

  tab.click("Field guide")
  expect tab.is_visible("Lay hot rock")
}

test "keys undo, hurry and pause, and a scene that's chosen while paused opens so" {
  set_time_limit(10m)
  tab = open_unseen_ground()
  carve_geyser(tab)
  tab.press("ctrl+z")
  wait(200ms)
  expect kept_in(tab).strokes.size == 1

  for (key, is_fast, is_paused) in [("f", true, false), ("p", false, true), ("p", false, false)] {
    tab.press(key)
    expect (is_on(tab, "Fast forward"), is_on(tab, "Pause")) == (is_fast, is_paused)
  }

  tab.click("Pause")
  choose(tab, "Organ pipes")
  click(tab, "Discard my carving")
  expect names(tab).size == 5 and is_on(tab, "Pause")
  expect kept_in(tab).park.vents.all.size == 5 and kept_in(tab).is_paused
}

test "the guide says where a sealed chamber has to be" {
  set_time_limit(10m)
  tab = open_park()
  tab.click("Field guide")
  expect tab.texts(css("dialog li")).last()
    == "For a surprise, leave a chamber with no way out, a few meters above the hot rock."
}

test "the guide tells of naming, keeping, the shelf and links" {
  set_time_limit(10m)
  tab = open_unseen()
  tab.click("Field guide")
  expect tab.texts(css("dialog p b")) == ["Name a vent", "Your park is kept", "My parks", "Share"]

  // It is longer than this window, and opens at its top.
  expect tab.bounding_box(css("dialog h2")).y > 0.0
}

test "night falls, and the carving outlasts a lost GPU" {
  set_time_limit(10m)
  tab = open_untouched_ground()
  drag(tab, "Chamber", (70.5, 6.5), (72.5, 6.5))
  tab.click("Fast forward")
  tab.lose_gpu()
  expect becomes_true(4s, () => tab.is_visible("This page needs WebGPU to draw the park."))
  wait(46s)
  look(tab, () => {
    expect is_dark(color(tab, 120.0, -26.0)) and is_blue(color(tab, 71.0, 6.5))
  })
}

test "silt drifts in still water" {
  set_time_limit(10m)
  tab = open_untouched_ground()
  drag(tab, "Chamber", (45.5, 6.5), (85.5, 6.5))

  // The tool's ring is moved away, since it could pass for a speck.
  point(tab, 85.5, -20.0)
  wait(18s)
  look(tab, () => {
    water = colors_along(tab, 46.0, 85.0, 6.5) + colors_along(tab, 46.0, 85.0, 7.5)
    expect 1 <= water.count(speck => speck.r > 55) < water.size / 5
  })
}

test "a second finger doesn't cut across to the first" {
  set_time_limit(10m)
  tab = open_untouched_ground()
  (first, second) = (pixel_of(tab, 40.5, 0.5), pixel_of(tab, 90.5, 0.5))
  tab.finger_down(css("canvas"), first.0, first.1)
  tab.finger_down(css("canvas"), second.0, second.1, finger: 2)
  tab.finger_move(css("canvas"), first.0, first.1 + 40.0)
  look(tab, () => {
    expect is_dark(color(tab, 40.5, 3.5)) and is_red(color(tab, 65.5, 5.0))
  })

  expect tab.count(css(".lane")) == 1
}
