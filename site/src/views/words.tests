import test_tabs { becomes_true, css, role, wait }
import ../helpers/browsing {
  choose, click, give_words, is_on, kept_in, link_to, names, open_kept, open_park, open_unseen,
  plant, reload, signs, submit_words,
}
import ../helpers/playing { drag, geyser_at, give, run }
import ../world { World }

with test_tabs

const gone = "That vent has gone, so nothing was named."

test "the park runs on behind the box, and announces the vent by the visitor's words" {
  set_time_limit(10m)
  tab = open_kept(geyser_at(35))
  give_words(tab, "New Vent", "Mabel's")
  expect names(tab) == ["Mabel's Vent"] and signs(tab) == names(tab)

  click(tab, "Mabel's Vent")
  expect tab.texts(css("dialog h2")) == ["Name this vent"] and tab.value("Your words") == "Mabel's"
  tab.type("Your words", "Half typed")
  news = "Vent 1 is a geyser. The rangers call it Mabel's Geyser."
  expect becomes_true(8s, () => tab.texts(css(".toast")).any(toast => toast.contains(news)))
  expect names(tab) == ["Mabel's Geyser"] and tab.value("Your words") == "Half typed"

  submit_words(tab, " ")
  expect names(tab) == ["Surprise Geyser"] and signs(tab) == names(tab)
}

test "a paused geyser is named by keyboard alone, but not by 25 letters or after Escape" {
  set_time_limit(10m)
  tab = open_kept(geyser_at(100), pace: :paused)
  tab.focus("Field guide")
  for key in ["tab", "tab", "enter"] { tab.press(key) }
  expect tab.is_focused("Your words") and tab.value("Your words") == ""
  submit_words(tab, "x".repeat(25))
  expect tab.texts(css("dialog [role=alert]")) == ["That's too long. Use up to 24 characters."]
  expect names(tab) == ["Clockwork Geyser"]

  // Its p, f and 3 are shortcuts anywhere else.
  tab.type("Your words", " O")
  for key in "l d space p u f f space 3 space enter".split(' ') { tab.press(key) }
  wait(100ms)
  expect names(tab) == ["Old puff 3 Geyser"] and signs(tab) == names(tab)
  expect is_on(tab, "Pause")
  expect is_on(tab, "Throat")

  tab.press("enter")
  expect tab.value("Your words") == "Old puff 3"
  tab.type("Your words", "Other")
  tab.press("escape")
  wait(300ms)
  expect names(tab) == ["Old puff 3 Geyser"] and tab.count(css("dialog[open]")) == 0
  expect tab.is_focused(role(:button, "Old puff 3 Geyser"))
}

test "words outlast a reload and an Undo, and go on the shelf but not in a link" {
  set_time_limit(10m)
  tab = open_kept(geyser_at(100), pace: :paused)
  click(tab, "Share")
  shared = tab.copied() else panic("it was copied")
  give_words(tab, "Clockwork Geyser", "Mabel's")
  expect kept_in(tab).park.vents.all[0].words == "Mabel's"
  reload(tab)
  expect names(tab) == ["Mabel's Geyser"]

  click(tab, "My parks")
  tab.type("Title", "Mine")
  click(tab, "Save this park")
  expect tab.texts(css(".shelf li div > *")) == ["Mine", "Mabel's Geyser"]
  click(tab, "Close")
  click(tab, "Share")
  expect tab.is_visible("A link to this rock has been copied.") and tab.copied() == shared

  click(tab, "Undo")
  expect kept_in(tab).park.ground.hollows.size == 29 and names(tab) == ["Mabel's Geyser"]

  give_words(tab, "Mabel's Geyser", "Later")
  for label in ["My parks", "Open Mine", "Discard my carving"] { click(tab, label) }

  give_words(tab, "Mabel's Geyser", "Reopened")
  expect names(tab) == ["Reopened Geyser"]
}

fn three_neighbors() -> World {
  var world = World(:neighbors)
  run(edit world, 24)
  world
}

test "naming a scene's vent leaves nothing to undo, and has Start over ask first" {
  set_time_limit(10m)
  tab = open_kept(three_neighbors(), pace: :paused)
  give_words(tab, "Emerald Pool", "Teacup")
  expect names(tab) == ["Teacup Pool", "Clockwork Geyser", "Roaring Vent"]
  expect tab.is_disabled("Undo")
  choose(tab, "Organ pipes")
  expect tab.is_visible("Start over with Organ pipes?")
}

test "the kept park is that of the tab where a vent's words last changed" {
  set_time_limit(10m)
  first = open_kept(geyser_at(5), pace: :paused)
  second = open_unseen()
  for tab in [first, second] { click(tab, "New Vent") }
  submit_words(first, "First")
  submit_words(second, "Second")
  give_words(first, "First Vent", " First")
  first.close()
  expect names(open_unseen()) == ["Second Vent"]
}

test "a vent that a crack joins to an older one while its box is open isn't named" {
  set_time_limit(10m)
  var world = World(:untouched)
  drag(edit world, :chamber, (40, 28), (46, 28))
  drag(edit world, :throat, (44, 0), (46, 0))
  run(edit world, 44)
  drag(edit world, :throat, (49, 0), (51, 0))
  give(edit world, 1, "Young")
  tab = open_kept(world)
  click(tab, "Young Vent")
  expect becomes_true(6s, () => names(tab).size == 1)
  submit_words(tab, "Late")
  expect tab.is_visible(gone)
  click(tab, names(tab)[0])
  expect tab.value("Your words") == ""
}

test "nothing is named in a park that a link opens while the box is open" {
  set_time_limit(10m)
  tab = open_unseen()
  tab.click(css(".lane:first-child button"))
  tab.visit(link_to(geyser_at(0)))
  wait(300ms)
  submit_words(tab, "Stray")
  expect tab.is_visible(gone) and names(tab) == ["New Vent"]

  give_words(tab, "New Vent", "Meant")
  expect names(tab) == ["Meant Vent"]
}

test "the longest names fit on their signs and in their lanes, and so does the box, on a phone too" {
  set_time_limit(10m)
  var world = three_neighbors()
  for k, words in ["W".repeat(24), "W".repeat(24), "<b>Mabel's</b> 🌋 kettle"] {
    give(edit world, k, words)
  }

  plant(world, pace: :paused)
  tab = open_park()
  for (width, height) in [(1280, 720), (390, 800), (320, 600)] {
    tab.resize(width, height)
    wait(300ms)
    expect names(tab)[2] == "<b>Mabel's</b> 🌋 kettle Vent" and signs(tab) == names(tab)
    expect not tab.overflows_horizontally(css("main, .traces, .lane > div, .sign span"))
    sign = tab.bounding_box(css(".sign.kind-geyser"))
    expect 0.0 < sign.x and sign.x + sign.width <= F64(width)

    labels = tab.bounding_boxes(css(".lane > div"))
    for k, trace in tab.bounding_boxes(css(".lane svg")) {
      expect trace.y <= labels[k].y + 0.5 and labels[k].height <= trace.height + 0.5
    }
  }

  tab.click(css(".kind-geyser button"))
  submit_words(tab, "W".repeat(25))
  box = tab.bounding_box(css("dialog[open]"))
  expect 0.0 <= box.x and box.x + box.width <= 320.0 and box.y + box.height <= 600.0
  expect not tab.overflows_horizontally(css("dialog[open]"))
}
