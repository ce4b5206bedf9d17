import test_tabs { BrowserTab, css, wait }
import ./helpers/browsing {
  choose, click, drag, is_on, kept_in, names, open_kept, open_unseen, open_unseen_ground, reload,
  save_as,
}
import ./helpers/playing { geyser_at }
import ./snapshot { with_extra_gram }

with test_tabs

fn titles(tab: BrowserTab) -> List<Text> { tab.texts(css(".shelf li strong")) }

test "a shelved geyser comes back as it was saved, each time that it's opened" {
  set_time_limit(10m)
  tab = open_kept(geyser_at(190), pace: :paused)
  saved = kept_in(tab).pack()
  click(tab, "My parks")
  expect tab.is_visible("No parks yet. There's room for 12.")
  save_as(tab, "Old Reliable")
  expect tab.texts(css(".shelf li div > *")) == ["Old Reliable", "Clockwork Geyser"]
  click(tab, "Close")

  tab.click("Pause")
  wait(10s)
  drag(tab, "Wet gravel", (60.5, 28.5), (72.5, 28.5))
  tab.click("Fast forward")
  wait(20s)
  expect names(tab) == ["Shiver Pool"]

  click(tab, "My parks")
  click(tab, "Open Old Reliable")
  click(tab, "Keep carving")
  expect names(tab) == ["Shiver Pool"]

  for _ in 0..2 {
    click(tab, "My parks")
    click(tab, "Open Old Reliable")
    click(tab, "Discard my carving")
    expect names(tab) == ["Clockwork Geyser"] and kept_in(tab).pack() == saved
    expect not tab.screen().contains("The rangers call it Clockwork")
    tab.click("Pause")
    wait(15s)
    tab.click("Pause")
    expect kept_in(tab).park.vents.all[0].record.eruptions.last() is some(jet)
      and (jet.start + 1) / 5 == 201
  }
}

test "a park that was saved running goes on, and doesn't ask if nothing was carved" {
  set_time_limit(10m)
  tab = open_unseen()
  click(tab, "My parks")
  save_as(tab, "Three")
  click(tab, "Close")
  choose(tab, "Untouched ground")
  tab.click("Pause")
  click(tab, "My parks")
  click(tab, "Open Three")
  expect names(tab).size == 3 and not is_on(tab, "Pause")
  expect tab.is_focused("My parks")
}

test "fast forward outlasts opening a shelved park, but neither it nor the tool outlasts a reload" {
  set_time_limit(10m)
  tab = open_unseen_ground()
  tab.click("Fast forward")
  click(tab, "My parks")
  save_as(tab, "Quick")
  click(tab, "Open Quick")
  expect tab.count(css("dialog[open]")) == 0 and is_on(tab, "Fast forward")

  tab.click("Hot rock")
  reload(tab)
  expect ["Fast forward", "Pause", "Hot rock", "Throat"].filter(label => is_on(tab, label))
    == ["Throat"]
}

test "the shelf holds twelve, under titles that differ, and is the same in every tab" {
  set_time_limit(10m)
  (tab, other) = (open_unseen_ground(), open_unseen())
  click(other, "My parks")
  click(tab, "My parks")
  for title in ["   ", "x".repeat(41)] {
    save_as(tab, title)
    expect tab.is_visible("A title needs 1 to 40 characters.") and titles(tab) == []
  }

  numbers = List.filled_by(11, k => "{11 - k}")
  for title in numbers.reversed() + ["Old Reliable"] { save_as(tab, title) }
  save_as(tab, "13")
  expect tab.is_visible("The shelf is full at twelve parks. Delete one to make room for “13”.")
  reload(tab)
  click(tab, "My parks")
  expect titles(tab) == ["Old Reliable"] + numbers

  for (answer, first) in [("Keep it", "Old Reliable"), ("Replace it", "old reliable")] {
    save_as(tab, " old reliable ")
    expect tab.is_visible("Replace “Old Reliable”?")
    click(tab, answer)
    expect titles(tab) == [first] + numbers
  }

  for (answer, left) in [("Keep it", 12), ("Delete it", 11)] {
    click(tab, "Delete 5")
    click(tab, answer)
    expect titles(tab).size == left
  }

  save_as(tab, "13")
  expect titles(tab) == ["13", "old reliable"] + numbers.filter(title => title != "5")
  expect titles(other) == titles(tab)
}

test "tabs that save at once don't overfill the shelf, even after a question" {
  set_time_limit(10m)
  tabs = [open_unseen_ground(), open_unseen(), open_unseen()]
  for k in 0..10 { tabs[0].store_file("{folder}{k}", "") }
  for tab in tabs { click(tab, "My parks") }
  save_as(tabs[0], "3")
  click(tabs[1], "Delete 3")
  click(tabs[1], "Delete it")
  for title in ["a", "b"] { save_as(tabs[1], title) }

  for k in [1, 2] { tabs[k].type("Title", "last {k}") }
  for k in [1, 2] { tabs[k].press("enter") }
  click(tabs[0], "Replace it")
  expect tabs.all(tab => titles(tab).size == 12 and titles(tab) == titles(tabs[0]))
  expect tabs.count(tab => tab.screen().contains("The shelf is full")) == 2
}

test "a shelved park that can't be read isn't opened, and can be deleted" {
  set_time_limit(10m)
  tab = open_unseen_ground()
  click(tab, "My parks")
  save_as(tab, "Heavy")
  file = tab.stored_file("{folder}heavy") else panic("it was saved")
  tab.store_file("{folder}heavy", concat([
    file.body.cut('\n').0,
    "\n",
    with_extra_gram(geyser_at(5)),
  ]))
  tab.store_file("{folder}noise", [255, 0, 10, 7])
  wait(600ms)
  expect titles(tab) == ["Heavy", "noise"]
  for title in titles(tab) {
    click(tab, "Open {title}")
    expect tab.is_visible("“{title}” couldn't be opened.") and names(tab) == []
    click(tab, "Delete {title}")
    click(tab, "Delete it")
  }

  expect titles(tab) == []
}

test "a save that fails says so, and leaves the shelf as it was" {
  set_time_limit(10m)
  tab = open_kept(geyser_at(0))
  click(tab, "My parks")
  save_as(tab, "First")
  file = tab.stored_file("{folder}first")
  tab.set_storage_full(true)
  save_as(tab, "Second")
  expect tab.is_visible("This browser wouldn't save “Second”. The shelf is as it was.")
  save_as(tab, "FIRST")
  click(tab, "Replace it")
  expect tab.is_visible("This browser wouldn't save “FIRST”. The shelf is as it was.")
  expect titles(tab) == ["First"] and tab.stored_file("{folder}first") == file
}

test "any title can be saved, opened and deleted by keyboard on a phone" {
  set_time_limit(10m)
  tab = open_unseen()
  tab.resize(320, 600)
  for title in ["W".repeat(40), "../a/b %2F", "<b>🌋</b>"] {
    tab.press_in("My parks", "enter")
    expect tab.is_focused("Title")
    save_as(tab, title)
    expect titles(tab) == [title]
    expect not tab.overflows_horizontally(css("dialog, main, .toast"))
    for key in ["tab", "tab", "enter"] { tab.press(key) }
    wait(600ms)
    expect tab.is_focused("My parks")

    tab.press("enter")
    wait(600ms)
    for key in ["tab", "tab", "tab", "enter"] { tab.press(key) }
    expect not tab.overflows_horizontally(css("dialog"))
    tab.press_in("Delete it", "enter")
    wait(600ms)
    expect titles(tab) == []
    tab.press("escape")
  }
}
