import test_tabs { BrowserTab, becomes_true, css, open_blank_tab, wait }
import ./helpers/browsing {
  carve_geyser, choose, drag, is_on, kept_in, names, open_kept, open_unseen, open_unseen_ground,
  point, reload,
}
import ./helpers/playing { geyser_at, run }
import ./rules/scenes { Scene }
import ./snapshot { with_extra_gram }
import ./world { World }

with test_tabs

fn age_of(snapshot: Snapshot) -> Int { snapshot.park.vents.all[0].record.age }

// The gauge in the geyser's chamber, its name and its traces.
fn readings(tab: BrowserTab) -> List<Text> {
  point(tab, 66.5, 28.5)
  wait(300ms)
  traces = ["water", "steam", "heat"].map(
    kind => tab.attribute(css("path.{kind}"), "d") else panic("it's traced")
  )
  tab.texts(css(".gauge > *, .lane strong, .lane small")) + traces
}

test "a paused geyser is just the same an hour later, with its Undo" {
  set_time_limit(10m)
  tab = open_kept(geyser_at(187))
  wait(3s)
  tab.click("Pause")
  (before, kept) = (readings(tab), kept_in(tab))
  expect before[2..4] == ["Clockwork Geyser", "Geyser, 21 m, every 28 s"] and age_of(kept) >= 950
  tab.close()
  wait(1h)

  later = open_unseen()
  expect readings(later) == before and is_on(later, "Pause")
  expect not later.screen().contains("The rangers call it")
  later.hide()
  expect kept_in(later).pack() == kept.pack()
  later.show()

  choose(later, "Organ pipes")
  later.click("Keep carving")
  later.click("Undo")
  wait(300ms)
  expect kept_in(later).park.ground.hollows.size == 29
  later.click("Undo")
  wait(300ms)
  expect kept_in(later).park.ground.rock == Scene.untouched.rock() and later.is_disabled("Undo")
}

test "a crack that's paused partway up runs on after a reload, and can be undone after another" {
  set_time_limit(10m)
  var world = World(:untouched)
  playing.drag(edit world, :chamber, (40, 28), (46, 28))
  run(edit world, 46)
  tab = open_kept(world, pace: :paused)
  reload(tab)
  expect names(tab) == []
  tab.click("Pause")
  wait(2s)
  reload(tab)
  expect names(tab) == ["New Vent"]
  tab.click("Undo")
  wait(300ms)
  expect names(tab) == [] and kept_in(tab).park.ground.rock == Scene.untouched.rock()
}

test "a park is kept when it's opened or carved, every five seconds, and when it's hidden or left" {
  set_time_limit(10m)
  tab = open_unseen_ground()
  expect kept_in(tab).park.ground.rock == Scene.untouched.rock()
  carve_geyser(tab)
  expect kept_in(tab).strokes.size == 2

  for _ in 0..2 {
    was = age_of(kept_in(tab))
    wait(5.1s)
    expect age_of(kept_in(tab)) > was
  }

  for is_left in [false, true] {
    was = age_of(kept_in(tab))
    expect becomes_true(6s, () => age_of(kept_in(tab)) > was)
    latest = age_of(kept_in(tab))
    wait(2s)
    expect age_of(kept_in(tab)) == latest
    if is_left { tab.reload() } else { tab.hide() }
    expect age_of(kept_in(tab)) >= latest + 9
    tab.show()
  }
}

const unopened = "Your kept park couldn't be opened, so here is Three neighbors."

test "a kept park with a gram too many gives way to Three neighbors" {
  set_time_limit(10m)
  for text in [with_extra_gram(geyser_at(5)), "nonsense"] {
    open_blank_tab().store(:local, storage_key, "stamp {text}")
    tab = open_unseen()
    expect tab.is_visible(unopened) and names(tab).size == 3 and tab.is_disabled("Undo")
    tab.close()
  }
}

test "a browser that won't keep the park is mentioned once, and the park runs on" {
  set_time_limit(10m)
  warning = "The park can't be kept in this browser, so changes will be lost when you leave."
  tab = open_unseen_ground()
  expect tab.count(css(".toast")) == 0
  tab.set_storage_full(true)
  carve_geyser(tab)
  expect tab.count(css(".toast")) == 1 and tab.is_visible(warning)
  tab.click("Dismiss")
  drag(tab, "Throat", (10.5, 0.5), (10.5, 5.5))
  wait(6s)
  expect names(tab).size == 2 and not tab.is_visible(warning)
}

test "the kept park is that of the tab where the visitor carved, whichever closes last" {
  set_time_limit(10m)
  first = open_unseen_ground()
  second = open_unseen()
  carve_geyser(first)
  wait(1s)
  expect names(first) == ["New Vent"] and names(second) == []
  first.close()
  second.set_frame_rate(1)
  wait(1m)
  second.click("Pause")
  second.close()

  next = open_unseen()
  expect names(next) == ["New Vent"] and not is_on(next, "Pause")
}

test "a tab that only watches never replaces the kept park, and one that acts always does" {
  set_time_limit(10m)
  first = open_kept(geyser_at(5), pace: :paused)
  second = open_unseen()
  second.click("Pause")
  wait(6s)
  second.hide()
  expect age_of(kept_in(first)) == 25 and kept_in(first).is_paused
  second.show()

  // The first tab is still the keeper after a reload, though the second was waiting before it.
  reload(first)
  first.click("Pause")
  wait(1s)
  first.click("Pause")
  expect age_of(kept_in(first)) > 25 and kept_in(first).is_paused

  second.click("Undo")
  wait(300ms)
  first.click("Pause")
  wait(6s)
  expect kept_in(first).strokes.size == 1 and first.is_enabled("Undo")

  drag(first, "Throat", (10.5, 0.5), (10.5, 5.5))
  wait(6s)
  second.close()
  expect kept_in(first).strokes.size == 3
}

test "a new visit goes on keeping the park, though an older tab is still open" {
  set_time_limit(10m)
  idle = open_unseen_ground()
  carver = open_unseen()
  idle.hide()
  carve_geyser(carver)
  carver.close()

  next = open_unseen()
  was = age_of(kept_in(next))
  wait(6s)
  idle.close()
  expect age_of(kept_in(next)) >= was + 24
}

test "a hidden keeper makes way once it hears that its park has been replaced" {
  set_time_limit(10m)
  hidden = open_unseen_ground()
  hidden.hide()
  next = open_kept(geyser_at(5))
  wait(6s)
  expect age_of(kept_in(next)) > 25
}
