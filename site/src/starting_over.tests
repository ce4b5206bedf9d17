import test_tabs { BrowserTab, css, wait }
import ./helpers/browsing {
  carve_geyser, choose, click, drag, give_words, kept_in, kept_mouths, link_to, names, open_kept,
  open_unseen, open_unseen_ground, open_untouched_ground, reload, save_as,
}
import ./helpers/playing { geyser_at, give, packed, undo }
import ./keeping { storage_key }
import ./rules/rock { Spot, Tool }
import ./rules/scenes { Scene }

type Nearby = Int where -2 <= it <= 3
type Deed = pick_up(Tool) | dab(Nearby, Nearby) | undo | open(Scene)

test "a scene opens at once just until the visitor has changed the rock" (deeds: List<Deed>) {
  set_time_limit(120s)
  var world = World(:untouched), has_changed = false
  for deed in deeds + [Deed.open(:twins)] {
    (rock, could_undo) = (copy world.park.ground.rock, world.hand.can_undo())
    match deed {
      :pick_up(tool) => world.perform(:pick_up(tool))
      :dab(column, row) => {
        world.perform(:press(Spot { column, row }))
        world.perform(:withdraw)
        if world.park.ground.rock != rock { has_changed = true }
      }
      :undo => undo(edit world)
      :open(scene) => {
        expect stake_in(world, false) == if has_changed { :here } else { none }
        expect stake_in(world, true) == :here_or_elsewhere
        if has_changed { continue }
        world.open(:scene(scene))
        expect world.park.ground.rock == scene.rock()
        expect world.hand.can_undo() == could_undo
      }
    }
  }
}

test "carving that's too old to undo isn't discarded either" {
  var world = World(:untouched)
  for column in 0..51 { world.perform(:press(Spot { column: 2 * column, row: 9 })) }
  for _ in 0..51 { undo(edit world) }
  expect world.park.ground.hollows.size == 1 and not world.hand.can_undo()
  expect stake_in(world, false) == :here
}

test "starting over asks first once there's carving to lose" with test_tabs {
  set_time_limit(10m)
  tab = open_untouched_ground()
  choose(tab, "Organ pipes")
  expect tab.count(css(".lane")) == 5 and not tab.is_visible("Keep carving")

  for is_escaped in [false, true] {
    drag(tab, "Throat", (10.5, 0.5), (10.5, 5.5))
    choose(tab, "Sleeping giant")
    expect tab.is_visible("Discard my carving") and tab.is_focused("Keep carving")
    if is_escaped { tab.press("escape") } else { tab.click("Keep carving") }
    wait(300ms)
    expect tab.count(css(".lane")) == 6 and not tab.is_visible("Keep carving")
    tab.click("Undo")
    wait(300ms)
    expect tab.count(css(".lane")) == 5
  }

  drag(tab, "Throat", (10.5, 0.5), (10.5, 5.5))
  choose(tab, "Sleeping giant")
  tab.click("Discard my carving")
  wait(300ms)
  expect tab.count(css(".lane")) == 2 and tab.is_disabled("Undo")
  choose(tab, "Untouched ground")
  expect tab.count(css(".lane")) == 0 and not tab.is_visible("Keep carving")
}

test "a link asks before it discards the carving of an earlier visit, and only once"
    with test_tabs {
  set_time_limit(10m)
  earlier = open_unseen_ground()
  drag(earlier, "Throat", (10.5, 0.5), (10.5, 5.5))
  earlier.close()

  for (answer, column) in [("Keep carving", 10), ("Discard my carving", 66)] {
    tab = open_unseen(address: link_to(geyser_at(0)))
    expect tab.is_visible("Start over with the shared park?") and kept_mouths(tab) == [10]
    tab.click(answer)
    reload(tab)
    expect not tab.is_visible(answer) and kept_mouths(tab) == [column] and names(tab).size == 1
    tab.close()
  }
}

test "a link that's pasted into an open tab is followed, each time" with test_tabs {
  set_time_limit(10m)
  tab = open_unseen_ground()
  for _ in 0..2 {
    drag(tab, "Throat", (10.5, 0.5), (10.5, 5.5))
    tab.visit(link_to(geyser_at(0)))
    wait(300ms)
    tab.click("Discard my carving")
    wait(300ms)
    expect kept_mouths(tab) == [66] and tab.address() == "/"
  }
}

test "a link that's pasted while a scene is asked about takes that question's place"
    with test_tabs {
  set_time_limit(10m)
  tab = open_unseen_ground()
  carve_geyser(tab)
  choose(tab, "Organ pipes")
  expect tab.is_visible("Start over with Organ pipes?")
  tab.visit(link_to(World(:twins)))
  wait(300ms)
  expect tab.is_visible("Start over with the shared park?")
  expect not tab.is_visible("Start over with Organ pipes?")
  click(tab, "Discard my carving")
  expect names(tab).size == 2 and tab.count(css("dialog[open]")) == 0 and tab.address() == "/"
}

// Returns a tab on Three neighbors, since when another has carved and named the geyser, and closed.
fn left_behind() -> BrowserTab {
  (older, newer) = (open_unseen(), open_unseen_ground())
  carve_geyser(newer)
  give_words(newer, "New Vent", "Mabel's")
  newer.close()
  older
}

test "an older tab asks before a link or a scene replaces the carving that another has kept"
    with test_tabs {
  set_time_limit(10m)
  older = left_behind()
  older.visit(link_to(World(:organ)))
  wait(300ms)
  expect older.is_visible("Start over with the shared park?")
  older.click("Keep carving")
  choose(older, "Organ pipes")
  older.click("Keep carving")
  wait(10s)
  expect names(older).size == 3 and older.address() == "/"

  next = open_unseen()
  expect names(next) == ["Mabel's Vent"] and kept_in(next).strokes.size == 2
}

test "an older tab replaces that carving once it's told to" with test_tabs {
  set_time_limit(10m)
  older = left_behind()
  choose(older, "Organ pipes")
  older.click("Discard my carving")
  wait(300ms)
  expect names(older).size == 5 and names(open_unseen()).size == 5
}

test "an older tab doesn't ask if another has only chosen a scene" with test_tabs {
  set_time_limit(10m)
  older = open_unseen()
  open_unseen_ground().close()
  older.visit(link_to(World(:organ)))
  wait(300ms)
  expect names(older).size == 5 and kept_in(older).park.ground.rock == Scene.organ.rock()
}

test "a yes about this tab's carving doesn't discard what another kept while it was asked"
    with test_tabs {
  set_time_limit(10m)
  tab = open_kept(geyser_at(5))
  choose(tab, "Organ pipes")
  expect tab.screen().contains("All that you've carved or named here will be lost")
  text = "stamp {packed(geyser_at(1))}"
  tab.store(:local, storage_key, text)
  tab.click("Discard my carving")
  wait(300ms)
  expect tab.screen().contains("here, or in the park that another tab has kept, will be lost")
  tab.click("Keep carving")
  wait(6s)
  expect names(tab).size == 1 and tab.stored(:local, storage_key) == text
}

type Way = scene | link | shelf

// Each of these opens Untouched ground.
fn open_by(tab: BrowserTab, way: Way) {
  match way {
    :scene => choose(tab, "Untouched ground")
    :link => tab.visit(link_to(World(:untouched)))
    :shelf => {
      click(tab, "My parks")
      tab.click("Open Bare")
    }
  }

  wait(300ms)
}

// Parks that another tab might keep, and whether the visitor has had a hand in each.
fn other_parks() -> List<(World, Bool)> {
  var undone = geyser_at(0), named = World(:twins)
  for _ in 0..2 { undo(edit undone) }
  give(edit named, 0, "Mine")
  [(geyser_at(0), true), (undone, true), (named, true), (World(:twins), false)]
}

test "however a park is opened, kept carving stays until the visitor agrees to lose it"
    with test_tabs {
  set_time_limit(10m)
  tab = open_unseen_ground()
  tab.click("My parks")
  save_as(tab, "Bare")
  tab.click("Close")

  for way in Way.all {
    for (other, has_carving) in other_parks() {
      for is_heard in [false, true] {
        text = "stamp {packed(other)}"
        tab.store(:local, storage_key, text, is_heard: is_heard)
        open_by(tab, way)
        expect tab.is_visible("Keep carving") == has_carving
        if has_carving {
          tab.click("Keep carving")
          wait(6s)
          open_by(tab, way)
          expect tab.stored(:local, storage_key) == text
          tab.click("Discard my carving")
          wait(300ms)
        }

        expect kept_in(tab).park.vents.all.is_empty() and not kept_in(tab).has_carved
      }
    }
  }
}
