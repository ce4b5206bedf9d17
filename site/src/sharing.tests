import test_tabs { BrowserTab, css, wait }
import ./helpers/browsing {
  carve_geyser, choose, click, drag, kept_in, names, open_kept, open_unseen, open_unseen_ground,
  reload,
}
import ./helpers/playing { geyser_at }
import ./rules/scenes { Scene }

with test_tabs

fn geyser_link() -> Text { "/#{link.fragment_of(geyser_at(0).park.ground.rock)}" }

fn mouths(tab: BrowserTab) -> List<Int> { kept_in(tab).park.vents.all.map(vent => Int(vent.first)) }

test "Share copies a link, which opens at once in another browser, and not again" {
  set_time_limit(10m)
  tab = open_kept(geyser_at(190))
  tab.visit("/?from=mail")
  tab.press_in("Share", "enter")
  wait(300ms)
  copied = tab.copied() else panic("it was copied")
  expect copied.starts_with("http") and copied.ends_with(geyser_link()) and copied.size < 3000
  expect tab.is_visible("A link to this rock has been copied.")

  friend = open_unseen(address: geyser_link(), browser: "friend")
  expect names(friend) == ["New Vent"] and friend.is_disabled("Undo") and friend.address() == "/"
  friend.click("Fast forward")
  wait(25s)
  friend.click("Pause")
  reload(friend)
  expect names(friend) == ["Clockwork Geyser"]
}

test "a link asks before it discards the carving of an earlier visit, and only once" {
  set_time_limit(10m)
  earlier = open_unseen_ground()
  drag(earlier, "Throat", (10.5, 0.5), (10.5, 5.5))
  earlier.close()

  for (answer, column) in [("Keep carving", 10), ("Discard my carving", 66)] {
    tab = open_unseen(address: geyser_link())
    expect tab.is_visible("Start over with the shared park?") and mouths(tab) == [10]
    tab.click(answer)
    reload(tab)
    expect not tab.is_visible(answer) and mouths(tab) == [column] and names(tab).size == 1
    tab.close()
  }
}

test "a damaged link says so, and the visitor's own park goes on" {
  set_time_limit(10m)
  tab = open_unseen_ground()
  drag(tab, "Throat", (10.5, 0.5), (10.5, 5.5))
  tab.close()

  whole = geyser_link()
  for damaged in [whole[..whole.size - 5], "/#rock=", whole[..99] + "%" + whole[100..]] {
    later = open_unseen(address: damaged)
    expect later.is_visible("That link is damaged") and not later.is_visible("Keep carving")
    expect names(later).size == 1 and mouths(later) == [10]
    reload(later)
    expect not later.is_visible("That link is damaged")
    later.close()
  }
}

test "a link that's pasted into an open tab is followed, each time" {
  set_time_limit(10m)
  tab = open_unseen_ground()
  for _ in 0..2 {
    drag(tab, "Throat", (10.5, 0.5), (10.5, 5.5))
    tab.visit(geyser_link())
    wait(300ms)
    tab.click("Discard my carving")
    wait(300ms)
    expect mouths(tab) == [66] and tab.address() == "/"
  }
}

test "a link that's pasted while a scene is asked about takes that question's place" {
  set_time_limit(10m)
  tab = open_unseen_ground()
  carve_geyser(tab)
  choose(tab, "Organ pipes")
  expect tab.is_visible("Start over with Organ pipes?")
  tab.visit("/#{link.fragment_of(Scene.twins.rock())}")
  wait(300ms)
  expect tab.is_visible("Start over with the shared park?")
  expect not tab.is_visible("Start over with Organ pipes?")
  click(tab, "Discard my carving")
  expect names(tab).size == 2 and tab.count(css("dialog[open]")) == 0 and tab.address() == "/"
}

test "Share works when storage is full" {
  set_time_limit(10m)
  tab = open_unseen_ground()
  tab.set_storage_full(true)
  carve_geyser(tab)
  tab.click("Share")
  expect tab.copied()?.ends_with(geyser_link()) == true
}

type Refusing {}

Refusing is Copier {
  fn write(self, _: Str) -> Copier.write { :refused }
}

test "a link that can't be copied is shown" with Copier = Refusing {} {
  set_time_limit(10m)
  tab = open_kept(geyser_at(0))
  tab.click("Share")
  expect tab.value(css("dialog input")).ends_with(geyser_link())
    and tab.is_focused(css("dialog input"))
  tab.press("escape")
  expect tab.count(css("dialog input")) == 0
}
