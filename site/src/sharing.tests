import test_tabs { css, wait }
import ./helpers/browsing {
  carve_geyser, drag, kept_mouths, link_to, names, open_kept, open_unseen, open_unseen_ground,
  reload,
}
import ./helpers/playing { geyser_at }

with test_tabs

test "Share copies a link, which opens at once in another browser, and not again" {
  set_time_limit(10m)
  tab = open_kept(geyser_at(190))
  tab.visit("/?from=mail")
  tab.press_in("Share", "enter")
  wait(300ms)
  copied = tab.copied() else panic("it was copied")
  expect copied.starts_with("http")
    and copied.ends_with(link_to(geyser_at(0)))
    and copied.size < 3000
  expect tab.is_visible("A link to this rock has been copied.")

  friend = open_unseen(address: link_to(geyser_at(0)), browser: "friend")
  expect names(friend) == ["New Vent"] and friend.is_disabled("Undo") and friend.address() == "/"
  friend.click("Fast forward")
  wait(25s)
  friend.click("Pause")
  reload(friend)
  expect names(friend) == ["Clockwork Geyser"]
}

test "a damaged link says so, and the visitor's own park goes on" {
  set_time_limit(10m)
  tab = open_unseen_ground()
  drag(tab, "Throat", (10.5, 0.5), (10.5, 5.5))
  tab.close()

  whole = link_to(geyser_at(0))
  for damaged in [whole[..whole.size - 5], "/#rock=", whole[..99] + "%" + whole[100..]] {
    later = open_unseen(address: damaged)
    expect later.is_visible("That link is damaged") and not later.is_visible("Keep carving")
    expect names(later).size == 1 and kept_mouths(later) == [10]
    reload(later)
    expect not later.is_visible("That link is damaged")
    later.close()
  }
}

test "Share works when storage is full" {
  set_time_limit(10m)
  tab = open_unseen_ground()
  tab.set_storage_full(true)
  carve_geyser(tab)
  tab.click("Share")
  expect tab.copied()?.ends_with(link_to(geyser_at(0))) == true
}

type Refusing {}

Refusing is Copier {
  fn write(self, _: Str) -> Copier.write { :refused }
}

test "a link that can't be copied is shown" with Copier = Refusing {} {
  set_time_limit(10m)
  tab = open_kept(geyser_at(0))
  tab.click("Share")
  expect tab.value(css("dialog input")).ends_with(link_to(geyser_at(0)))
    and tab.is_focused(css("dialog input"))
  tab.press("escape")
  expect tab.count(css("dialog input")) == 0
}
