// Keeps the park in this browser from one visit to the next. Only one tab is the keeper: the one
// where the visitor last acted, or once that has gone, the next to begin with what it left.
import browser
import page
import storage
import widgets/toasts
import ./snapshot { Snapshot }

pub const storage_key = "park"

// What was kept when this tab last read or wrote it. Each write begins with a stamp of its own, so
// that a tab can tell when another has written even the same park.
var last_seen: Text? = none

var is_keeper = false
var has_warned = false

// A hidden tab keeps nothing, so it wouldn't otherwise learn that it should give up the lock.
live other_tabs = storage.watch(storage_key, on.outside_change: step_down_if_superseded())

// Returns the park that was kept, if there is one and it can be read.
pub fn arrive() -> Snapshot? {
  @last_seen = Storage.get(:local, storage_key)
  hold_lock(is_taking_over: false)
  found = read(try @last_seen)
  if found is none {
    toasts.show(
      "Your kept park couldn't be opened, so here is Three neighbors.",
      kind: :warning,
      duration: 0s,
    )
  }

  found
}

pub fn read(stored: Str) -> Snapshot? { Snapshot.unpack(try stored.cut(' ').1) }

// Whether another tab has since kept a park with carving, which taking over would discard.
pub fn is_carved_elsewhere() -> Bool {
  stored = Storage.get(:local, storage_key) else return false
  stored != @last_seen and read(stored)?.has_carved == true
}

// Makes this tab the keeper, since the visitor has carved, undone, named a vent or opened a park in
// it.
pub fn take_over() {
  if not @is_keeper or is_superseded() { hold_lock(is_taking_over: true) }
  (@is_keeper, @last_seen) = (true, Storage.get(:local, storage_key))
}

fn is_superseded() -> Bool {
  Storage.get(:local, storage_key) is some(text) and text != @last_seen
}

fn step_down_if_superseded() {
  if is_superseded() { @is_keeper = false }
}

// The keeper holds a lock, which the browser passes on when its tab closes or crashes.
action hold_lock(is_taking_over: Bool = false) {
  overlap if running

  _ = await navigator.locks.request(storage_key, LockOptions(steal: is_taking_over), _ => {
    if is_taking_over or not is_superseded() {
      @is_keeper = true
      await until not @is_keeper
    }
  }) catch _ {
    // Another tab has taken over, or else there are no locks, and `last_seen` has to do alone.
    @is_keeper = not is_superseded()
    return
  }
}

// This does nothing unless this tab is the keeper.
pub fn keep(snapshot: Snapshot) {
  step_down_if_superseded()
  if not @is_keeper { return }
  text = "{page.uuid()} {snapshot.pack()}"
  if Storage.set(:local, storage_key, text) {
    @last_seen = text
  } else if not @has_warned {
    @has_warned = true
    toasts.show(
      "The park can't be kept in this browser, so changes will be lost when you leave.",
      kind: :warning,
      duration: 0s,
    )
  }
}
