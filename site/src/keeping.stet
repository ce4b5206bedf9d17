// Keeps the park in this browser from one visit to the next.
import widgets/toasts
import ./snapshot { Snapshot }

pub const storage_key = "park"

var has_warned = false

// The park that was kept, if there is one and it can be read.
pub fn kept() -> Snapshot? {
  text = try Storage.get(:local, storage_key)
  found = Snapshot.unpack(text)
  if found is none {
    toasts.show(
      "Your kept park couldn't be opened, so here is Three neighbors.",
      kind: :warning,
      duration: 0s,
    )
  }

  found
}

pub fn keep(snapshot: Snapshot) {
  if Storage.set(:local, storage_key, snapshot.pack()) or @has_warned { return }
  @has_warned = true
  toasts.show(
    "This browser won't keep your park, so it will be lost when you leave.",
    kind: :warning,
    duration: 0s,
  )
}
