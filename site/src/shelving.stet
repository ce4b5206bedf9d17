// "My parks", in the browser's files. Each park is one file, so a save happens wholly or not at
// all. Its label has a line of its own, so that it can be listed even if the park can't be read.
import browser
import bytes
import storage
import widgets/dialog
import widgets/toasts
import ./rules/packing
import ./rules/shelf { Entry, Label }
import ./snapshot { Snapshot }

pub const folder = "shelf/"

pub type Listing = loading | refused | listed(List<Entry>)

pub var listing = Listing.loading

live other_tabs = storage.watch(folder, on.outside_change: refresh())

pub action refresh() {
  restart if running

  @listing = if await read_entries() is some(entries) { :listed(entries) } else { :refused }
}

fn read_entries() -> List<Entry>? {
  var entries = List<Entry>()
  for (path, file) in try await Storage.files(folder) {
    key = path[folder.size..]
    label = await label_in(file) else Label { title: key, vents: [], turn: 0 }
    entries.push(Entry { key, label })
  }

  shelf.latest_first(entries)
}

fn label_in(file: File) -> Label? {
  contents = try await Files.read_bytes(file)
  bytes.try_decode<Label>(try packing.unpack(contents.cut('\n').0))
}

fn snapshot_at(key: Str) -> Snapshot? {
  :found(file) = await Storage.get_file("{folder}{key}") else return none
  contents = try await Files.read_bytes(file)
  Snapshot.unpack(try contents.cut('\n').1)
}

// This says so if the park can't be read.
pub fn take_down(entry: Entry) -> Snapshot? {
  found = await snapshot_at(entry.key)
  if found is none { warn("“{entry.label.title}” couldn't be opened.") }
  found
}

pub action save(title: Text, snapshot: Snapshot) {
  queue if running

  entries = await read_entries() else return warn_unsaved(title)
  room = shelf.room_for(shelf.key_of(title), entries)
  if room is :taken(taken) {
    is_agreed = await dialog.confirm(
      "Replace “{taken}”?",
      detail: "The park that's saved under that title will be lost.",
      accept: "Replace it",
      decline: "Keep it",
      is_destructive: true,
    )
    if not is_agreed { return }
  }

  // The lock stops two tabs from both taking the last place.
  _ = await navigator.locks.request(
    folder,
    _ => await put(title, snapshot, may_replace: room is :taken(_)),
  ) catch _ {
    return warn_unsaved(title)
  }

  refresh()
}

// Another tab may have changed the shelf since the visitor was asked, so it's read again.
fn put(title: Str, snapshot: Snapshot, may_replace: Bool = false) {
  key = shelf.key_of(title)
  entries = await read_entries() else return warn_unsaved(title)
  match shelf.room_for(key, entries) {
    :full =>
      return warn("The shelf is full at twelve parks. Delete one to make room for “{title}”.")
    :taken(taken) if not may_replace =>
      return warn("“{taken}” has just been saved in another tab, so this park wasn't.")
    else => {}
  }

  vents = snapshot.park.vents.all.map(vent => vent.name)
  label = Label { title, vents, turn: shelf.next_turn(entries) }
  file = File(["{packing.pack(bytes.encode(label))}\n{snapshot.pack()}"], "park")
  if not await Storage.set_file("{folder}{key}", file) { return warn_unsaved(title) }
  toasts.show("“{title}” is saved.", kind: :success)
}

pub action ask_to_delete(entry: Entry) {
  queue if running

  is_agreed = await dialog.confirm(
    "Delete “{entry.label.title}”?",
    detail: "It will be gone from My parks, and can't be brought back.",
    accept: "Delete it",
    decline: "Keep it",
    is_destructive: true,
  )
  if is_agreed { await delete(entry) }
}

pub fn delete(entry: Entry) {
  if not await Storage.set_file("{folder}{entry.key}", none) {
    warn("“{entry.label.title}” couldn't be deleted.")
  }

  refresh()
}

fn warn_unsaved(title: Str) {
  warn("This browser wouldn't save “{title}”. The shelf is as it was.")
}

fn warn(text: Str) { toasts.show(text, kind: :warning, duration: 10s) }
