// "My parks": a form to save this one, and the list of those that have been.
import icons { Icon }
import widgets/dialog { Dialog }
import ../rules/shelf { Entry, longest_title, most_parks }
import ../shelving
import ../starting_over
import ../visit

pub view MyParks() {
  var is_open = false

  fn show() {
    @is_open = true
    shelving.refresh()
  }

  <button
    class="ghost"
    aria-label="My parks"
    data-tip="Save this park, or open another"
    on.click={show()}
  >
    <Icon name={icons.library}/><span class="tool-name">"My parks"</span>
  </button>
  if @is_open { <Shelf on.close={@is_open = false}/> }
}

view Shelf(on.close) {
  <Dialog class="shelf" aria-label="Shelf" on.close={on.close()}>
    <div class="stack" tabindex="-1">
      <h2>"My parks"</h2>
      <SaveForm/>
      match shelving.listing {
        :loading => <p class="muted">"Looking at the shelf…"</p>
        :refused => <p class="alert warning">"This browser won't open the shelf."</p>
        :listed([]) => <p class="muted">"No parks yet. There's room for {most_parks}."</p>
        :listed(entries) => <ul class="list">
          for entry in entries { <Shelved entry={entry} on.open={on.close()}/> }
        </ul>
      }
      <button on.click={on.close()}>"Close"</button>
    </div>
  </Dialog>
}

view SaveForm() {
  var typed = ""
  var is_refused = false

  fn save() {
    title = shelf.title_from(@typed)
    @is_refused = title is none
    visit.save(title else return)
  }

  <form on.submit={save()}>
    <label>
      "Title"<input autofocus autocomplete="off" aria-invalid={@is_refused} value={edit @typed}/>
    </label>
    <button class="primary">"Save this park"</button>
  </form>
  if @is_refused {
    <p class="danger" role="alert">"A title needs 1 to {longest_title} characters."</p>
  }
}

view Shelved(entry: Entry, on.open) {
  fn open() {
    snapshot = await shelving.take_down(entry) else return
    starting_over.propose(:shelved(entry.label.title, snapshot))
    on.open()
  }

  label = entry.label

  <li>
    <div><strong>{label.title}</strong><small>{label.vents.join(", ")}</small></div>
    <button aria-label="Open {label.title}" on.click={await open()}>"Open"</button>
    <button
      class="ghost icon"
      aria-label="Delete {label.title}"
      on.click={shelving.ask_to_delete(entry)}
    >
      <Icon name={icons.trash_2}/>
    </button>
  </li>
}
