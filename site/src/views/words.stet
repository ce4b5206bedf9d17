// The box in which a visitor puts their own words on a vent.
import browser
import widgets/dialog { Dialog }
import ../rules/naming { longest_words }
import ../visit
import ../world { VentKey }

pub view WordsBox(vent: VentKey, given: Str, on.close) {
  var typed: Text = given
  var is_refused = false

  fn give() {
    words = naming.words_from(@typed)
    @is_refused = words is none
    visit.give_words(vent, words else return)
    on.close()
  }

  <Dialog class="words" aria-label="Name this vent" on.close={on.close()}>
    <form on.submit={give()}>
      <h2>"Name this vent"</h2>
      <label>
        "Your words"
        <input
          autofocus
          autocomplete="off"
          aria-invalid={@is_refused}
          aria-describedby="words-hint"
          value={edit @typed}
          on.mount={element.select()}
        />
      </label>
      if @is_refused {
        <p class="danger" role="alert">"That's too long. Use up to {longest_words} characters."</p>
      }
      <small id="words-hint" class="muted">
        "The rangers add Geyser, Spouter, Vent, Pool or Hole. Leave it empty, and they choose the whole name."
      </small>
      <footer>
        <button type="button" on.click={on.close()}>"Cancel"</button>
        <button class="primary">"Name it"</button>
      </footer>
    </form>
  </Dialog>
}
