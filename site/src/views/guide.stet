// A ranger's leaflet on what to try.
import widgets/dialog { Dialog }
import widgets/shortcuts
import ../rules/naming { longest_words }
import ./commands

pub view Guide(on.close) {
  <Dialog aria-label="Field guide" on.close={on.close()}>
    <div class="stack">
      <h2 tabindex="-1" autofocus>"Field guide"</h2>
      <p>
        "Cold groundwater seeps into whatever you carve. Deep down it can pass 100 °C without boiling, "
        "because the weight above holds it down. When the first bubbles lift some water out, the "
        "pressure falls and the rest can flash into steam. Point at any water to read its boiling point."
      </p>
      <ul>
        <li>
          <b>"For a geyser, "</b>
          "join a narrow throat to a chamber a few meters above the hot rock."
        </li>
        <li>
          <b>"For a steam vent, "</b>
          "cut the chamber into the hot rock, so it never has time to refill."
        </li>
        <li>
          <b>"For a quiet pool, "</b>"keep the way up wide, so that the heat can rise and escape."
        </li>
        <li>
          <b>"For a surprise, "</b>
          "leave a chamber with no way out, a few meters above the hot rock."
        </li>
      </ul>
      <p>"A vent is named for what it has been seen to do, so give a new one a minute."</p>
      <p>
        <b>"Name a vent "</b>
        "by choosing its name beside its trace. Give it up to {longest_words} characters, and the "
        "rangers add what it is, so “Mabel's” makes Mabel's Geyser. An empty box hands it back to them."
      </p>
      <p>
        <b>"Your park is kept "</b>
        "in this browser, and is just as you left it when you come back. With several tabs open, it's "
        "the one where you last carved, undid, named a vent or opened a park."
      </p>
      <p>
        <b>"My parks "</b>
        "is a shelf for up to twelve. Save one before you try a change, and open it to turn back time."
      </p>
      <p>
        <b>"Share "</b>
        "copies a link to your rock. It opens dry, so a friend can watch each vent earn its name."
      </p>
      <shortcuts.Sheet commands={commands.all}/>
      <button on.click={on.close()}>"Close"</button>
    </div>
  </Dialog>
}
