// The Share button, and the link itself if the browser won't copy it.
import browser
import icons { Icon }
import widgets/dialog { Dialog }
import ../sharing
import ../visit

pub view Share() {
  <button
    class="ghost minor"
    aria-label="Share"
    data-tip="Copy a link to this rock"
    on.click={visit.share()}
  >
    <Icon name={icons.link}/><span class="tool-name">"Share"</span>
  </button>
  if sharing.uncopied is some(address) {
    <Dialog aria-label="Share this rock" on.close={sharing.put_link_away()}>
      <div class="stack">
        <h2>"Share this rock"</h2>
        <label>
          "This browser wouldn't copy the link, so copy it from here."
          <input readonly autofocus value={address} on.mount={element.select()}/>
        </label>
        <button on.click={sharing.put_link_away()}>"Close"</button>
      </div>
    </Dialog>
  }
}
