// The link that holds a market, and the dialog that shows and copies it.
import browser
import widgets/dialog
import ./rules/check { Playable }
import ./rules/design { Design, Name }

var link: Text? = none
var outcome = ""

// The market is after the #, which a browser never sends to the server.
pub fn share(name: Name, playable: Playable) {
  page = window.location.origin + window.location.pathname
  @link = "{page}#{Design { name, layout: playable.layout }.fragment()}"
  copy_link()
}

pub fn close() { @link = none }

action copy_link() {
  restart if running

  @outcome = ""
  is_copied = await Clipboard.write(@link else return)
  @outcome = if is_copied {
    "The link is copied."
  } else {
    "It couldn’t be copied. Copy it from here."
  }
}

pub view ShareDialog() {
  if @link is some(link) {
    <dialog.Dialog class="question" aria-label="Share the market" on.close={close()}>
      <h2>"Share the market"</h2>
      <label>
        "Link"
        <input readonly value={link} on.focus={document.element("input#link").select()} id="link"/>
        <small>"It holds the whole market as it is now, so later edits won’t change it."</small>
      </label>
      <p class="outcome" role="status">{@outcome}</p>
      <div class="row">
        <button on.click={copy_link()}>"Copy again"</button>
        <button class="primary" autofocus on.click={close()}>"Done"</button>
      </div>
    </dialog.Dialog>
  }
}
