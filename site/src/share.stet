// Gives out a link to one of the player's levels, and takes one in.
import browser
import icons { Icon }
import router
import widgets/dialog { Dialog }
import widgets/toasts
import ./design { Design }
import ./link { read_link, write_link }
import ./playable { Playable }
import ./yours

// The level that the address links to, which is added to the player's own. The link is taken out
// of the address, so that a reload doesn't go back to it.
pub fn take_link() -> Playable? {
  if not router.url.has('#') { return none }
  text = router.fragment()
  router.replace(Href.on_this_site(this_page()) else "/")
  if read_link(text) is some(design) and yours.receive(design) is some(linked) { return linked }
  toasts.show("This link isn't a level that can be played.", kind: :error, duration: 12s)
  none
}

fn this_page() -> Text { router.url.cut('#').0 }

pub view ShareDialog(design: Design, on.close) {
  var notice = ""
  live link = "{window.origin}{this_page()}#{write_link(design)}"

  fn copy_link() {
    is_copied = await Clipboard.write(@link)
    @notice = if is_copied {
      "Copied."
    } else {
      "This browser wouldn't copy it. Select it instead."
    }
  }

  <Dialog class="share" aria-label="Share {design.name}" on.close={on.close()}>
    <header>
      <h2>"Share “{design.name}”"</h2>
      <button class="ghost icon" aria-label="Close" on.click={on.close()}>
        <Icon name={icons.x}/>
      </button>
    </header>
    <p>"Whoever opens this link gets the level, and none of your moves or results."</p>
    <input readonly aria-label="Link" value={@link}/>
    <footer>
      <p role="status">{@notice}</p>
      <button class="primary" autofocus on.click={await copy_link()}>"Copy link"</button>
    </footer>
  </Dialog>
}
