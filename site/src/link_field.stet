// A link to this page, with a button that copies it. Its children go beside that button.
import browser
import icons { Icon }

// The ending is what follows the page's own address.
pub view LinkField(label: Str, ending: Str, children: view() = view() {}) {
  var page_address = "{window.location.origin}{window.location.pathname}"
  var notice = ""
  live address = "{@page_address}{ending}"

  fn copy_link() {
    is_copied = await Clipboard.write(@address)
    @notice = if is_copied {
      "Copied."
    } else {
      "This browser wouldn't copy it. Select it by hand."
    }
  }

  <div class="row">
    <input readonly aria-label={label} value={@address}/>
    <button on.click={await copy_link()}><Icon name={icons.link}/>"Copy link"</button>
    children()
  </div>
  <p class="muted" role="status">{@notice}</p>
}
