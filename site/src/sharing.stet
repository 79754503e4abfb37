// Passing a sketch to someone else in a link.
import browser
import icons { Icon }
import router
import widgets/toasts
import ./pad
import ./receipts
import ./rules/saved { from_fragment, to_fragment }
import ./typing

// Where the page is on its site, which may be in any folder.
live own_address = Text(router.url.cut('#').0)

pub view ShareButton() {
  <button class="ghost small" aria-label="Copy link" on.click={copy_link()}>
    <Icon name={icons.link}/><span class="wide-only">"Copy link"</span>
  </button>
}

action copy_link() {
  skip if running

  if await Clipboard.write("{window.origin}{@own_address}#{to_fragment(pad.sketch)}") {
    toasts.show("Copied a link that holds this sketch and its examples.", kind: :success)
  } else {
    toasts.show("This browser wouldn’t copy the link.", kind: :error)
  }
}

task open_link {
  restart on router.fragment()

  if router.fragment().is_empty() { return }
  match from_fragment(router.fragment()) {
    some(shared) => {
      await typing.finish()
      receipts.take_in(shared)
    }
    none =>
      toasts.show("That link doesn’t hold a sketch. It may have been cut short.", kind: :error)
  }

  if Href.on_this_site(@own_address) is some(address) { router.replace(address) }
}
