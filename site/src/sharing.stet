// Passing a sketch to someone else in a link.
import browser
import icons { Icon }
import page
import router
import widgets/toasts
import ./pad
import ./rules/saved { Receipt, from_fragment, to_fragment }
import ./rules/sketch { Sketch }
import ./saving
import ./typing

// Where the page is on its site, which may be in any folder.
live own_address = Text(router.url.cut('#').0)

pub view ShareButton() {
  <button class="ghost small" aria-label="Copy link" on.click={copy_link()}>
    <Icon name={icons.link}/><span class="wide-only">"Copy link"</span>
  </button>
}

action copy_link() {
  skip if running

  if await Clipboard.write("{window.origin}{@own_address}#{to_fragment(pad.sketch)}") {
    toasts.show("Copied a link that holds this sketch and its examples.", kind: :success)
  } else {
    toasts.show("This browser wouldn’t copy the link.", kind: :error)
  }
}

task open_link {
  restart on router.fragment()

  if router.fragment().is_empty() { return }
  match from_fragment(router.fragment()) {
    some(shared) => {
      await typing.finish()
      take_in(shared)
    }
    none =>
      toasts.show("That link doesn’t hold a sketch. It may have been cut short.", kind: :error)
  }

  if Href.on_this_site(@own_address) is some(address) { router.replace(address) }
}

// After a crash, the last save comes back over whatever this page has saved in its first moment,
// and nothing says whether that's still to come. So the sketch is taken in again if its receipt
// goes.
action take_in(shared: Sketch) {
  overlap if running

  receipt = Receipt { id: page.uuid(), expires: Clock.now() + 1m }
  loop {
    pad.receive(shared, receipt)
    await until not saving.receipts.has(receipt)
    if Clock.now() >= receipt.expires { return }
    await typing.finish()
  }
}
