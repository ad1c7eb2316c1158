// The end of the page's address, which names the kiln bowl that's on the table.
import browser
import router
import widgets/toasts
import ./kiln/label { Label }
import ./orders
import ./play
import ./words

live ending = if play.bowl is :kiln(draft) { draft.label.name() } else { "" }

// If the address ends in anything else, then the player has changed it.
var known_ending = ""

task keep_in_step {
  restart on router.fragment(), @ending, orders.is_pending

  if router.fragment() != @known_ending {
    @known_ending = router.fragment()
    heed(router.fragment())
  }

  // An address that asks for a bowl is left alone until that has been fired, or called off.
  if not orders.is_pending and @known_ending != @ending {
    @known_ending = @ending
    write(@ending)
  }
}

fn heed(asked: Str) {
  if Label.from_name(asked) is some(label) { return orders.request(label) }
  orders.cancel()
  if asked != "" { toasts.show(words.bad_link, kind: :error, duration: 15s) }
}

fn write(name: Str) {
  (page, _) = router.url.cut('#')
  if Href.on_this_site(if name == "" { page } else { "{page}#{name}" }) is some(address) {
    router.replace(address)
  }
}

pub action copy_link() {
  skip if running

  link = "{window.origin}{window.location.pathname}#{@ending}"
  if await Clipboard.write(link) {
    toasts.show("The link is copied.", kind: :success)
  } else {
    toasts.show("This browser wouldn't copy it. The link is {link}", kind: :error, duration: 0s)
  }
}
