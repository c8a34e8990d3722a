// Sending a table to a friend, and opening one that a friend has sent.
import browser
import icons { Icon }
import router
import widgets/toasts
import ../link
import ../state/tables
import ../state/tour

action copy_link() {
  skip if running

  address = window.location.href
  (page_address, _) = address.cut('#')
  if await Clipboard.write("{page_address}#{link.pack(tables.league)}") {
    toasts.show("Copied a link to this table.", kind: :success)
  } else {
    toasts.show("This browser wouldn't copy the link.", kind: :error)
  }
}

task open_links {
  restart on router.url

  fragment = router.fragment()
  if fragment.starts_with(link.prefix) { open_link(fragment) }
}

fn open_link(fragment: Str) {
  // With the table still in the address, a reload would undo any changes to it.
  router.replace("#")
  league = link.unpack(fragment) else {
    toasts.show("That link is damaged. It may have been cut short.", kind: :error)
    return
  }

  tour.go_to(:ranking)
  tables.replace_league(:shared, league)
}

pub view ShareButton() {
  <button aria-label="Share" disabled={tables.scores.is_empty()} on.click={copy_link()}>
    <Icon name={icons.link}/><span class="wide-only">"Share"</span>
  </button>
}
