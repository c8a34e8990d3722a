// Sending a table to a friend, and opening one that a friend has sent.
import browser
import icons { Icon }
import router
import widgets/dialog
import widgets/toasts
import ../link
import ../state/tables
import ../state/tour

action copy_link() {
  skip if running

  address = window.location.href
  (page_address, _) = address.cut('#')
  if await Clipboard.write("{page_address}#{link.pack(tables.ledger)}") {
    toasts.show("Copied a link to this table.", kind: :success)
  } else {
    toasts.show("This browser wouldn't copy the link.", kind: :error)
  }
}

task open_links {
  restart on router.url

  fragment = router.fragment()
  if fragment.starts_with(link.prefix) { open_link(fragment) }
}

action open_link(fragment: Text) {
  restart if running

  // With the table still in the address, a reload would undo any changes to it.
  router.replace("#")
  ledger = link.unpack(fragment) else {
    toasts.show("That link is damaged. It may have been cut short.", kind: :error)
    return
  }

  tour.go_to(:ranking)
  tables.open(:shared)
  would_erase_changes = tables.is_changed(:shared) and ledger != tables.ledger
  if not would_erase_changes or await ask_to_replace() { tables.receive(ledger) }
}

fn ask_to_replace() -> Bool {
  // Following a link declines any question that's up, a moment after the address changes. That one
  // has to go first, or this one would be declined with it.
  if document.query_selector("dialog.confirm") is not none {
    await Window.wait_for_match("dialog.confirm")
  }

  await dialog.confirm(
    "Replace your changes?",
    detail: "You've changed the table that was shared with you, and this link would take its place.",
    accept: "Open the link",
    decline: "Keep my changes",
    is_destructive: true,
  )
}

pub view ShareButton() {
  <button aria-label="Share" disabled={tables.scores.is_empty()} on.click={copy_link()}>
    <Icon name={icons.link}/><span class="wide-only">"Share"</span>
  </button>
}
