// The dialog round a form. It asks before a stray key, a click outside or a reload loses any
// typing.
import router
import widgets/dialog

const question = "Discard what you've typed?"

pub fn may_discard(has_typing: Bool) -> Bool {
  if not has_typing { return true }
  await dialog.confirm(question, accept: "Discard", decline: "Keep editing", is_destructive: true)
}

pub view FormDialog(title: Str, has_typing: Bool, on.close, children: view()) {
  task guard_the_tab {
    run while has_typing

    await router.ask_before_leaving(question)
  }

  action close() {
    skip if running

    if await may_discard(has_typing) { await on.close() }
  }

  <dialog.Dialog aria-label={title} on.close={close()}>children()</dialog.Dialog>
}
