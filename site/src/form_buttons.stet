// The buttons that end a form in which an editor writes.
import form_state
import router
import widgets/dialog

pub view SaveOrCancel(form_id: Str, verb: Str, back: Href) {
  <div class="row">
    <button class="primary">{verb}</button>
    <button
      type="button"
      on.click={
        if form_state.is_dirty(form_id) and not await agrees_to_discard() { return }
        form.reset()  // or the form's Autosave would bring the writing back
        router.push(back)
      }
    >
      "Cancel"
    </button>
  </div>
}

fn agrees_to_discard() -> Bool {
  await dialog.confirm(
    "Discard what you've written?",
    accept: "Discard changes",
    decline: "Keep writing",
    is_destructive: true,
  )
}
