// The parts that the forms share.
import widgets/dialog

// An input and its label. If what's typed is refused, Stet puts the reason after the label, inside
// the div.
pub view Field(label: Str, ...input) {<div><label>{label} <input .../></label></div>}

// A stray click outside doesn't close this, since that would hide what's been typed.
pub view FormDialog(title: Str, on.close, children: view()) {
  <dialog.AlertDialog class="form-dialog" aria-label={title} on.close={on.close()}>
    <h2>{title}</h2>
    children()
  </dialog.AlertDialog>
}

pub view FormButtons(submit: Str, cancel: Str = "Cancel", on.cancel) {
  <footer>
    <button type="button" on.click={on.cancel()}>{cancel}</button>
    <button class="primary">{submit}</button>
  </footer>
}

// Asks before something is removed for good.
pub fn confirm_removal(name: Str, detail: Str = "This can't be undone.") -> Bool {
  await dialog.confirm("Remove {name}?", detail: detail, accept: "Remove", is_destructive: true)
}
