// The pieces that the forms share.
import widgets/dialog

// An input and its label. If what's typed is refused, Stet puts the reason after the label, inside
// the div.
pub view Field(label: Str, ...input) {<div><label>{label} <input .../></label></div>}

// Without this `min`, Stet would stop a year such as 27 in words of its own. With it, the server
// judges every year, and lets a date that's already saved stay as it is.
pub view DateField(label: Str, ...input) {
  <div><label>{label} <input type="date" min="0001-01-01" .../></label></div>
}

// A click outside doesn't close it, since that would put away what has been typed.
pub view FormDialog(title: Str, on.close, children: view()) {
  <dialog.AlertDialog aria-label={title} class="form-dialog" on.close={on.close()}>
    <div class="stack"><h2>{title}</h2>children()</div>
  </dialog.AlertDialog>
}

pub view FormButtons(submit: Str, can_submit: Bool = true, on.cancel) {
  <footer>
    <button class="primary" disabled={not can_submit}>{submit}</button>
    <button type="button" on.click={on.cancel()}>"Cancel"</button>
  </footer>
}
