// The dialog that a screening's, a festival's or an entry's form is in.
import widgets/dialog
import ../rules/effects { Effects }

pub view Editor(label: Str, is_changed: Bool, children: view(), on.save, on.close) {
  var is_asking = false

  fn escape() {
    // Text that isn't a valid value never reaches the draft, but she typed it all the same.
    has_invalid_text = not Window.find(".editor :invalid", "").is_empty()
    if is_changed or has_invalid_text { @is_asking = true } else { on.close() }
  }

  <dialog.AlertDialog aria-label={label} class="editor" on.close={escape()}>
    <form class="fields" on.submit={on.save()}>children()</form>
  </dialog.AlertDialog>
  if @is_asking {
    <DropQuestion on.keep={@is_asking = false} on.drop={on.close()}/>
  }
}

// The foot of an Editor's form. `problem` says why it can't be saved yet.
pub view DialogButtons(effects: Effects?, problem: Text?, on.cancel) {
  <footer>
    if problem is some(message) { <p class="danger" role="alert">{message}</p> }
    <button type="button" on.click={on.cancel()}>"Cancel"</button>
    if effects is some(found) and found.is_costly() {
      <button class="danger">"Save anyway"</button>
    } else {
      <button class="primary">"Save"</button>
    }
  </footer>
}

// This isn't dialog.confirm, since Stet clears invalid text from a field when a click elsewhere
// changes the page. A submit leaves it there, so her no is one.
view DropQuestion(on.keep, on.drop) {
  // Left to itself, Chromium sends a repeated Escape to the form's dialog too, which asks again.
  <dialog.AlertDialog
    aria-label="Drop your changes?"
    on.close={on.keep()}
    on.keydown.escape.prevent={on.keep()}
  >
    <form on.submit={on.keep()}>
      <h2>"Drop your changes?"</h2>
      <p>"What you’ve changed in this form hasn’t been saved."</p>
      <footer>
        <button>"Keep editing"</button>
        <button type="button" class="danger" on.click={on.drop()}>"Drop them"</button>
      </footer>
    </form>
  </dialog.AlertDialog>
}
