// Shows the letter that asks for an exception, to be copied.
import icons { Icon }
import widgets/dialog
import widgets/toasts
import ../rules/conflicts { Conflict }
import ../rules/letter
import ../state

pub view LetterDialog(conflict: Conflict, on.close) {
  live text = letter.write(conflict, state.pack)

  <dialog.Dialog aria-label="Letter to {conflict.later.name}" class="editor" on.close={on.close()}>
    <h2>"Ask {conflict.later.name} for an exception"</h2>
    <p class="letter">{@text}</p>
    <footer>
      <button on.click={on.close()}>"Close"</button>
      <button class="primary" autofocus on.click={copy_letter(@text)}>
        <Icon name={icons.clipboard_copy}/>"Copy the letter"
      </button>
    </footer>
  </dialog.Dialog>
}

action copy_letter(text: Text) {
  skip if running

  if await Clipboard.write(text) {
    toasts.show("Copied the letter.", kind: :success)
  } else {
    toasts.show("This browser wouldn’t copy it. Select the text instead.", kind: :error)
  }
}
