// Shows the letter that asks for an exception, to be copied.
import icons { Icon }
import widgets/dialog
import ../rules/conflicts { Conflict }
import ../rules/letter
import ../state
import ./copying

pub view LetterDialog(conflict: Conflict, on.close) {
  live text = letter.write(conflict, state.pack)

  <dialog.Dialog aria-label="Letter to {conflict.later.name}" class="editor" on.close={on.close()}>
    <h2>"Ask {conflict.later.name} for an exception"</h2>
    <p class="letter">{@text}</p>
    <footer>
      <button on.click={on.close()}>"Close"</button>
      <button class="primary" autofocus on.click={copying.copy_text(@text, "the letter")}>
        <Icon name={icons.clipboard_copy}/>"Copy the letter"
      </button>
    </footer>
  </dialog.Dialog>
}
