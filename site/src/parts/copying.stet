// Puts a text on the clipboard, and tells her whether that worked.
import widgets/toasts

// `what` names the text inside a sentence, as in "the letter".
pub action copy_text(text: Text, what: Text) {
  skip if running

  if await Clipboard.write(text) {
    toasts.show("Copied {what}.", kind: :success)
  } else {
    toasts.show("This browser wouldn’t copy it. Select the text instead.", kind: :error)
  }
}
