// The field for the film's completion date. A date that's being typed passes through others that
// she never gave, so it's saved only once she has finished.
import time { Date }
import widgets/toasts

pub view CompletionField(day: Date?, on.set: Date?) {
  // What she has put in the field, until that's saved or turned down.
  var entered: Text? = none
  var is_typing = false

  live saved = day.map(it => "{it}") else ""

  // A date from the browser's calendar comes whole, and a phone may never leave the field.
  fn note(text: Str) {
    @entered = text
    if not @is_typing { finish() }
  }

  fn finish() {
    @is_typing = false
    text = @entered.take() else copy @saved

    // The browser gives no text for a date that it can't read, just as for an empty field.
    if text.is_empty() and not Window.find("#completed:invalid", "").is_empty() {
      refuse("it’s unfinished or there’s no such day")
    } else if text == @saved {
      return
    } else if text.is_empty() {
      on.set(none)
    } else if Date.parse(text) is some(given) and given.year >= 1000 {
      on.set(given)
    } else {
      refuse("its year needs four digits")
    }
  }

  // A reload takes the field away without leaving it.
  task finish_with_the_page {
    run while @is_typing

    await Window.wait_for(["pagehide"])
    finish()
  }

  <label>
    "Completion date"
    <input
      id="completed"
      type="date"
      value={@entered else @saved}
      on.keydown={if event.key == "Enter" { finish() } else { @is_typing = true }}
      on.input={note(value)}
      on.blur={finish()}
    />
  </label>
}

// It's a toast, since she may be leaving the field for another screen.
fn refuse(reason: Str) {
  toasts.show("The completion date wasn’t saved, since {reason}.", kind: :error, duration: 15s)
}
