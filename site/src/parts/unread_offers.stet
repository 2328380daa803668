// Offers back each save that couldn't be read.
import browser
import icons { Icon }
import widgets/dialog
import ../unread_saves

pub view UnreadOffers() {
  count = unread_saves.texts.size

  for i, text in unread_saves.texts key text {
    <aside class="unread screen-only">
      <p>
        if count > 1 { "{i + 1} of {count}. " }
        "A save that couldn’t be read has been kept just as it was, in case it can be mended."
      </p>
      <button class="small" on.click={Files.download(File([text], "entry-pack-unread.txt"))}>
        <Icon name={icons.download}/>"Download the save"
      </button>
      <button class="small ghost" on.click={ask_to_dismiss(text)}>"Dismiss"</button>
    </aside>
  }
}

action ask_to_dismiss(text: Text) {
  skip if running

  is_agreed = await dialog.confirm(
    "Dismiss the save that couldn’t be read?",
    detail: "Its text will be erased from this browser, and Undo won’t bring it back.",
    accept: "Erase it",
    is_destructive: true,
  )
  if is_agreed { unread_saves.dismiss(text) }
}
