// Moves a festival on to its next edition, once its last deadline has passed.
import icons { Icon }
import widgets/dialog
import widgets/toasts
import ../rules/effects
import ../rules/entry { Entry }
import ../rules/pack { Opened }
import ../rules/words
import ../state

pub view NextEdition(id: Int, entry: Entry) {
  if entry.next_edition(state.today) is not none {
    <button
      class="small"
      aria-label="Enter the next edition of {entry.festival.name}"
      on.click={enter(Opened { id, was: entry })}
    >
      <Icon name={icons.calendar_sync}/>"Enter the next edition"
    </button>
  } else if entry.festival.next_edition(state.today) is not none {
    <small class="muted">
      "This edition is confirmed, so it stays on record. To enter the next, add it as a new festival."
    </small>
  }
}

action enter(seen: Opened<Entry>) {
  skip if running

  if not await may_move_on(seen.was) { return }
  before = copy state.pack
  if state.enter_next_edition(seen) {
    next = state.pack.entries[seen.id].festival
    toasts.show(
      words.moved_on(seen.id, next, effects.lapses_between(before, state.pack)),
      duration: 15s,
    )

    // The cards are in order of date, so this one has just moved down the page.
    Window.scroll_to("festival-{seen.id}")
  } else {
    toasts.show(
      "Another tab has changed {seen.was.festival.name}, so check it again.",
      kind: :error,
    )
  }
}

// A pending entry is a possibility until she says that it's over.
pub fn may_move_on(entry: Entry) -> Bool {
  if not entry.is_pending(state.pack.film) { return true }
  edition = "{entry.festival.name} {entry.festival.opens.year}"
  if entry.submission() is some(sent) {
    await dialog.confirm(
      "Is your entry for {edition} over?",
      detail: "It’s marked “{sent.status.label}”, so the film may still screen there. Move on only if it wasn’t selected, or you’ve withdrawn or declined.",
      accept: "Yes, it’s over",
    )
  } else {
    await dialog.confirm(
      "Did you miss {edition}?",
      detail: "It’s ticked, but not marked as sent. If you did send the film, it may still screen there, so mark it as sent under Entries instead.",
      accept: "Yes, I missed it",
    )
  }
}
