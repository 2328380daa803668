// Backing the pack up, and replacing it with another.
import browser
import icons { Icon }
import uploads
import widgets/dialog
import widgets/toasts
import ../sections
import ../state

pub view PackActions() {
  <section>
    <hgroup>
      <h2>"Keep a copy"</h2>
      <p>
        "This browser holds one film’s pack. A backup lets you move it, or come back to it after another film."
      </p>
    </hgroup>
    <div class="row">
      <button on.click={Files.download(File([state.backup()], "entry-pack.json"))}>
        <Icon name={icons.download}/>"Download a backup"
      </button>
      <uploads.FileButton
        accept=".json"
        multiple={false}
        on.files={for file in value { open_backup(file) }}
      >
        <Icon name={icons.folder_open}/>"Open a backup"
      </uploads.FileButton>
      <button class="ghost" on.click={start_new_film()}>"Start a new film"</button>
    </div>
  </section>
}

action open_backup(file: File) {
  queue if running

  text = await Files.read_text(file)
  pack = state.read_backup(text else "") else {
    toasts.show("That file isn’t a backup from this page, so nothing has changed.", kind: :error)
    return
  }

  if await may_replace() {
    state.replace_pack(pack)
    toasts.show("Opened the backup.", kind: :success)
  }
}

pub action start_new_film() {
  skip if running

  if await may_replace() {
    state.start_afresh()
    sections.show(:film)
  }
}

// Undo doesn't outlast a reload, so saved work is only replaced after asking.
pub fn may_replace() -> Bool {
  if not state.has_saved_work { return true }
  await dialog.confirm(
    "Replace this pack?",
    detail: "The film, its screenings and its entries will all be replaced.",
    accept: "Replace it",
    is_destructive: true,
  )
}
