// Records that an entry was sent or answered. Confirming one is how a premiere gets spent, so this
// shows the cost first.
import ../rules/entry { Status }
import ../rules/outlook { Outlook }
import ../rules/premiere { Premiere }
import ../rules/progress_draft { ProgressDraft }
import ../rules/words
import ../state
import ./editor { DialogButtons, Editor }
import ./preview { Preview }

pub view ProgressButton(outlook: Outlook) {
  var is_open = false

  name = outlook.entry.festival.name
  label = if outlook.entry.submission() is none { "Mark as sent" } else { "Update the status" }

  <button aria-label="{label}: {name}" on.click={@is_open = true}>{label}</button>
  if @is_open {
    // It starts over if another tab changes the entry, so that Save can't take that change back,
    // or record one edition's status for the next.
    <ProgressDialog
      key={(outlook.entry.progress, outlook.entry.festival.opens.year)}
      outlook={outlook}
      on.close={@is_open = false}
    />
  }
}

view ProgressDialog(outlook: Outlook, on.close) {
  var initial = ProgressDraft.of(outlook, state.season)
  var draft = copy @initial
  var has_tried = false

  live festival = outlook.entry.festival
  live progress = @draft.progress(@festival)
  live effects = @progress.map(
    it => state.season.effects_of(:entry(outlook.id), pack => pack.set_progress(outlook.id, it))
  )

  fn save() {
    @has_tried = true
    state.set_progress(outlook.id, @progress else return)
    on.close()
  }

  <Editor label="Entry" is_changed={@draft != @initial} on.save={save()} on.close={on.close()}>
    <h2>"Your entry for {@festival.name}"</h2>
    <label>
      "Status"
      <select value={edit @draft.status}>
        <option value="">"Not sent yet"</option>
        for status in Status.all { <option value={status.name}>{status.label}</option> }
      </select>
    </label>
    if @draft.status is not none { <SentFields outlook={outlook} draft={edit @draft}/> }
    if @effects is some(effects)
        and (@draft.status == some(Status.confirmed) or not effects.is_empty()) {
      <Preview effects={effects}/>
    }
    <DialogButtons
      effects={@effects}
      problem={if @has_tried { @draft.problem(@festival) } else { none }}
      on.cancel={on.close()}
    />
  </Editor>
}

view SentFields(outlook: Outlook, edit draft: ProgressDraft) {
  <div class="pair">
    <label>"Fee paid, in euros" <input inputmode="decimal" value={edit @draft.paid}/></label>
    <label>
      "What you told them"
      <select value={edit @draft.declared}>
        for level in Premiere.all {
          <option value={level.name}>{words.premiere(level, outlook.occasion.host)}</option>
        }
      </select>
    </label>
  </div>
  if @draft.correction(outlook.id, state.pack, state.today) is some(warning) {
    <p class="alert warning">{warning}</p>
  }
  if @draft.status == some(Status.confirmed) {
    <label>
      "Day of your screening, if you know it" <input type="date" value={edit @draft.slot}/>
    </label>
  }
}
