// Adds or edits a screening, and shows what it would cost while the form is being filled in.
import ../rules/film { Screening }
import ../rules/pack { Opened }
import ../rules/premiere { Kind, Source }
import ../rules/screening_draft { ScreeningDraft, is_remote }
import ../state
import ./country_options { CountryOptions }
import ./editor { DialogButtons, Editor }
import ./preview { Preview }

// `opened` is none for a new screening.
pub view ScreeningDialog(opened: Opened<Screening>?, initial: ScreeningDraft, on.close) {
  var draft = copy initial
  var has_tried = false

  live screening = @draft.screening(state.today)
  live effects = @screening.map(
    it => state.season.effects_of(
      opened.map(record => Source.screening(record.id)),
      pack => pack.put_screening(opened, it),
    )
  )

  fn save() {
    @has_tried = true
    state.put_screening(opened, @screening else return)
    on.close()
  }

  <Editor label="Screening" is_changed={@draft != initial} on.save={save()} on.close={on.close()}>
    <h2>
      if opened is none { "Add a screening or release" } else { "Edit {initial.name}" }
    </h2>
    <ScreeningFields draft={edit @draft}/>
    if @effects is some(effects) { <Preview effects={effects}/> }
    <DialogButtons
      effects={@effects}
      problem={if @has_tried { @draft.problem(state.today) } else { none }}
      on.cancel={on.close()}
    />
  </Editor>
}

view ScreeningFields(edit draft: ScreeningDraft) {
  <div class="pair">
    <label>
      "Kind"
      <select value={edit @draft.kind}>
        for kind in Kind.all { <option value={kind.name}>{kind.label}</option> }
      </select>
    </label>
    <label>"Name" <input placeholder={@draft.kind.label} value={edit @draft.name}/></label>
  </div>
  <div class="pair">
    <label>"Date" <input type="date" value={edit @draft.day}/></label>
    if is_remote(@draft.kind) {
      <label>
        "Can be watched in"
        <select value={edit @draft.limited_to}>
          <option value="">"Every country"</option><CountryOptions/>
        </select>
      </label>
    } else {
      <label>"Country" <select value={edit @draft.venue}><CountryOptions/></select></label>
    }
  </div>
  if @draft.kind == :private {
    <label>
      "Audience" <input aria-label="Audience" inputmode="numeric" value={edit @draft.audience}/>
      <small>
        "Some festivals count a large private screening. Left blank, it’s taken to be large."
      </small>
    </label>
  }
  <label>
    <input type="checkbox" checked={edit @draft.is_confirmed}/>"It has happened, or is confirmed"
  </label>
}
