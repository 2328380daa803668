// Adds a festival, or edits one's rules.
import ../rules/festival { Festival, Format }
import ../rules/festival_draft { FestivalDraft }
import ../rules/pack { Opened }
import ../rules/premiere { Kind, Premiere, Source }
import ../rules/words
import ../state
import ./country_options { CountryOptions }
import ./editor { DialogButtons, Editor }
import ./preview { Preview }

// `opened` is none for a new festival.
pub view FestivalDialog(opened: Opened<Festival>?, initial: FestivalDraft, on.close) {
  var draft = copy initial
  var has_tried = false

  live festival: Festival? = some(@draft.festival()) catch _ { none }
  live effects = @festival.map(
    it => state.season.effects_of(
      opened.map(record => Source.entry(record.id)),
      pack => pack.put_festival(opened, it),
    )
  )

  fn save() {
    @has_tried = true
    state.put_festival(opened, @festival else return)
    on.close()
  }

  <Editor
    label="Festival"
    is_changed={@draft.differs_from(initial)}
    on.save={save()}
    on.close={on.close()}
  >
    <h2>
      if opened is none { "Add a festival" } else { "Edit {initial.name}" }
    </h2>
    <Basics draft={edit @draft}/>
    <PremiereRule draft={edit @draft}/>
    <Calendar draft={edit @draft}/>
    if @effects is some(effects) and not effects.is_empty() { <Preview effects={effects}/> }
    <DialogButtons
      effects={@effects}
      problem={if @has_tried { @draft.problem() } else { none }}
      on.cancel={on.close()}
    />
  </Editor>
}

view Basics(edit draft: FestivalDraft) {
  <div class="pair">
    <label>"Name" <input value={edit @draft.name}/></label>
    <label>
      "Format"
      <select value={edit @draft.format}>
        for format in Format.all { <option value={format.name}>{format.label}</option> }
      </select>
    </label>
  </div>
  <div class="pair">
    <label>"City" <input value={edit @draft.city}/></label>
    <label>"Country" <select value={edit @draft.country}><CountryOptions/></select></label>
  </div>
  <div class="pair">
    <label>
      "Longest film, in minutes" <input inputmode="numeric" value={edit @draft.max_minutes}/>
    </label>
    <label>
      "Completed since (optional)" <input type="date" value={edit @draft.completed_since}/>
    </label>
  </div>
}

view PremiereRule(edit draft: FestivalDraft) {
  <h3>"Its premiere rule"</h3>
  <label>
    "Requires"
    <select value={edit @draft.requires}>
      for level in Premiere.all {
        <option value={level.name}>{words.premiere(level, @draft.country)}</option>
      }
    </select>
  </label>
  <fieldset>
    <legend>"Earlier showings that it counts"</legend>
    <div class="checklist">
      for kind in Kind.all {
        <label>
          <input
            type="checkbox"
            checked={@draft.counted.has(kind)}
            on.change={@draft.set_counted(kind, checked)}
          />
          {kind.label}
        </label>
      }
    </div>
  </fieldset>
  if not @draft.counted.has(:private) {
    <label>
      "Largest private audience that it ignores (blank for any size)"
      <input inputmode="numeric" value={edit @draft.crowd_limit}/>
    </label>
  }
}

view Calendar(edit draft: FestivalDraft) {
  <h3>"Fees and dates"</h3>
  for i, deadline in @draft.deadlines {
    <div class="pair">
      <label>
        "{deadline.tier.label} deadline" <input type="date" value={edit @draft.deadlines[i].day}/>
      </label>
      <label>
        "{deadline.tier.label} fee, in euros"
        <input inputmode="decimal" value={edit @draft.deadlines[i].fee}/>
      </label>
    </div>
  }
  <label>
    "Student discount, in percent" <input inputmode="numeric" value={edit @draft.student_discount}/>
  </label>
  <div class="pair">
    <label>"Invitations" <input type="date" value={edit @draft.notifies}/></label>
    <label>"Answer by" <input type="date" value={edit @draft.reply_by}/></label>
  </div>
  <div class="pair">
    <label>"Opens" <input type="date" value={edit @draft.opens}/></label>
    <label>"Closes" <input type="date" value={edit @draft.closes}/></label>
  </div>
}
