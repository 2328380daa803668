// One festival's entry, with private notes beside it that aren't copied or printed.
import icons { Icon }
import ../rules/outlook { Outlook }
import ../rules/premiere { Premiere }
import ../rules/sheet { Sheet }
import ../rules/words
import ../state
import ./copying
import ./laurels { Laurels }
import ./progress_dialog { ProgressButton }

pub view EntrySheet(outlook: Outlook) {
  festival = outlook.entry.festival
  prepared = sheet.prepare(state.season, outlook)

  <article
    id="entry-{outlook.id}"
    class="entry"
    class.unprepared={prepared is none}
    aria-label={festival.name}
  >
    <div class="paper">
      <header>
        <div>
          <p class="eyebrow muted">"Entry for"</p>
          <h3>{festival.name}</h3>
          <p class="muted">
            "{words.place(festival)} · {words.dates(festival.opens, festival.closes)}"
          </p>
        </div>
        if prepared is some(ready) and ready.premiere != :no_premiere {
          <Laurels>
            <strong class="claim">{words.premiere(ready.premiere, festival.country)}</strong>
          </Laurels>
        }
      </header>
      if prepared is some(ready) { <Contents sheet={ready}/> } else { <WhyNot outlook={outlook}/> }
    </div>
    <aside class="notes">
      <p>
        <span class="badge progress">
          {outlook.entry.submission()?.status.label else "Not sent yet"}
        </span>
      </p>
      if prepared is some(ready) {
        <Ladder outlook={outlook}/>
        <button
          aria-label="Copy the entry for {festival.name}"
          on.click={copying.copy_text(ready.text(), "the entry for {ready.festival}")}
        >
          <Icon name={icons.clipboard_copy}/>"Copy the entry"
        </button>
      }
      <ProgressButton outlook={outlook}/>
    </aside>
  </article>
}

view Contents(sheet: Sheet) {
  <dl>
    for (label, value) in sheet.particulars key label { <dt>{label}</dt><dd>{value}</dd> }
    <dt>"Earlier screenings"</dt>
    <dd class="history">
      if sheet.history.is_empty() { <p>"None"</p> }
      for i, line in sheet.history key i { <p>{line}</p> }
    </dd>
  </dl>
  <p class="declaration">{sheet.declaration}</p>
}

view WhyNot(outlook: Outlook) {
  verdict = state.season.verdict(outlook)

  <div class="why-not">
    if verdict is :clear | :contested | :confirmed {
      <p>"This entry needs the film’s title, length and completion date."</p>
    } else if verdict != :over {
      <p class="danger">
        <strong>"{words.standing(verdict, outlook)}, so no entry is prepared."</strong>
      </p>
      for i, reason in words.reasons(state.season, outlook) key i { <p>{reason}</p> }
    }
  </div>
}

view Ladder(outlook: Outlook) {
  <p class="eyebrow muted">"For your eyes only"</p>
  <ul class="ladder">
    for level in outlook.occasion.premieres() { <Rung outlook={outlook} level={level}/> }
  </ul>
  if outlook.fallback != outlook.premiere {
    <p class="fallback">
      "If they all go ahead, that leaves {words.the_premiere(outlook.fallback, outlook.occasion.host)}."
    </p>
  }
}

view Rung(outlook: Outlook, level: Premiere) {
  threats = outlook.threats_to(level)
  facts = outlook.spent_by(level)

  <li>
    <strong>{words.premiere(level, outlook.occasion.host)}</strong>
    if level == outlook.entry.festival.requires { " " <span class="badge">"Required"</span> }
    if not facts.is_empty() {
      <small class="danger">"Spent by {words.names(facts)}"</small>
    } else if not threats.is_empty() {
      <small class="warning">"At risk from {words.names(threats)}"</small>
    } else {
      <small class="success">"Safe"</small>
    }
  </li>
}
