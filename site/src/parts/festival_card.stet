import icons { Icon }
import widgets/toasts
import ../rules/entry { Entry }
import ../rules/outlook { Outlook }
import ../rules/reminders
import ../rules/words
import ../state
import ./next_edition { NextEdition }

pub view FestivalCard(outlook: Outlook, on.open) {
  fn remove() {
    toasts.show("Removed {outlook.entry.festival.name}. Undo brings it back.")
    state.remove_festival(outlook.id)
  }

  festival = outlook.entry.festival
  verdict = state.season.verdict(outlook)

  <article
    id="festival-{outlook.id}"
    class="card festival"
    aria-label={festival.name}
    class.chosen={outlook.entry.progress != :listed}
    data-verdict={verdict.name}
    tabindex="-1"
  >
    <header>
      <h3>{festival.name}</h3>
      <p>"{words.place(festival)} · {words.dates(festival.opens, festival.closes)}"</p>
    </header>
    <div class="rules" tabindex="-1">
      <TermsOfEntry entry={outlook.entry}/>
      <Exceptions outlook={outlook}/>
    </div>
    <div class="standing">
      <div class="verdict">
        <strong>{words.headline(verdict, outlook)}</strong>
        for i, reason in words.reasons(state.season, outlook) key i { <p>{reason}</p> }
        if reminders.unmarked_question(outlook.entry, state.pack.film, state.today)
            is some(question) {
          <p class="question">{question}</p>
        }
      </div>
      <NextEdition id={outlook.id} entry={outlook.entry}/>
    </div>
    <footer>
      if outlook.entry.submission() is some(submission) {
        <span class="badge">{submission.status.label}</span>
      } else {
        <label>
          <input
            type="checkbox"
            aria-label="Enter {festival.name}"
            checked={outlook.entry.progress == :chosen}
            on.change={state.choose(outlook.id, checked)}
          />
          "Enter this festival"
        </label>
      }
      <button
        class="ghost icon"
        aria-label="Edit {festival.name}"
        data-tip="Edit its rules"
        on.click={on.open()}
      >
        <Icon name={icons.pencil}/>
      </button>
      if outlook.entry.submission() is none {
        <button
          class="ghost icon"
          aria-label="Remove {festival.name}"
          data-tip="Remove"
          on.click={remove()}
        >
          <Icon name={icons.trash_2}/>
        </button>
      }
    </footer>
  </article>
}

view TermsOfEntry(entry: Entry) {
  festival = entry.festival

  <dl class="terms">
    <dt>"Requires"</dt><dd>{words.premiere(festival.requires, festival.country)}</dd>
    <dt>"Counts"</dt><dd>{words.definition(festival.definition)}</dd>
    <dt>"Takes"</dt><dd>{words.limits(festival)}</dd>
    <dt>"Fee"</dt><dd>{words.quote(entry, state.pack.film, state.today)}</dd>
  </dl>
}

view Exceptions(outlook: Outlook) {
  name = outlook.entry.festival.name
  overlooked = state.pack.overlooked_by(outlook.entry)

  if overlooked.is_empty() { return }

  <div class="exceptions">
    <p class="eyebrow muted">"Its exceptions"</p>
    <ul>
      for event in overlooked {
        <li>
          <div><b>{event.name}</b><small>{words.event_details(event)}</small></div>
          <button
            class="small"
            aria-label="Take back {name}’s exception for {event.name}"
            on.click={state.take_back(outlook.id, event.source)}
          >
            "Take back"
          </button>
        </li>
      }
    </ul>
  </div>
}
