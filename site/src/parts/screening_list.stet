// Her own screenings and releases, each with the festivals that count it.
import icons { Icon }
import widgets/toasts
import ../rules/film { Screening }
import ../rules/pack { Opened }
import ../rules/screening_draft { ScreeningDraft }
import ../rules/words
import ../state
import ./screening_dialog { ScreeningDialog }

pub view ScreeningList() {
  var editing: (Opened<Screening>?, ScreeningDraft)? = none
  live screenings =
    state.pack.screenings.map((id, it) => (id, copy it)).sorted_by(((_, it)) => it.day)
  live home = state.pack.film.home

  <section id="screenings" tabindex="-1">
    <hgroup>
      <h2>"Screenings and releases"</h2>
      <p>"List every time it’s been shown, however small, and any that you have in mind."</p>
    </hgroup>
    if @screenings.is_empty() { <p class="empty">"Nobody has seen it yet."</p> }
    for (id, screening) in @screenings key id {
      <ScreeningCard
        id={id}
        screening={screening}
        on.open={
          @editing = (some(Opened { id, was: screening }), ScreeningDraft.of(screening, @home))
        }
      />
    }
    <div>
      <button class="primary" on.click={@editing = (none, ScreeningDraft { venue: @home })}>
        <Icon name={icons.plus}/>"Add a screening"
      </button>
    </div>
    if @editing is some((opened, draft)) {
      <ScreeningDialog opened={opened} initial={draft} on.close={@editing = none}/>
    }
  </section>
}

view ScreeningCard(id: Int, screening: Screening, on.open) {
  fn remove() {
    toasts.show("Removed {screening.name}. Undo brings it back.")
    state.remove_screening(id)
  }

  event = screening.event(id)
  has_festivals = not state.season.in_play().is_empty()
  counted_by = state.season.counting(event).map(it => it.entry.festival.name)

  <article class="card screening">
    <div>
      <h3>{screening.name}</h3>
      if not screening.is_confirmed { <span class="badge warning">"Only an idea"</span> }
      <p class="details">{words.event_details(event)}</p>
      <p class="counted" class.success={has_festivals and counted_by.is_empty()}>
        if not has_festivals {
          "Choose festivals to see where it counts."
        } else if counted_by.is_empty() {
          "It doesn’t count at any of your festivals."
        } else {
          "It counts at {words.list(counted_by)}."
        }
      </p>
    </div>
    <button
      class="ghost icon"
      aria-label="Edit {screening.name}"
      data-tip="Edit"
      on.click={on.open()}
    >
      <Icon name={icons.pencil}/>
    </button>
    <button
      class="ghost icon"
      aria-label="Remove {screening.name}"
      data-tip="Remove"
      on.click={remove()}
    >
      <Icon name={icons.trash_2}/>
    </button>
  </article>
}
