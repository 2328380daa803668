import icons { Icon }
import widgets/toasts
import ../rules/conflicts { Conflict }
import ../rules/premiere { Event }
import ../rules/season { Group }
import ../rules/words
import ../state
import ./letter_dialog { LetterDialog }

pub view ConflictGroups(groups: [Group], starts_open: Bool) {
  <div class="groups">
    for group in groups { <ConflictGroup group={group} starts_open={starts_open}/> }
  </div>
}

view ConflictGroup(group: Group, starts_open: Bool) {
  // A group stays as she left it when an exception changes the count.
  var is_open = starts_open

  <details class="group" open={@is_open}>
    <summary on.click.prevent={@is_open = not @is_open}>
      <b>{group.festival}</b>
      " " <span class="count">{group.conflicts.size.with_noun("conflict", "conflicts")}</span>
      if group.is_ruled_out { " " <span class="badge danger">"Ruled out"</span> }
    </summary>
    if @is_open { <ConflictList conflicts={group.conflicts}/> }
  </details>
}

view ConflictList(conflicts: [Conflict]) {
  <ul class="conflicts">
    for conflict in conflicts key (conflict.earlier.source, conflict.later.source) {
      <li class="conflict" class.settled={conflict.has_confirmed_side()}>
        <Party event={conflict.earlier}/>
        <span class="verb">{words.conflict_verb(conflict)}</span>
        <Party event={conflict.later}/>
        <p class="rule"><b>"The rule"</b> " " {words.conflict_rule(conflict)}</p>
        <Remedies conflict={conflict}/>
      </li>
    }
  </ul>
}

view Remedies(conflict: Conflict) {
  var is_writing = false

  live agreement = "{conflict.later.name} will overlook {conflict.earlier.name}"

  fn record() {
    message = "{@agreement}. You can take that back on its card, under Festivals."
    if state.overlook(conflict.later, conflict.earlier) {
      toasts.show(message, kind: :success)
    } else {
      toasts.show("Another tab has changed this conflict, so nothing was recorded.", kind: :error)
    }
  }

  <div class="remedies screen-only">
    <button
      class="small"
      aria-label="Write a letter to {conflict.later.name} about {conflict.earlier.name}"
      on.click={@is_writing = true}
    >
      <Icon name={icons.mail}/>"Write a letter"
    </button>
    <button class="small" aria-label="Record an exception: {@agreement}" on.click={record()}>
      <Icon name={icons.handshake}/>"Record an exception"
    </button>
  </div>
  if @is_writing {
    <LetterDialog conflict={conflict} on.close={@is_writing = false}/>
  }
}

view Party(event: Event) {
  <div class="party">
    <strong>{event.name}</strong>
    <span class="badge">
      if event.is_fact { "Fact" } else if event.source is :entry(_) { "Pending" } else { "Idea" }
    </span>
    <small>{words.event_details(event)}</small>
  </div>
}
