import ../rules/conflicts { Conflict }
import ../rules/premiere { Event }
import ../rules/words

pub view ConflictList(conflicts: [Conflict]) {
  <ul class="conflicts">
    for conflict in conflicts key (conflict.earlier.source, conflict.later.source) {
      <li class="conflict" class.settled={conflict.earlier.is_fact or conflict.later.is_fact}>
        <Party event={conflict.earlier}/>
        <span class="verb">{words.conflict_verb(conflict)}</span>
        <Party event={conflict.later}/>
        <p class="rule"><b>"The rule"</b> " " {words.conflict_rule(conflict)}</p>
      </li>
    }
  </ul>
}

view Party(event: Event) {
  <div class="party">
    <strong>{event.name}</strong>
    <span class="badge">
      if event.is_fact { "Fact" } else if event.source is :entry(_) { "Pending" } else { "Idea" }
    </span>
    <small>{words.event_details(event)}</small>
  </div>
}
