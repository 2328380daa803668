import ../rules/reminders
import ../state

pub view ReminderList() {
  found = reminders.of(state.season)

  if not found.is_empty() {
    <aside class="reminders screen-only" aria-label="Needs your attention">
      <p class="eyebrow danger">"Needs your attention"</p>
      <ul>
        for i, reminder in found key i { <li>{reminder}</li> }
      </ul>
    </aside>
  }
}
