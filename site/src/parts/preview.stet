import ../rules/effects { Effects }
import ./effect_list { EffectList }

// What a dialog's change would cost, shown before it's saved.
pub view Preview(effects: Effects) {
  <div class="preview" role="status">
    <p class="eyebrow">"If you save this"</p>
    <EffectList effects={effects}/>
  </div>
}

pub view DialogButtons(effects: Effects?, problem: Text?, on.cancel) {
  <footer>
    if problem is some(message) { <p class="danger" role="alert">{message}</p> }
    <button type="button" on.click={on.cancel()}>"Cancel"</button>
    if effects is some(found) and found.is_costly() {
      <button class="danger">"Save anyway"</button>
    } else {
      <button class="primary">"Save"</button>
    }
  </footer>
}
