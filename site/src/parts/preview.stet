import ../rules/effects { Effects }
import ./effect_list { EffectList }

// What a dialog's change would cost, shown before it's saved.
pub view Preview(effects: Effects) {
  <div class="preview" role="status">
    <p class="eyebrow">"If you save this"</p>
    <EffectList effects={effects}/>
  </div>
}
