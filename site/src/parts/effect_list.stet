import icons { Icon }
import ../rules/effects { Effects }
import ../rules/words

pub view EffectList(effects: Effects) {
  <ul class="effects">
    for i, lapse in effects.lapses key i {
      <li>
        <span class="warning"><Icon name={icons.circle_alert}/></span>
        <div>{words.lapse(lapse)}</div>
      </li>
    }
    for conflict in effects.setbacks + effects.broken_promises
        key (conflict.earlier.source, conflict.later.source) {
      <li>
        <span class="danger"><Icon name={icons.circle_x}/></span>
        <div>
          <strong>
            "{conflict.earlier.name} {words.conflict_verb(conflict)} {conflict.later.name}."
          </strong>
          " " <small>{words.conflict_rule(conflict)}</small>
        </div>
      </li>
    }
    for i, loss in effects.downgrades.map(words.downgrade) + words.forfeits(effects.forfeits)
        key i {
      <li>
        <span class="warning"><Icon name={icons.circle_arrow_down}/></span>
        <div>{loss}</div>
      </li>
    }
    for conflict in effects.other_conflicts key (conflict.earlier.source, conflict.later.source) {
      <li>
        <span class="warning"><Icon name={icons.circle_alert}/></span>
        <div>{words.conflict(conflict)}</div>
      </li>
    }
    if effects.is_empty() {
      <li>
        <span class="success"><Icon name={icons.circle_check}/></span>
        <div>
          "This rules out none of your chosen festivals, and takes away none of your claims."
        </div>
      </li>
    }
  </ul>
}
