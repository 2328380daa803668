import icons { Icon }
import ../rules/effects { Effects }
import ../rules/words

pub view EffectList(effects: Effects) {
  <ul class="effects">
    for conflict in effects.conflicts key (conflict.earlier.source, conflict.later.source) {
      <li>
        <span class="danger"><Icon name={icons.circle_x}/></span>
        <div>
          <strong>
            "{conflict.earlier.name} {words.conflict_verb(conflict)} {conflict.later.name}."
          </strong>
          " " <small>{words.conflict_rule(conflict)}</small>
        </div>
      </li>
    }
    for drop in effects.downgrades {
      <li>
        <span class="warning"><Icon name={icons.circle_arrow_down}/></span>
        <div>{words.downgrade(drop)}</div>
      </li>
    }
    if effects.is_empty() {
      <li>
        <span class="success"><Icon name={icons.circle_check}/></span>
        <div>"This rules nothing out, and takes away none of your claims."</div>
      </li>
    }
  </ul>
}
