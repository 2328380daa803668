// The chart, with switches for trying out an acceptance. Nothing that's tried here is saved.
import ../rules/agenda
import ../rules/effects
import ../rules/season { Season }
import ../rules/words
import ../sections
import ./chart { Chart }
import ./effect_list { EffectList }

pub view WhatIf(actual: Season) {
  var switched_on = List<Int>()

  // An entry can stop being pending while its switch is on, as when another tab changes it.
  live supposed = actual.contenders().filter(it => @switched_on.has(it.id))
  live imagined = actual.supposing(@supposed.map(it => it.id))

  fn toggle(id: Int) {
    if @switched_on.has(id) {
      @switched_on.retain(other => other != id)
    } else {
      @switched_on.push(id)
    }
  }

  <div class="what-if">
    <Chart season={@imagined}>
      view switch(outlook) {
        if actual.contenders().any(it => it.id == outlook.id) {
          <input
            type="checkbox"
            role="switch"
            aria-label="Suppose yes to {outlook.entry.festival.name}"
            checked={@switched_on.has(outlook.id)}
            on.change={toggle(outlook.id)}
          />
        }
      }
    </Chart>
    <div class="side">
      <div class="outcome" role="status">
        if @supposed.is_empty() {
          <h3>"What if you said yes?"</h3>
          <p class="muted">
            "Turn on a festival’s switch to see what accepting its invitation would cost you. Nothing is saved."
          </p>
        } else {
          <h3>"If you say yes to {words.list(@supposed.map(it => it.entry.festival.name))}"</h3>
          <EffectList effects={effects.between(actual, @imagined)}/>
          <button class="small" on.click={@switched_on = []}>"Stop supposing"</button>
        }
      </div>
      if @supposed.is_empty() { <NextChoice season={actual}/> }
    </div>
  </div>
}

view NextChoice(season: Season) {
  next = agenda.of(season).first_where(item => item.is_choice()) else return

  <div class="next-choice card">
    <p class="eyebrow muted">"You may first have to choose on"</p>
    <h3>{words.date(next.day)}</h3>
    <p>"{next.title}. {next.notes.join(" ")}"</p>
    <button class="link" on.click={sections.show(:dates)}>"See all the dates →"</button>
  </div>
}
