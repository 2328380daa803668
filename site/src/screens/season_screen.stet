// The Season tab, which comes first, and shows the whole season and its conflicts.
import ../parts/conflict_list { ConflictGroups }
import ../parts/reminder_list { ReminderList }
import ../parts/ticket { Ticket }
import ../parts/trade_offs { TradeOffs }
import ../parts/what_if { WhatIf }
import ../rules/season { Season }
import ../sections
import ../state

const most_conflicts_unfolded = 12

pub view SeasonScreen() {
  <Ticket season={state.season}/>
  <ReminderList/>
  if state.season.chosen().is_empty() {
    <div class="empty">
      <p>
        "Describe the film and list its screenings. Then choose festivals, and the season is drawn here."
      </p>
      <div class="row">
        <button on.click={sections.show(:film)}>"Describe the film"</button>
        <button class="primary" on.click={sections.show(:festivals)}>"Choose festivals"</button>
      </div>
    </div>
  } else {
    <Timeline/>
    <Conflicts season={state.season}/>
  }
}

view Timeline() {
  <section id="timeline">
    <hgroup>
      <h2>"The season"</h2>
      <p>"Under each festival is the premiere that you can honestly claim there."</p>
    </hgroup>
    <WhatIf actual={state.season}/>
  </section>
  <section id="trade-offs">
    <h2>"What each yes would cost"</h2>
    <TradeOffs season={state.season}/>
  </section>
}

view Conflicts(season: Season) {
  live_ones = season.live_conflicts()
  moot = season.moot_conflicts()
  starts_open = live_ones.size <= most_conflicts_unfolded

  <section id="conflicts" tabindex="-1">
    <hgroup>
      <h2>"Conflicts"</h2>
      <p>"Confirmed screenings are facts. Pending entries and ideas are only possible."</p>
    </hgroup>
    if live_ones.is_empty() {
      <p class="empty">
        "No screening, past or possible, rules out a festival that you’ve chosen."
      </p>
    }
    <ConflictGroups groups={season.grouped(live_ones)} starts_open={starts_open}/>
    if not moot.is_empty() {
      <details>
        <summary>"{moot.size} more with a festival that’s already ruled out"</summary>
        <ConflictGroups groups={season.grouped(moot)} starts_open={starts_open}/>
      </details>
    }
  </section>
}
