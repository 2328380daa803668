// The first screen, which shows the whole season and its conflicts.
import ../parts/conflict_list { ConflictList }
import ../parts/reminder_list { ReminderList }
import ../parts/ticket { Ticket }
import ../parts/trade_offs { TradeOffs }
import ../parts/what_if { WhatIf }
import ../rules/season { Season }
import ../state

pub view Overview() {
  <Ticket season={state.season}/>
  <ReminderList/>
  <Timeline/>
  <Conflicts season={state.season}/>
}

view Timeline() {
  <section id="timeline">
    <hgroup>
      <h2>"The season"</h2>
      <p>"Under each festival is the premiere that you can honestly claim there today."</p>
    </hgroup>
    <WhatIf actual={state.season}/>
  </section>
  <section id="trade-offs">
    <h2>"What each yes would cost"</h2>
    <TradeOffs season={state.season}/>
  </section>
}

view Conflicts(season: Season) {
  live_ones = season.live_conflicts()
  moot = season.moot_conflicts()

  <section id="conflicts">
    <hgroup>
      <h2>"Conflicts"</h2>
      <p>"Confirmed screenings are facts. Pending entries and ideas are only possible."</p>
    </hgroup>
    if live_ones.is_empty() {
      <p class="empty">
        "No screening, past or possible, rules out a festival that you’ve chosen."
      </p>
    }
    <ConflictList conflicts={live_ones}/>
    if not moot.is_empty() {
      <details>
        <summary>"{moot.size} more with a festival that’s already ruled out"</summary>
        <ConflictList conflicts={moot}/>
      </details>
    }
  </section>
}
