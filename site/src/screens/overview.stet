// The first screen, which shows the whole season and its conflicts.
import ../parts/conflict_list { ConflictList }
import ../parts/ticket { Ticket }
import ../rules/season { Season }
import ../state

pub view Overview() {
  <Ticket season={state.season}/>
  <Conflicts season={state.season}/>
}

view Conflicts(season: Season) {
  live_ones = season.live_conflicts()
  moot = season.moot_conflicts()

  <section id="conflicts">
    <hgroup>
      <h2>"Conflicts"</h2>
      <p>"Confirmed screenings are facts. Pending entries and ideas are only possible."</p>
    </hgroup>
    if live_ones.is_empty() {
      <p class="empty">
        "No screening, past or possible, rules out a festival that you’ve chosen."
      </p>
    }
    <ConflictList conflicts={live_ones}/>
    if not moot.is_empty() {
      <details>
        <summary>"{moot.size} more with a festival that’s already ruled out"</summary>
        <ConflictList conflicts={moot}/>
      </details>
    }
  </section>
}
