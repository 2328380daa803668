// The pack itself, with an entry for each chosen festival.
import icons { Icon }
import ../parts/entry_sheet { EntrySheet }
import ../parts/fee_table { FeeTable }
import ../parts/reminder_list { ReminderList }
import ../sections
import ../state

pub view Entries() {
  chosen = state.season.chosen()

  <ReminderList/>
  if not chosen.is_empty() or not state.pack.earlier_fees.is_empty() {
    <section id="fees" class="screen-only">
      <h2>"Fees"</h2>
      <FeeTable season={state.season}/>
    </section>
  }
  <section id="entries">
    <header class="heading screen-only">
      <hgroup>
        <h2>"Entries"</h2>
        <p>"Each declares what’s true today, by that festival’s own definition."</p>
      </hgroup>
      if not chosen.is_empty() {
        <button on.click={Window.print()}><Icon name={icons.printer}/>"Print the entries"</button>
      }
    </header>
    if chosen.is_empty() {
      <div class="empty">
        <p>"You haven’t chosen a festival yet."</p>
        <button class="primary" on.click={sections.show(:festivals)}>"Choose festivals"</button>
      </div>
    }
    for outlook in chosen { <EntrySheet outlook={outlook}/> }
  </section>
}
