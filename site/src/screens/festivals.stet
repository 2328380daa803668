// Every festival in the pack, to compare and choose from.
import ../parts/festival_card { FestivalCard }
import ../state

pub view Festivals() {
  <section>
    <header class="heading">
      <hgroup>
        <h1>"Festivals"</h1>
        <p>
          "{state.season.chosen().size} of {state.season.outlooks.size} chosen. The festivals that came with this page, and their rules, are invented."
        </p>
      </hgroup>
    </header>
    <div class="festival-grid">
      for outlook in state.season.outlooks { <FestivalCard outlook={outlook}/> }
    </div>
  </section>
}
