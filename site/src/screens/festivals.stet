// Every festival in the pack, to compare and choose from.
import icons { Icon }
import ../parts/festival_card { FestivalCard }
import ../parts/festival_dialog { FestivalDialog }
import ../rules/festival { Festival }
import ../rules/festival_draft { FestivalDraft }
import ../rules/pack { Opened }
import ../state

pub view Festivals() {
  var editing: (Opened<Festival>?, FestivalDraft)? = none

  <section>
    <header class="heading">
      <hgroup>
        <h1>"Festivals"</h1>
        <p>
          "{state.season.chosen().size} of {state.season.outlooks.size} chosen. The festivals that came with this page, and their rules, are invented."
        </p>
      </hgroup>
      <button on.click={@editing = (none, FestivalDraft { country: state.pack.film.home })}>
        <Icon name={icons.plus}/>"Add a festival"
      </button>
    </header>
    <div class="festival-grid">
      for outlook in state.season.outlooks {
        was = outlook.entry.festival
        <FestivalCard
          outlook={outlook}
          on.open={@editing = (some(Opened { id: outlook.id, was }), FestivalDraft.of(was))}
        />
      }
    </div>
    if @editing is some((opened, draft)) {
      <FestivalDialog opened={opened} initial={draft} on.close={@editing = none}/>
    }
  </section>
}
