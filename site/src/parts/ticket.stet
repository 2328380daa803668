// The film, and what has become of its one world premiere.
import ../rules/season { Season }
import ../rules/words
import ./laurels { Laurels }

pub view Ticket(season: Season) {
  film = season.pack.film
  (open, chosen) = season.world_premiere_count()
  promised = season.world_premiere_hosts()

  <header class="ticket">
    <div class="billing">
      <p class="eyebrow">"Admit one film · one world premiere only"</p>
      <h1>
        if film.title.is_blank() { "Your film" } else { {film.title} }
      </h1>
      <p class="credits">{words.credits(film)}</p>
      <p class="summary">{words.summary(season)}</p>
    </div>
    <div class="stub" class.spent={open == 0 and chosen > 0}>
      <Laurels>
        <strong>"World premiere"</strong>
        <span class="tally">
          if chosen == 0 {
            "no festival in play"
          } else if not promised.is_empty() {
            "goes to {words.list(promised.map(it => it.entry.festival.name))}"
          } else if open == 0 {
            "spent at all your festivals"
          } else {
            "yours to claim at {open} of {chosen.with_noun("festival", "festivals")}"
          }
        </span>
      </Laurels>
    </div>
  </header>
}
