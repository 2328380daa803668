// The film, and what has become of its one world premiere.
import ../rules/season { Season }
import ../rules/words
import ./laurels { Laurels }

pub view Ticket(season: Season) {
  film = season.pack.film
  (claimable, in_play) = season.world_premiere_count()
  hosts = season.world_premiere_hosts()

  <header class="ticket">
    <div class="billing">
      <p class="eyebrow">"Admit one film · one world premiere only"</p>
      <h1>
        if film.title.is_blank() { "Your film" } else { {film.title} }
      </h1>
      <p class="credits">{words.credits(film)}</p>
      <p class="summary">{words.summary(season)}</p>
    </div>
    <div class="stub" class.spent={claimable == 0 and in_play > 0}>
      <Laurels>
        <strong>"World premiere"</strong>
        <span class="tally">
          if in_play == 0 {
            "no festival in play"
          } else if not hosts.is_empty() {
            "goes to {words.list(hosts.map(it => it.entry.festival.name))}"
          } else if claimable == 0 {
            "spent at all your festivals"
          } else {
            "yours to claim at {claimable} of {in_play.with_noun("festival", "festivals")}"
          }
        </span>
      </Laurels>
    </div>
  </header>
}
