import ./helpers { cinema_night, entry_in, pack_of, today }
import ./words

// What moving an Irish film's one screening costs at a French festival.
fn cost_of_moving(from: Country, to: Country) -> List<Text> {
  pack = pack_of([entry_in(:france, "2027-07-01", requires: :national)], screenings: [
    cinema_night(from, "2026-12-01"),
  ])
  found = season.of(pack, today()).effects_of(it => it.screenings[1].area = :within(to))
  found.downgrades.map(words.downgrade)
}

test cost_of_moving {
  :japan, :ireland => ["France Shorts loses the European premiere."]
  :ireland, :japan => ["France Shorts drops to the European premiere."]
  :spain, :ireland => []
  :japan, :india   => []
}
