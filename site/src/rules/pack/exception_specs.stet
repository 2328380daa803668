// What the claims about exceptions are written in, and the proofs that rest on them. These say the
// rules a second time on purpose. Keep them apart from the code, or one slip would change both.
part of pack

// Whether each festival has kept just those of its exceptions whose events stand as they stood. So
// a record that's new has none.
spec fn Pack.has_the_lasting_exceptions_of(self, before: Pack) -> Bool {
  every id, entry in before.entries {
    every source: Source {
      if @entries.get(id) is some(now) and (@has(source) or before.has(source)) {
        now.overlooks.has(source) == (entry.overlooks.has(source) and @stands_as_in(before, source))
      }
    }
  }
}

spec fn Pack.has(self, source: Source) -> Bool {
  match source {
    :screening(id) => @screenings.has(id)
    :entry(id) => @entries.has(id)
  }
}

spec fn Pack.stands_as_in(self, before: Pack, source: Source) -> Bool {
  match source {
    :screening(id) => @screenings.get(id) is some(now)
      and before.screenings.get(id) is some(was)
      and now.kind == was.kind
      and now.area == was.area
      and now.audience == was.audience
      and now.day == was.day
    :entry(id) => @entries.get(id) is some(now)
      and before.entries.get(id) is some(was)
      and now.festival.format == was.festival.format
      and now.festival.country == was.festival.country
      and now.festival.opens == was.festival.opens
  }
}

pub spec fn Pack.is_the_same_but_for_exceptions(self, other: Pack) -> Bool {
  @film == other.film
    and @screenings == other.screenings
    and @earlier_fees == other.earlier_fees
    and (every id, _ in other.entries { @entries.has(id) })
    and every id, entry in @entries {
      other.entries.get(id) is some(it)
        and it.festival == entry.festival
        and it.progress == entry.progress
    }
}

// An exception never changes which premiere she can claim, at any festival.
pub proof fn exceptions_change_no_claim(pack: Pack, other: Pack, id: Int) {
  require pack.is_the_same_but_for_exceptions(other) and pack.entries.has(id)
  claim pack.claim_at(id) == other.claim_at(id)
  claim every level: Premiere {
    pack.entries[id].occasion(id, pack.film).can_claim(level, pack.events())
      == other.entries[id].occasion(id, other.film).can_claim(level, other.events())
  }

  exceptions_change_no_event(pack, other)
  prove pack.entries[id].occasion(id, pack.film) == other.entries[id].occasion(id, other.film)
  prove every level: Premiere {
    pack.entries[id].occasion(id, pack.film).can_claim(level, pack.events())
      == pack.entries[id].occasion(id, pack.film).can_claim(level, other.events())
  }
}

pub proof fn exceptions_change_no_event(pack: Pack, other: Pack) {
  require pack.is_the_same_but_for_exceptions(other)
  claim every event in pack.events() { other.events().has(event) }
  claim every event in other.events() { pack.events().has(event) }

  prove every id, entry in pack.entries {
    entry.event(id) == other.entries[id].event(id)
      and entry.is_in_play(pack.film) == other.entries[id].is_in_play(other.film)
  }
}
