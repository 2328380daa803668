// Moving a festival on to its next edition.
part of pack

// Moves a festival on to its next edition, which is chosen and not sent yet. If it has none, or
// another tab has changed the entry since she saw it, nothing happens.
pub fn Pack.enter_next_edition(edit self, seen: Opened<Entry>, today: Date) {
  spec edition = seen.was.festival.next_edition(today)
  spec moves_on = old @entries.get(seen.id) == seen.was
    and not seen.was.has_status(:confirmed)
    and edition is not none
  claim if moves_on {
    @entries.get(seen.id) is some(it) and some(it.festival) == edition and it.progress == :chosen
  } else {
    identical(self, old self)
  }

  // No exception passes to the next edition, whether it gave it or got it, and no other is dropped.
  claim every id, entry in old @entries {
    every source: Source {
      @entries[id].overlooks.has(source)
        == (entry.overlooks.has(source)
          and not (moves_on and (id == seen.id or source == :entry(seen.id))))
    }
  }

  claim @total_paid() == old @total_paid()
  claim @film == old @film and @screenings == old @screenings
  claim @entries.size == old @entries.size
  claim every other, entry in old @entries {
    if other != seen.id {
      @entries.get(other) is some(it)
        and it.festival == entry.festival
        and it.progress == entry.progress
    }
  }

  // No fact or promise is erased, so no premiere that was spent can be claimed again.
  claim every event in old @events() {
    if event.is_fact { @events().has(event) }
  }

  claim every other, entry in old @entries { @entries[other].promise() == entry.promise() }

  if @entries.get(seen.id) != seen.was { return }
  next = seen.was.next_edition(today) else return

  // It opens on another day, so that drops the exceptions that were made for it.
  @change_record(:entry(seen.id), it => it.replace_edition(seen.id, next))
  prove every other, entry in old @entries {
    if entry.has_status(:confirmed) {
      @entries[other].has_status(:confirmed) and @entries[other].event(other) == entry.event(other)
    }
  }
}

// The new entry overlooks nothing, and what she paid for the old one is kept apart.
fn Pack.replace_edition(edit self, id: Int, take next: Festival) {
  require @entries.has(id)
  claim @total_paid() == old @total_paid()
  claim @film == old @film and @screenings == old @screenings
  claim @entries.keys() == old @entries.keys()
  claim every other, entry in old @entries {
    @entries.get(other) is some(it)
      and identical(
        it,
        if other == id { Entry { festival: next, progress: :chosen } } else { entry },
      )
  }

  edit entry = @entries[id]
  if entry.submission() is some(sent) {
    @earlier_fees.push(EarlierFee {
      festival: entry.festival.name,
      year: entry.festival.opens.year,
      paid: sent.paid,
    })
  }

  entry = Entry { festival: next, progress: :chosen }
}
