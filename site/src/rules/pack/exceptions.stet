// The exceptions that festivals make, each to overlook one event. An exception is for that event as
// it stood, so it's dropped if the record is removed or its basis is edited. It never passes to
// another record.
part of pack

// What an exception for a record is given on. Its name and its status aren't part of that.
type Basis =
  | screening(kind: Kind, area: Area, audience: Size?, day: Date)
  | festival(format: Format, country: Country, opens: Date)

fn Pack.basis_of(self, source: Source) -> Basis? {
  match source {
    :screening(id) => {
      it = try @screenings.get(id)
      :screening(it.kind, it.area, it.audience, it.day)
    }
    :entry(id) => {
      it = (try @entries.get(id)).festival
      :festival(it.format, it.country, it.opens)
    }
  }
}

// Adds, edits or removes one record, and drops the exceptions for it that don't outlast that.
fn Pack.change_record(edit self, source: Source, make_change: fn(edit Pack)) {
  was = @basis_of(source)

  // A backup that was edited by hand may have an exception for a record that isn't there.
  if was is none { @drop_exceptions_for(source) }
  make_change(edit self)
  if was is not none and @basis_of(source) != was { @drop_exceptions_for(source) }
}

fn Pack.drop_exceptions_for(edit self, dropped: Source) {
  claim @is_the_same_but_for_exceptions(old self) and @entries.size == old @entries.size
  claim @total_paid() == old @total_paid()
  claim every id, entry in old @entries {
    every source: Source {
      @entries[id].overlooks.has(source) == (entry.overlooks.has(source) and source != dropped)
    }
  }

  for _, edit entry in @entries { entry.overlooks.swap_remove(dropped) }
}

// The events that this festival overlooks, in order of date.
pub fn Pack.overlooked_by(self, entry: Entry) -> List<Event> {
  claim every source in entry.overlooks {
    if @event(source) is some(event) { result.has(event) }
  }

  claim every event in result { entry.overlooks.has(event.source) }

  entry.overlooks.filter_map(source => @event(source)).sorted_by(event => event.day)
}

// Records that `festival` will overlook `other`. Both are as she saw them, so if another tab has
// changed either since, nothing is recorded.
pub fn Pack.overlook(edit self, festival: Event, other: Event) {
  spec is_current = old @event(festival.source) == festival and old @event(other.source) == other
  claim @is_the_same_but_for_exceptions(old self)
  claim every id, entry in old @entries {
    every source: Source {
      @entries[id].overlooks.has(source)
        == (entry.overlooks.has(source)
          or (is_current and festival.source == :entry(id) and other.source == source))
    }
  }

  if @event(festival.source) != festival or @event(other.source) != other { return }
  if festival.source is :entry(id) { @entries[id].overlooks.add(other.source) }
}

pub fn Pack.take_back(edit self, id: Int, overlooked: Source) {
  claim @is_the_same_but_for_exceptions(old self)
  claim every other, entry in old @entries {
    every source: Source {
      @entries[other].overlooks.has(source)
        == (entry.overlooks.has(source) and not (other == id and source == overlooked))
    }
  }

  if edit @entries.get(id) is some(entry) { entry.overlooks.swap_remove(overlooked) }
}
