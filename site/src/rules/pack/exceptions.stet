// The exceptions that festivals make, each to overlook one event.
part of pack

// The events that this festival overlooks, in order of date.
pub fn Pack.overlooked_by(self, entry: Entry) -> List<Event> {
  claim every source in entry.overlooks {
    if @event(source) is some(event) { result.has(event) }
  }

  claim every event in result { entry.overlooks.has(event.source) }

  entry.overlooks.filter_map(source => @event(source)).sorted_by(event => event.day)
}

// Records that `festival` will overlook `other`. Both are as she saw them, so if another tab has
// changed either since, nothing is recorded.
pub fn Pack.overlook(edit self, festival: Event, other: Event) {
  spec is_current = old @event(festival.source) == festival and old @event(other.source) == other
  claim @is_the_same_but_for_exceptions(old self)
  claim every id, entry in old @entries {
    every source: Source {
      @entries[id].overlooks.has(source)
        == (entry.overlooks.has(source)
          or (is_current and festival.source == :entry(id) and other.source == source))
    }
  }

  if @event(festival.source) != festival or @event(other.source) != other { return }
  if festival.source is :entry(id) { @entries[id].overlooks.add(other.source) }
}

pub fn Pack.take_back(edit self, id: Int, overlooked: Source) {
  claim @is_the_same_but_for_exceptions(old self)
  claim every other, entry in old @entries {
    every source: Source {
      @entries[other].overlooks.has(source)
        == (entry.overlooks.has(source) and not (other == id and source == overlooked))
    }
  }

  if edit @entries.get(id) is some(entry) { entry.overlooks.swap_remove(overlooked) }
}

fn Pack.drop_exceptions_for(edit self, dropped: Source) {
  claim @is_the_same_but_for_exceptions(old self) and @entries.size == old @entries.size
  claim @total_paid() == old @total_paid()
  claim every id, entry in old @entries {
    every source: Source {
      @entries[id].overlooks.has(source) == (entry.overlooks.has(source) and source != dropped)
    }
  }

  for _, edit entry in @entries { entry.overlooks.swap_remove(dropped) }
}
