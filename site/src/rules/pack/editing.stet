// Adding, editing and removing her screenings and festivals, and recording how an entry is going.
// All but the last go through `change_record`, so that no exception outlasts its event.
part of pack

// A record as she saw it when she set out to change it. By the time that she's done, another tab
// may have changed it, or given its id to a different one.
pub data Opened<T> { id: Int, was: T }

pub fn Pack.add_screening(edit self, take screening: Screening) {
  claim @screenings.size == old @screenings.size + 1 and @screenings.values().has(screening)
  claim every id, other in old @screenings { @screenings.get(id) == other }
  claim @has_the_lasting_exceptions_of(old self)

  id = unused_id(@screenings.keys())
  @change_record(:screening(id), it => it.screenings[id] = screening)
}

pub fn Pack.remove_screening(edit self, id: Int) {
  claim not @screenings.has(id)
  claim @has_the_lasting_exceptions_of(old self)

  @change_record(:screening(id), it => _ = it.screenings.swap_remove(id))
}

// Replaces the screening that was opened. If there's no such screening now, this one is added.
pub fn Pack.put_screening(edit self, opened: Opened<Screening>?, take screening: Screening) {
  // She never loses a screening that she wasn't looking at, or the one that she has just typed.
  claim every id, it in old @screenings {
    @screenings.get(id) == if opened == some(Opened { id, was: it }) { screening } else { it }
  }

  claim @screenings.values().has(screening)
  claim @has_the_lasting_exceptions_of(old self)

  if opened is some(seen) and @screenings.get(seen.id) == seen.was {
    @change_record(:screening(seen.id), it => it.screenings[seen.id] = screening)
  } else {
    @add_screening(screening)
  }
}

pub fn Pack.add_entry(edit self, take entry: Entry) {
  claim @entries.size == old @entries.size + 1 and @entries.values().has(entry)
  claim every id, other in old @entries {
    @entries.get(id) is some(it) and it.festival == other.festival and it.progress == other.progress
  }

  claim @has_the_lasting_exceptions_of(old self)

  id = unused_id(@entries.keys())
  @change_record(:entry(id), it => it.entries[id] = entry)
}

pub fn Pack.remove_entry(edit self, id: Int) {
  claim not @entries.has(id)
  claim @has_the_lasting_exceptions_of(old self)

  @change_record(:entry(id), it => _ = it.entries.swap_remove(id))
}

// Changes the rules of the festival that was opened. If there's no such festival now, this one is
// added, and chosen.
pub fn Pack.put_festival(edit self, opened: Opened<Festival>?, take festival: Festival) {
  claim every other, entry in old @entries { @entries.get(other)?.progress == some(entry.progress) }

  claim every id, entry in old @entries {
    @entries.get(id) is some(it)
      and it.festival
        == if opened == some(Opened { id, was: entry.festival }) {
          festival
        } else {
          entry.festival
        }
  }

  claim any _, entry in @entries { entry.festival == festival }
  claim @has_the_lasting_exceptions_of(old self)

  if opened is some(seen) and @entries.get(seen.id) is some(entry) and entry.festival == seen.was {
    @change_record(:entry(seen.id), it => it.entries[seen.id].festival = festival)
  } else {
    @add_entry(Entry { festival, progress: :chosen })
  }
}

// An entry that has been sent stays chosen, since it can only be withdrawn.
pub fn Pack.choose(edit self, id: Int, is_chosen: Bool) {
  claim every other, entry in old @entries {
    if other != id or entry.progress is :sent(_) { @entries.get(other) == entry }
  }

  claim if old @entries.get(id) is some(entry) and entry.progress is not :sent(_) {
    @entries.get(id) == Entry { ..entry, progress: if is_chosen { :chosen } else { :listed } }
  }

  if edit @entries.get(id) is some(entry) and entry.submission() is none {
    entry.progress = if is_chosen { :chosen } else { :listed }
  }
}

pub fn Pack.set_progress(edit self, id: Int, progress: Progress) {
  claim @film == old @film and @screenings == old @screenings
  claim @entries.keys() == old @entries.keys()
  claim every other, entry in old @entries {
    @entries.get(other) == if other == id { Entry { ..entry, progress } } else { entry }
  }

  if edit @entries.get(id) is some(entry) { entry.progress = progress }
}

fn unused_id(ids: [Int]) -> Int {
  claim not ids.has(result)

  var id = ids.size + 1
  while ids.has(id) { id += 1 }
  id
}
