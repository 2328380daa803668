import ./helpers { day, shifted, today }

fn ids(items: [Item], written_on: Date) -> List<Text> {
  write(items, "Low Tide", written_on)
    .lines()
    .filter(it => it.starts_with("UID:"))
    .map(it => Text(it))
}

// There are only two days and two titles, so that items often share both.
test "every item has an id of its own, and the same one in a later download" (
  drawn: List<(Bool, Bool, Text)>,
) {
  items = drawn.map(((is_today, is_private, note)) => Item {
    day: if is_today { today() } else { day("2027-06-01") },
    topic: :screening,
    title: if is_private { "Private screening" } else { "Public screening" },
    notes: [note],
  })

  first = ids(items, today())
  expect Set.of(first).size == items.size

  // By then, today's items have dropped off the agenda.
  later = ids(items.filter(it => it.day > today()), shifted(today(), 1))
  expect later.all(id => first.has(id))
}
