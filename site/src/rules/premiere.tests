import ./helpers { day }

// An Irish film at a French festival that ends on 10 June.
fn in_france() -> Occasion {
  Occasion {
    source: :entry(1),
    host: :france,
    home: :ireland,
    last_day: day("2027-06-10"),
    definition: Definition { counted: [:public, :online], crowd_limit: 100 },
  }
}

fn shown(area: Area, kind: Kind = :public, date: Str = "2027-03-01") -> Event {
  Event { source: :screening(2), name: "A showing", kind, area, day: day(date), is_fact: true }
}

test "each place uses up the premieres whose territory it's in" {
  expect in_france().best_claim([]) == :world
  expect in_france().best_claim([shown(:within(:ireland))]) == :international
  expect in_france().best_claim([shown(:within(:canada))]) == :continental
  expect in_france().best_claim([shown(:within(:spain))]) == :national
  expect in_france().best_claim([shown(:within(:france))]) == :no_premiere
  expect in_france().best_claim([shown(:worldwide, kind: :online)]) == :no_premiere
}

test "a screening at home keeps the international premiere but not the European one" {
  events = [shown(:within(:ireland))]
  expect in_france().can_claim(:international, events)
  expect not in_france().can_claim(:continental, events)
}

test "a film has no international premiere in its own country" {
  at_home = Occasion { ..in_france(), home: :france }
  expect at_home.best_claim([shown(:within(:france))]) == :no_premiere
}

test "a showing on the festival's last day counts, and one the day after doesn't" {
  expect in_france().best_claim([shown(:worldwide, date: "2027-06-10")]) == :no_premiere
  expect in_france().best_claim([shown(:worldwide, date: "2027-06-11")]) == :world
  expect in_france().best_claim([shown(:worldwide, date: "9999-12-31")]) == :world
}

test "a kind that the festival doesn't count costs nothing" {
  expect in_france().best_claim([shown(:within(:france), kind: :degree_show)]) == :world
}

test "a private screening counts once it's over the limit, or if nobody counted heads" {
  private = shown(:within(:france), kind: :private)
  expect in_france().best_claim([Event { ..private, audience: 100 }]) == :world
  expect in_france().best_claim([Event { ..private, audience: 101 }]) == :no_premiere
  expect in_france().best_claim([private]) == :no_premiere
}

test "neither a possibility nor the festival's own screening costs anything" {
  expect in_france().best_claim([Event { ..shown(:worldwide), is_fact: false }]) == :world
  expect in_france().best_claim([Event { ..shown(:worldwide), source: :entry(1) }]) == :world
}
