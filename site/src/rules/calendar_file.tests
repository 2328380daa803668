import ./agenda
import ./helpers { cinema_night, day, entry_in, pack_of, today }
import ./model { Entered, Offset, Shown, World, june }
import ./pack { Pack }
import ./season as seasons

fn values(file: Str, property: Str) -> List<Text> {
  file.lines().filter_map(line => line.strip_prefix("{property}:").map(it => Text(it)))
}

fn file_for(pack: Pack, date: Date) -> Text {
  write(agenda.of(seasons.of(pack, date)), "Low Tide", date.start_of_day())
}

test "every item has an id of its own, even if all the records have one name" (
  own: List<Shown>,
  entered: List<Entered>,
  now: Offset?,
) {
  var pack = World.of(own, entered, true).pack()
  for _, edit it in pack.screenings { it.name = "Shorts" }
  for _, edit it in pack.entries { it.festival.name = "Shorts" }
  date = now.map(it => june(it)) else today()
  expect Set.of(values(file_for(pack, date), "UID")).size == agenda.of(seasons.of(pack, date)).size
}

// Each event's id, under a name for its item that's taken from the summary, such as "Answer
// Festival 2" or "Screening 0".
fn ids_by_item(file: Str) -> Map<Text, Text> {
  ids = values(file, "UID")
  var found = Map<Text, Text>()
  for i, summary in values(file, "SUMMARY") {
    found[summary.cut('\\').0.replace("Decide on ", "")] = ids[i]
  }

  found
}

// The second pack has the same names as the first, but its days, statuses and rules are drawn anew.
test "an item has the same id in a later file, whatever has changed, and no other item has it" (
  own: List<(Shown, Shown)>,
  entered: List<(Entered, Entered)>,
  now: Offset?,
) {
  before = World.of(own.map(it => it.0), entered.map(it => it.0), true)
  after = World.of(own.map(it => it.1), entered.map(it => it.1), true)

  // By 1 February, the early deadlines have given way to the late ones.
  later = ids_by_item(file_for(after.pack(), now.map(it => june(it)) else day("2027-02-01")))
  for item, id in ids_by_item(file_for(before.pack(), today())) {
    for later_item, later_id in later { expect (id == later_id) == (item == later_item) }
  }
}

test "a screening that gets the number of one that was removed doesn't take over its event" {
  var pack = pack_of([], screenings: [cinema_night(:ireland, "2027-06-01")])
  removed = values(file_for(pack, today()), "UID")
  pack.screenings[1].name = "Pub night"
  expect values(file_for(pack, today()), "UID") != removed
}

test "a later file's events are newer, even on the same day" {
  items = agenda.of(seasons.of(pack_of([entry_in(:spain, "2027-06-01")]), today()))[..1]
  files = [9h, 9h + 5s, 14h + 7m].map(it => write(items, "Low Tide", today().start_of_day() + it))
  expect files.flat_map(it => values(it, "DTSTAMP"))
    == ["20270109T090000Z", "20270109T090005Z", "20270109T140700Z"]
  expect files.flat_map(it => values(it, "SEQUENCE")) == ["29991420", "29991420", "29991727"]
}
