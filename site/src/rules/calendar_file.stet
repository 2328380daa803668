// Writes the agenda as an iCalendar file (RFC 5545), which calendar apps can import.
import codec
import sha256
import time { Date }
import ./agenda { Item }

const max_line_bytes = 75

pub fn write(items: [Item], film_title: Str, now: Moment) -> Text {
  // A calendar only moves an event for a higher SEQUENCE, or the same one and a later DTSTAMP.
  sequence = now.ms() / 60_000
  clock = time.time_of_day(now)
  stamp = "{digits(time.date(now))}T{clock.hour.zero_pad(2)}{clock.minute.zero_pad(2)}{clock.second.zero_pad(2)}Z"

  var lines: List<Text> = [
    "BEGIN:VCALENDAR",
    "VERSION:2.0",
    "PRODID:-//Film Festival Entry Pack//EN",
  ]
  for item in items {
    lines.extend([
      "BEGIN:VEVENT",
      "UID:{unique_id(item, film_title)}",
      "DTSTAMP:{stamp}",
      "SEQUENCE:{sequence}",
      "DTSTART;VALUE=DATE:{digits(item.day)}",
      "SUMMARY:{escaped(item.title)}",
      "DESCRIPTION:{escaped(item.notes.join("\n"))}",
      "END:VEVENT",
    ])
  }

  lines.push("END:VCALENDAR")
  lines.map(line => folded(line)).join("")
}

// A calendar keeps one event for each id. The names are part of it, since a record's number is used
// again for another film, or once the record has been removed.
fn unique_id(item: Item, film_title: Str) -> Text {
  (source, topic) = item.identity()
  record = match source {
    :screening(id) => "own-{id}"
    :entry(id) => "festival-{id}"
  }

  names = codec.hex(sha256.sha256("{film_title}\n{item.event.name}"))[..32]
  "{names}-{topic.name}-{record}"
}

fn digits(day: Date) -> Text { "{day}".replace("-", "") }

fn escaped(text: Str) -> Text {
  text
    .replace("\\", "\\\\")
    .replace(";", "\\;")
    .replace(",", "\\,")
    .replace("\r", "")
    .replace("\n", "\\n")
}

// A long line goes on in further lines, each of which starts with a space.
fn folded(line: Str) -> Text {
  var rest = line, out = ""
  loop {
    part = rest.first_bytes(max_line_bytes - 1)
    out.add("{part}\r\n")
    rest = rest[part.size..]
    if rest.is_empty() { return out }
    out.add(" ")
  }
}

expect escaped("a,b;c\\d\r\ne") == `a\,b\;c\\d\ne`

test "a folded line is short enough, and unfolds to what it was" (piece: Text) {
  line = escaped("é{piece}").repeat(40)
  expect folded(line).split_text("\r\n").list().all(part => part.size <= 75)
  expect folded(line).replace("\r\n ", "") == "{line}\r\n"
}

pub proof fn different_items_have_different_ids(a: Item, b: Item, film_title: Str) {
  claim if unique_id(a, film_title) == unique_id(b, film_title) { a.identity() == b.identity() }
  claim if a.identity() == b.identity() and a.event.name == b.event.name {
    unique_id(a, film_title) == unique_id(b, film_title)
  }
}
