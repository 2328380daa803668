// Writes the agenda as an iCalendar file (RFC 5545), which calendar apps can import.
import codec
import sha256
import time { Date }
import ./agenda { Item }

const max_line_bytes = 75

pub fn write(items: [Item], film_title: Str, today: Date) -> Text {
  var lines: List<Text> = [
    "BEGIN:VCALENDAR",
    "VERSION:2.0",
    "PRODID:-//Film Festival Entry Pack//EN",
  ]
  for index, item in items {
    namesakes = items[..index].count(it => it.day == item.day and it.title == item.title)
    lines.extend([
      "BEGIN:VEVENT",
      "UID:{unique_id(item, film_title, namesakes)}",
      "DTSTAMP:{digits(today)}T000000Z",
      "DTSTART;VALUE=DATE:{digits(item.day)}",
      "SUMMARY:{escaped(item.title)}",
      "DESCRIPTION:{escaped(item.notes.join("\n"))}",
      "END:VEVENT",
    ])
  }

  lines.push("END:VCALENDAR")
  lines.map(line => folded(line)).join("")
}

// The same item gets the same id each time, so that importing again doesn't repeat it. A calendar
// keeps one event for each id, so `namesakes` counts the earlier items with this day and title.
fn unique_id(item: Item, film_title: Str, namesakes: Int) -> Text {
  id = codec.hex(sha256.sha256("{film_title}\n{item.day}\n{item.title}"))[..32]
  if namesakes == 0 { id } else { "{id}-{namesakes}" }
}

fn digits(day: Date) -> Text { "{day}".replace("-", "") }

fn escaped(text: Str) -> Text {
  text
    .replace("\\", "\\\\")
    .replace(";", "\\;")
    .replace(",", "\\,")
    .replace("\r", "")
    .replace("\n", "\\n")
}

// A long line goes on in further lines, each of which starts with a space.
fn folded(line: Str) -> Text {
  var rest = line, out = ""
  loop {
    part = rest.first_bytes(max_line_bytes - 1)
    out.add("{part}\r\n")
    rest = rest[part.size..]
    if rest.is_empty() { return out }
    out.add(" ")
  }
}

expect escaped("a,b;c\\d\r\ne") == `a\,b\;c\\d\ne`

test "a folded line is short enough, and unfolds to what it was" (piece: Text) {
  line = escaped("é{piece}").repeat(40)
  expect folded(line).split_text("\r\n").list().all(part => part.size <= 75)
  expect folded(line).replace("\r\n ", "") == "{line}\r\n"
}
