// The entry that's sent to a festival, with its declaration of the film's premiere status.
import ./outlook { Outlook }
import ./premiere { Event, Premiere }
import ./season { Season }
import ./words

pub data Sheet {
  festival: Text,
  premiere: Premiere,
  particulars: List<(Text, Text)>,
  declaration: Text,
  history: List<Text>,
}

// There's no sheet for a festival that can't take the film or that it's too late to send to, or for
// a film that isn't described yet.
pub fn prepare(season: Season, outlook: Outlook) -> Sheet? {
  claim if result is some(sheet) {
    not outlook.is_ruled_out()
      and outlook.occasion.can_claim(sheet.premiere, outlook.events)
      and sheet.premiere == outlook.premiere
  }

  // Every other entry that isn't over gets one. A confirmed one does whatever else is against it.
  claim (result is not none)
    == (season.pack.film.is_described()
      and not outlook.entry.has_status(:rejected)
      and not outlook.entry.has_status(:withdrawn)
      and not outlook.is_ruled_out()
      and not outlook.entry.is_unmarked(season.pack.film, season.today)
      and (outlook.entry.has_status(:confirmed)
        or (outlook.obstacles.is_empty() and not outlook.causes.any(it => it.later.is_fact))))

  if not season.pack.film.is_described() { return none }
  if season.verdict(outlook) is not (:clear | :contested | :confirmed) { return none }
  Sheet {
    festival: outlook.entry.festival.name,
    premiere: outlook.premiere,
    particulars: particulars(season, outlook),
    declaration: declaration(season, outlook),
    history: disclosed(outlook).map(event => history_line(event, outlook)),
  }
}

fn particulars(season: Season, outlook: Outlook) -> List<(Text, Text)> {
  film = season.pack.film
  rows: List<(Text, Text)> = [
    ("Title", film.title),
    ("Director", film.director),
    ("School", film.school),
    ("Logline", film.logline),
    ("Country", film.home.label),
    ("Length", words.length(film)),
    ("Completion", if film.completed is some(day) { words.date(day) } else { "" }),
    ("Fee", words.quote(outlook.entry, film, season.today)),
  ]
  rows.filter(((_, value)) => not value.is_blank())
}

// The premieres that a declaration names. The world premiere includes the rest, but the others
// needn't include each other, so each that holds is named.
fn declared(outlook: Outlook) -> List<Premiere> {
  claim every level in result { outlook.occasion.can_claim(level, outlook.events) }
  claim if outlook.premiere != :no_premiere { result.has(outlook.premiere) }

  if outlook.premiere == :world { return [:world] }
  Premiere.all.filter(
    level => level != :no_premiere and outlook.occasion.can_claim(level, outlook.events)
  )
}

fn declaration(season: Season, outlook: Outlook) -> Text {
  title = season.pack.film.title.trim()
  levels = declared(outlook).map(level => words.the_premiere(level, outlook.occasion.host))
  if levels.is_empty() { return "“{title}” is not offered as a premiere of any kind." }

  statement = "As of {words.date(season.today)}, and by your own definition, this screening would be {words.list(levels)} of “{title}”."
  if declared(outlook).all(level => outlook.threats_to(level).is_empty()) { return statement }
  "{statement} Earlier screenings are possible, but not confirmed. I will tell you if one changes this."
}

// Every confirmed showing that may come first is disclosed, even one that the festival ignores.
fn disclosed(outlook: Outlook) -> List<Event> {
  claim every event in outlook.events {
    result.has(event) == (event.is_fact and outlook.occasion.follows(event))
  }

  outlook.events
    .filter(event => event.is_fact and outlook.occasion.follows(event))
    .sorted_by(event => event.day)
}

fn history_line(event: Event, outlook: Outlook) -> Text {
  verdict = if not outlook.occasion.counts(event) {
    "doesn’t count under your rules"
  } else if outlook.entry.overlooks.has(event.source) {
    "counts under your rules, but you have made an exception for it"
  } else {
    "counts under your rules"
  }

  "{event.name}: {words.event_details(event)} ({verdict})"
}

// The sheet as plain text, to paste into a festival's own form.
pub fn Sheet.text(self) -> Text {
  var lines: List<Text> = ["Entry for {@festival}", ""]
  for (label, value) in @particulars { lines.push("{label}: {value}") }
  lines.extend(["", "Premiere status", @declaration, "", "Earlier screenings"])
  if @history.is_empty() { lines.push("None") }
  for line in @history { lines.push("- {line}") }
  lines.join("\n")
}
