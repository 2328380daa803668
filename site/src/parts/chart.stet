// The season as a timeline, with an arrow for each conflict.
import time { Date }
import ../rules/outlook { Outlook }
import ../rules/season { Season }
import ../rules/timeline { Link, Row, Scale }
import ../rules/words

// `switch` draws a control at the start of a festival's row.
pub view Chart(season: Season, switch: view(Outlook)) {
  live chart = timeline.of(season)

  <figure class="chart">
    <div class="plot">
      <span class="corner" aria-hidden="true">"Suppose yes"</span>
      <div class="overlay" aria-hidden="true">
        <span class="past" style.width="{timeline.today_at}%"><span>"Past"</span></span>
        for tick in @chart.scale.ticks() {
          <span class="tick" style.left="{@chart.scale.at(tick.day)}%">
            <span>{tick.label}</span>
          </span>
        }
        for link in @chart.links key (link.from_row, link.to_row) { <Arrow link={link}/> }
      </div>
      <ol>
        for row in @chart.rows key row.event.source {
          if row.outlook is some(outlook) {
            <FestivalRow season={season} outlook={outlook} scale={@chart.scale}>
              switch(outlook)
            </FestivalRow>
          } else {
            <ScreeningRow row={row} scale={@chart.scale}/>
          }
        }
      </ol>
    </div>
    <Legend/>
  </figure>
}

view FestivalRow(season: Season, outlook: Outlook, scale: Scale, children: view()) {
  festival = outlook.entry.festival
  verdict = season.verdict(outlook)
  (first, last) = outlook.entry.window()

  <li class="lane" data-verdict={verdict.name}>
    <div class="control">children()</div>
    <div class="name">
      <strong>{festival.name}</strong>
      <small>{words.standing(verdict, outlook)}</small>
    </div>
    <div class="track">
      if outlook.entry.progress == :chosen
          and festival.next_deadline(season.pack.film, season.today) is some(deadline) {
        <span
          class="deadline"
          data-tip="{deadline.tier.label} deadline, {words.date(deadline.day)}"
          style.left="{scale.at(deadline.day)}%"
        ></span>
      }
      if outlook.entry.is_pending(season.pack.film) and festival.reply_by >= season.today {
        <span
          class="answer"
          data-tip="Invites on {words.date(festival.notifies)}, and needs your answer by {words.date(festival.reply_by)}"
          style.left="{scale.at(festival.notifies)}%"
          style.width="{width(scale, festival.notifies, festival.reply_by)}%"
        ></span>
      }
      <span
        class="run"
        role="img"
        aria-label={words.dates(first, last)}
        data-tip="{festival.city}, {words.dates(first, last)}"
        style.left="{scale.at(first)}%"
        style.width="{width(scale, first, last)}%"
      ></span>
    </div>
  </li>
}

fn width(scale: Scale, first: Date, last: Date) -> F64 { scale.at(last) - scale.at(first) }

view ScreeningRow(row: Row, scale: Scale) {
  <li class="lane own" class.idea={not row.event.is_fact}>
    <div class="control"></div>
    <div class="name">
      <strong>{row.event.name}</strong>
      <small>
        {row.event.kind.label} if not row.event.is_fact { ", only an idea" }
      </small>
    </div>
    <div class="track">
      <span
        class="dot"
        role="img"
        aria-label={words.date(row.event.day)}
        data-tip={words.event_details(row.event)}
        style.left="{scale.at(row.event.day)}%"
      ></span>
    </div>
  </li>
}

view Arrow(link: Link) {
  <span
    class="arrow"
    class.up={link.to_row < link.from_row}
    class.settled={link.conflict.has_confirmed_side()}
    style.left="{link.left}%"
    style.width="{link.right - link.left}%"
    style.--first-row={min(link.from_row, link.to_row)}
    style.--rows={(link.to_row - link.from_row).abs()}
  ></span>
}

view Legend() {
  <figcaption>
    <span><i class="deadline"></i>"Next deadline"</span>
    <span><i class="answer"></i>"Time to answer an invitation"</span>
    <span><i class="run"></i>"Festival"</span>
    <span><i class="dot"></i>"Your own screening"</span>
    <span><i class="line"></i>"Would rule out"</span>
    <span><i class="line settled"></i>"Rules out"</span>
  </figcaption>
}
