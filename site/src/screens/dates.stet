// The dates ahead, with the choices among them picked out.
import browser
import icons { Icon }
import time { Date }
import ../parts/reminder_list { ReminderList }
import ../rules/agenda { Item }
import ../rules/calendar_file
import ../rules/words
import ../state

pub view Dates() {
  var only_choices = false

  live items = agenda.of(state.season)
  live shown = @items.filter(item => item.is_choice() or not @only_choices)

  fn download() {
    text = calendar_file.write(@shown, state.pack.film.title, Clock.now())
    Files.download(File([text], "festival-dates.ics"))
  }

  <ReminderList/>
  <section class="dates">
    <header class="heading">
      <hgroup>
        <h2>"Dates"</h2>
        <p>{choices_ahead(@items)}</p>
      </hgroup>
      <label>
        <input type="checkbox" role="switch" checked={edit @only_choices}/>"Only the choices"
      </label>
      <button disabled={@shown.is_empty()} on.click={download()}>
        <Icon name={icons.calendar_plus}/>"Download for my calendar"
      </button>
    </header>
    if @shown.is_empty() {
      <p class="empty">
        if @only_choices {
          "No choice lies ahead."
        } else {
          "Deadlines and answers will appear here once you’ve chosen a festival that’s open."
        }
      </p>
    }
    <ol>
      for i, item in @shown key i { <AgendaItem item={item}/> }
    </ol>
  </section>
}

view AgendaItem(item: Item) {
  <li class="item" class.choice={item.is_choice()} data-topic={item.topic.name}>
    <div class="when">
      <time datetime="{item.day}">{words.date(item.day)}</time>
      <small>{countdown(item.day, state.today)}</small>
    </div>
    <span class="marker">
      match item.topic {
        :deadline => <Icon name={icons.send}/>
        :news => <Icon name={icons.mail}/>
        :answer => <Icon name={icons.reply}/>
        :choice | :blind_choice => <Icon name={icons.split}/>
        :screening => <Icon name={icons.projector}/>
      }
    </span>
    <div class="what">
      if item.topic == :choice { <p class="eyebrow">"You may have to choose"</p> }
      if item.topic == :blind_choice {
        <p class="eyebrow">"You may have to choose before you know"</p>
      }
      <strong>{item.title}</strong>
      for i, note in item.notes key i { <p class="note">{note}</p> }
    </div>
  </li>
}

fn countdown(day: Date, today: Date) -> Text {
  match time.days_between(today, day) {
    0 => "today"
    1 => "tomorrow"
    days => "in {days.with_commas()} days"
  }
}

fn choices_ahead(items: [Item]) -> Text {
  match items.count(item => item.is_choice()) {
    0 => "You have no choices to make."
    1 => "You may have to choose once."
    count => "You may have to choose {count} times."
  }
}
