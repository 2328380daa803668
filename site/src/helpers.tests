// Steps for the page tests that follow the example through its season.
import clock { FakeClock }
import test_tabs { BrowserTab, css, open_tab, wait }
import ./rules/helpers { day }

fn morning_of(date: Str) -> Moment { day(date).start_of_day() + 9h }

pub fn clock_on(date: Str) -> FakeClock { FakeClock { ms: morning_of(date).ms() } }

pub fn keep_example() -> BrowserTab {
  tab = open_tab("/")
  tab.click("Keep this pack")
  tab
}

// The page is closed meanwhile, since an open one looks at the date every minute.
pub fn come_back(tab: BrowserTab, date: Str) -> BrowserTab {
  tab.close()
  wait(morning_of(date) - Clock.now())
  open_tab("/")
}

// Saves the form that's open, whether or not it warns of a cost.
pub fn save_form(tab: BrowserTab) { tab.click(css("dialog footer button:last-child")) }

// Opens an entry's form, whether or not it has been sent.
pub fn open_entry(tab: BrowserTab, name: Str) {
  tab.click("Entries")
  tab.click(css("article[aria-label='{name}'] .notes > button:last-of-type"))
}

pub fn record_entry(tab: BrowserTab, name: Str, status: Str, told: Str? = none) {
  open_entry(tab, name)
  tab.type("Status", status)
  if told is some(premiere) { tab.type("What you told them", premiere) }
  save_form(tab)
}

// Fills in the form for a confirmed screening, and leaves it open.
pub fn fill_in_screening(tab: BrowserTab, name: Str, kind: Str, country: Str, date: Str) {
  tab.click("Film")
  tab.click("Add a screening")
  tab.type("Name", name)
  tab.type("Kind", kind)
  tab.type("Country", country)
  tab.type("Date", date)
}

pub fn record_exception(tab: BrowserTab, festival: Str, other: Str) {
  tab.click("Season")
  tab.click("Record an exception: {festival} will overlook {other}")
}

// Each live conflict with this festival's rule, as the other event and what the rule starts with.
pub fn conflicts_with(tab: BrowserTab, name: Str) -> List<Text> {
  tab.click("Season")
  tab.texts(css(".conflict :is(strong, .rule)"))
    .chunks(3)
    .filter(it => it[1] == name)
    .map(it => "{it[0]}: {it[2].cut_text("{name} ").1?.cut(',').0 else ""}")
}

// What a yes to this festival gives up.
pub fn cost_of(tab: BrowserTab, name: Str) -> List<Text> {
  tab.click("Season")
  tab.texts(css("#trade-offs tbody td")).chunks(4).filter(row => row[0] == name).map(row => row[3])
}

// What matches `selector` in a festival's card or entry.
pub fn texts_for(tab: BrowserTab, screen: Str, name: Str, selector: Str) -> List<Text> {
  tab.click(screen)
  tab.texts(css("article[aria-label='{name}'] {selector}"))
}

pub fn fees_due(tab: BrowserTab) -> Text {
  tab.click("Entries")
  tab.texts(css("#fees dd"))[1]
}

pub fn reminders_about(tab: BrowserTab, name: Str) -> List<Text> {
  tab.texts(css(".reminders li")).filter(it => it.contains(name))
}
