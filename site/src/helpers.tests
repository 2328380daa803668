// Steps that the page tests share.
import clock { FakeClock }
import test_tabs { BrowserTab, css, open_tab, wait }
import ./rules/helpers { day }

fn morning_of(date: Str) -> Moment { day(date).start_of_day() + 9h }

// Every file of page tests starts its clock on 9 January 2027. The example's dates are counted from
// the day that it's first opened, so Harbour Light opens on 13 April in them all.
pub fn clock_on(date: Str) -> FakeClock { FakeClock { ms: morning_of(date).ms() } }

pub fn keep_example() -> BrowserTab {
  tab = open_tab("/")
  tab.click("Keep this pack")
  tab
}

// The page is closed meanwhile, since an open one looks at the date every minute.
pub fn come_back(tab: BrowserTab, date: Str) -> BrowserTab {
  tab.close()
  wait(morning_of(date) - Clock.now())
  open_tab("/")
}

// Opens a backup of this tab's pack in another browser, and returns the tab there.
pub fn carry_to_another_browser(tab: BrowserTab) -> BrowserTab {
  tab.click("Film")
  tab.click("Download a backup")
  phone = open_tab("/", browser: "phone")
  phone.click("Film")
  phone.add_file("pack.json", "application/json", tab.downloads()[0].body)
  phone.type(css("input[type=file]"), "pack.json")
  phone
}

// The simulated browser has no layout, so asking about that moves the test to a real one.
pub fn move_to_chromium(tab: BrowserTab) { expect not tab.overflows_horizontally(css("html")) }

// The target for what matches `selector` in a festival's card or entry.
pub fn within(name: Str, selector: Str) -> Text { css("article[aria-label='{name}'] {selector}") }

// Saves the form that's open, whether or not it warns of a cost.
pub fn save_form(tab: BrowserTab) { tab.click(css("dialog footer button:last-child")) }

// Opens an entry's form, whether or not it has been sent.
pub fn open_entry(tab: BrowserTab, name: Str) {
  is_unsent = texts_for(tab, "Entries", name, ".progress") == ["Not sent yet"]
  tab.click(if is_unsent { "Mark as sent: {name}" } else { "Update the status: {name}" })
}

// `slot` is the day of her screening. With `is_costly`, the form has to warn that there's a cost.
pub fn record_entry(
  tab: BrowserTab,
  name: Str,
  status: Str,
  told: Str? = none,
  slot: Str? = none,
  is_costly: Bool = false,
) {
  open_entry(tab, name)
  tab.type("Status", status)
  if told is some(premiere) { tab.type("What you told them", premiere) }
  if slot is some(date) { tab.type("Day of your screening, if you know it", date) }
  if is_costly { tab.click("Save anyway") } else { save_form(tab) }
}

// Fills in the form for a confirmed screening, and leaves it open.
pub fn fill_in_screening(tab: BrowserTab, name: Str, kind: Str, country: Str, date: Str) {
  tab.click("Film")
  tab.click("Add a screening")
  tab.type("Name", name)
  tab.type("Kind", kind)
  tab.type("Country", country)
  tab.type("Date", date)
}

pub fn record_exception(tab: BrowserTab, festival: Str, other: Str) {
  tab.click("Season")
  tab.click("Record an exception: {festival} will overlook {other}")
}

// Each live conflict with this festival's rule, as the other event and what the rule starts with.
pub fn conflicts_with(tab: BrowserTab, name: Str) -> List<Text> {
  tab.click("Season")
  tab.texts(css(".conflict :is(strong, .rule)"))
    .chunks(3)
    .filter(it => it[1] == name)
    .map(it => "{it[0]}: {it[2].cut_text("{name} ").1?.cut(',').0 else ""}")
}

// What a yes to this festival gives up.
pub fn cost_of(tab: BrowserTab, name: Str) -> List<Text> {
  tab.click("Season")
  tab.texts(css("#trade-offs tbody td")).chunks(4).filter(row => row[0] == name).map(row => row[3])
}

// Goes to that screen, and reads part of a festival's card or entry.
pub fn texts_for(tab: BrowserTab, screen: Str, name: Str, selector: Str) -> List<Text> {
  tab.click(screen)
  tab.texts(within(name, selector))
}

pub fn paid_and_due(tab: BrowserTab) -> List<Text> {
  tab.click("Entries")
  tab.texts(css("#fees dd"))[..2]
}

pub fn reminders_about(tab: BrowserTab, name: Str) -> List<Text> {
  tab.texts(css(".reminders li")).filter(it => it.contains(name))
}
