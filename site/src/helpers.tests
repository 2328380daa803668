// Steps for the page tests that follow the example through its season.
import clock { FakeClock }
import test_tabs { BrowserTab, css, open_tab, wait }
import ./rules/helpers { day }

fn morning_of(date: Str) -> Moment { day(date).start_of_day() + 9h }

pub fn clock_on(date: Str) -> FakeClock { FakeClock { ms: morning_of(date).ms() } }

pub fn keep_example() -> BrowserTab {
  tab = open_tab("/")
  tab.click("Keep this pack")
  tab
}

// The page is closed meanwhile, since an open one looks at the date every minute.
pub fn come_back(tab: BrowserTab, date: Str) -> BrowserTab {
  tab.close()
  wait(morning_of(date) - Clock.now())
  open_tab("/")
}

pub fn reminders_about(tab: BrowserTab, name: Str) -> List<Text> {
  tab.texts(css(".reminders li")).filter(it => it.contains(name))
}
