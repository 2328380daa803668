// She types over the completion date a key at a time, in a browser that puts the month first.
import test_tabs { BrowserTab, css, open_tab }
import ./helpers { clock_on, fees_due, keep_example, texts_for }

with test_tabs
with Clock = clock_on("2027-01-09")

fn begin_typing() -> BrowserTab {
  tab = keep_example()
  tab.click("Film")

  // Only a real browser has half-typed dates. Asking about layout moves the test to Chromium.
  expect not tab.overflows_horizontally(css("html"))
  tab.focus("Completion date")
  tab
}

fn type_digits(tab: BrowserTab, digits: Str) {
  for digit in digits.chars {
    if digit != ' ' { tab.press("{digit}") }
  }
}

fn messages(tab: BrowserTab) -> List<Text> { tab.texts(css(".toast, #notices > *")) }

fn completion_on_entry(tab: BrowserTab) -> Text {
  texts_for(tab, "Entries", "Harbour Light", "dd")[6]
}

const short_year = "The completion date wasn’t saved, since its year needs four digits."

const no_such_day =
  "The completion date wasn’t saved, since it’s unfinished or there’s no such day."

test "a short year, or a day that doesn't exist, leaves the date as it was and says why" {
  set_time_limit(120s)
  (digits, message) =
    each(("03 15 27", short_year), ("11 31 2026", no_such_day), ("02 29 2027", no_such_day))
  tab = begin_typing()
  type_digits(tab, digits)
  tab.click("Festivals")
  said = messages(tab)
  expect completion_on_entry(tab) == "31 Oct 2026"
  expect said == [message]

  tab.reload()
  expect completion_on_entry(tab) == "31 Oct 2026" and fees_due(tab) == "€67.00"
  expect texts_for(tab, "Festivals", "Paper Crane Week", ".verdict strong")
    == ["You can claim the world premiere"]
}

test "a whole date is saved with no message, and one Undo takes it back" {
  tab = begin_typing()
  type_digits(tab, "03 15 2027")
  tab.click("Festivals")
  expect messages(tab) == [] and completion_on_entry(tab) == "15 Mar 2027"
  tab.click("Undo")
  expect completion_on_entry(tab) == "31 Oct 2026"
}
