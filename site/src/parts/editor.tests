import test_tabs { BrowserTab, css, open_tab }
import ../helpers { clock_on, move_to_chromium }

with test_tabs
with Clock = clock_on("2027-01-09")

fn open_form(screen: Str, opener: Str) -> BrowserTab {
  tab = open_tab("/")
  tab.click(screen)
  tab.click(opener)
  tab
}

// Each form, with a field of it and something to put there. Some of those aren't valid.
const changes: List<(Text, Text, Text, Text)> = [
  ("Festivals", "Add a festival", "Name", "Attic Films"),
  ("Festivals", "Add a festival", "Early fee, in euros", "twelve"),
  ("Festivals", "Edit Premio Bora", "Closes", "2027-08-30"),
  ("Film", "Add a screening", "Date", "2027-12-01"),
  ("Film", "Edit Cast and crew night", "Audience", "about 90"),
  ("Entries", "Mark as sent: Copper Sky", "Fee paid, in euros", "41"),
  ("Entries", "Update the status: Harbour Light", "Status", "Confirmed"),
]

test "Escape asks before dropping a form that's changed, and a no keeps what was typed" {
  set_time_limit(120s)
  (screen, opener, field, text) = each(changes)
  tab = open_form(screen, opener)
  tab.type(field, text)
  typed = tab.value(field)
  tab.press("escape")
  tab.click("Keep editing")
  expect tab.value(field) == typed

  // At the question, Escape is a no too.
  tab.press("escape")
  tab.press("escape")
  expect tab.value(field) == typed and tab.count(css("dialog")) == 1

  tab.press("escape")
  tab.click("Drop them")
  expect tab.count(css("dialog")) == 0 and tab.stored_keys(:local) == []

  tab.click(opener)
  expect tab.value(field) != typed
  tab.press("escape")
  expect tab.count(css("dialog")) == 0

  tab.click(opener)
  tab.type(field, text)
  tab.click("Cancel")
  expect tab.count(css("dialog")) == 0 and tab.stored_keys(:local) == []
}

test "a tick is a change, and a form that's put back as it was is unchanged" {
  tab = open_form("Festivals", "Edit Premio Bora")
  tab.click("Degree show")
  tab.press("escape")
  tab.click("Keep editing")
  expect not tab.is_checked("Degree show")
  tab.click("Degree show")
  tab.type("City", "Venice")
  tab.type("City", "Trieste")
  tab.press("escape")
  expect tab.count(css("dialog")) == 0
}

test "a form whose save was refused still counts as changed" {
  tab = open_form("Festivals", "Add a festival")
  tab.type("Name", "Attic Films")
  tab.click("Save")
  tab.press("escape")
  tab.click("Keep editing")
  expect tab.value("Name") == "Attic Films"
}

test "the question goes if another tab's change starts the entry's form over" {
  (first, second) = (open_tab("/"), open_tab("/"))
  for tab in [first, second] {
    tab.click("Entries")
    tab.click("Update the status: Harbour Light")
    tab.type("Status", if tab == first { "Not selected" } else { "Invited, not answered yet" })
  }

  first.press("escape")
  expect first.is_visible("Keep editing")
  second.click("Save")
  expect not first.is_visible("Keep editing") and first.value("Status") == "invited"
  first.press("escape")
  expect first.count(css("dialog")) == 0
}

test "a date that's half typed is a change, and outlasts any number of Escapes" {
  tab = open_form("Film", "Add a screening")

  // Only a real browser has half-typed dates.
  move_to_chromium(tab)
  tab.press_in("Date", "3")
  tab.press("escape")
  tab.click("Keep editing")
  for presses in 1..=8 {
    tab.press("escape")
    expect tab.is_visible("Keep editing") == (presses % 2 == 1)
  }

  expect tab.count(css("dialog input[type=date]:invalid")) == 1
}
