// She types over the completion date a key at a time, in a browser that puts the month first.
import test_tabs { BrowserTab, becomes_true, css, wait }
import time { Date }
import ./helpers { clock_on, keep_example, move_to_chromium, paid_and_due, texts_for }
import ./state

with test_tabs
with Clock = clock_on("2027-01-09")

fn begin_typing() -> BrowserTab {
  tab = keep_example()
  tab.click("Film")

  // Only a real browser has half-typed dates.
  move_to_chromium(tab)
  tab.focus("Completion date")
  tab
}

fn type_digits(tab: BrowserTab, digits: Str) {
  for digit in digits.chars {
    if digit != ' ' { tab.press("{digit}") }
  }
}

// The page's own messages and Stet's, without their buttons.
fn messages(tab: BrowserTab) -> List<Text> {
  tab.texts(css(".toast, #notices > *")).map(it => it.replace(" ×", ""))
}

fn completion_on_entry(tab: BrowserTab) -> Text {
  texts_for(tab, "Entries", "Harbour Light", "dd")[6]
}

const short_year = "The completion date wasn’t saved, since its year needs four digits."

const no_such_day =
  "The completion date wasn’t saved, since it’s unfinished or there’s no such day."

test "a short year, or a day that doesn't exist, leaves the date as it was and says why" {
  set_time_limit(120s)
  (digits, message) =
    each(("03 15 27", short_year), ("11 31 2026", no_such_day), ("02 29 2027", no_such_day))
  tab = begin_typing()
  type_digits(tab, digits)
  tab.click("Festivals")
  said = messages(tab)
  expect completion_on_entry(tab) == "31 Oct 2026"
  expect said == [message]

  tab.reload()
  expect completion_on_entry(tab) == "31 Oct 2026" and paid_and_due(tab) == ["€47.00", "€67.00"]
  expect texts_for(tab, "Festivals", "Paper Crane Week", ".verdict strong")
    == ["You can claim the world premiere"]
}

test "a whole date is saved with no message, and one Undo takes it back" {
  tab = begin_typing()
  type_digits(tab, "03 15 2027")
  tab.click("Festivals")
  expect messages(tab) == [] and completion_on_entry(tab) == "15 Mar 2027"
  tab.click("Undo")
  expect completion_on_entry(tab) == "31 Oct 2026"
}

fn saved_date(tab: BrowserTab) -> Date? {
  text = tab.stored(:local, "entry-pack") else panic("the example was kept")
  (state.read_backup(text) else panic("it can be read")).film.completed
}

fn erase_date(tab: BrowserTab) {
  for key in ["backspace", "tab", "backspace", "tab", "backspace"] { tab.press(key) }
  tab.click("Title")
  tab.focus("Completion date")
}

type Exit = another_field | another_screen | enter | reload

fn leave(tab: BrowserTab, exit: Exit) {
  match exit {
    :another_field => tab.click("Title")
    :another_screen => tab.click("Dates")
    :enter => tab.press("enter")
    :reload => tab.reload()
  }
}

test "whatever she types and however she leaves, the date is the one she gave or the one she had" {
  set_time_limit(5m)
  exit = each(Exit.all)
  tab = begin_typing()
  for (month, day) in [(2, 29), (4, 31), (12, 5)] {
    for year in ["2028", "27", "2027", "202", "20277"] {
      had = saved_date(tab)
      for digit in "{month.zero_pad(2)}{day.zero_pad(2)}{year}".chars {
        tab.press("{digit}")
        expect saved_date(tab) == had
      }

      leave(tab, exit)
      given = if year.size == 4 { Date.of(year.to_int() else 0, month, day) } else { none }
      expect saved_date(tab) == if given is none { had } else { given }
      if exit != :reload {
        expect messages(tab).any(it => it.contains("wasn’t saved, since")) == (given is none)
      }

      tab.reload()
      tab.click("Film")
      tab.focus("Completion date")
    }
  }
}

test "she can erase the whole date, but not part of it" {
  tab = begin_typing()
  tab.press("backspace")
  tab.click("Title")
  expect messages(tab) == [no_such_day] and tab.value("Completion date") == "2026-10-31"

  tab.focus("Completion date")
  erase_date(tab)
  expect saved_date(tab) is none and messages(tab) == [no_such_day]
}

test "a first date that's unfinished or short isn't saved either" {
  (digits, message) = each(("03", no_such_day), ("03 15 27", short_year))
  tab = begin_typing()
  erase_date(tab)
  type_digits(tab, digits)
  tab.click("Festivals")
  expect saved_date(tab) is none and messages(tab).has(message)
}

test "a day that's picked from the browser's calendar is saved at once" {
  tab = begin_typing()
  field = tab.bounding_box("Completion date")
  tab.point_at("Completion date", field.width - 22.0, field.height / 2.0)
  tab.pointer_down()
  tab.pointer_up()
  wait(1s)
  tab.press("left")
  tab.press("enter")
  expect becomes_true(5s, () => saved_date(tab) == Date.of(2026, 10, 30))
}
