import test_tabs { BrowserTab, css, open_tab }
import ../helpers { clock_on, come_back, keep_example }

with test_tabs
with Clock = clock_on("2027-01-09")

fn open_dates() -> BrowserTab {
  tab = open_tab("/")
  tab.click("Dates")
  tab
}

test "the agenda starts with the deadlines of entries that haven't been sent" {
  tab = open_dates()
  expect tab.texts(css(".item strong"))[..4] == [
    "Send to First Reel",
    "Send to Long Night Shorts",
    "Hear from Harbour Light",
    "Answer Harbour Light, if it invites you",
  ]
  expect tab.texts(css(".item time"))[..4]
    == ["21 Jan 2027", "23 Feb 2027", "8 Mar 2027", "18 Mar 2027"]
  expect tab.texts(css(".when small"))[0] == "in 12 days"
  expect tab.texts(css(".note"))[1] == "€16.50. After that it’s €24.00, until 16 Mar 2027."
  expect not tab.screen().contains("Premio Bora")
}

test "each choice gives its day, what a yes gives up, and whether she'll know by then" {
  tab = open_dates()
  tab.click("Only the choices")
  expect tab.is_visible("You may have to choose 4 times.")
  expect tab.texts(css(".item time")) == ["18 Mar 2027", "5 Apr 2027", "9 Apr 2027", "24 Jun 2027"]
  expect tab.texts(css(".note")) == [
    "A yes gives up Lanterne d’Or, whose news isn’t due until 30 Mar 2027, 12 days too late.",
    "A yes gives up Lanterne d’Or, whose news is due in time, on 30 Mar 2027.",
    "A yes gives up Long Night Shorts, whose news isn’t due until 25 Apr 2027, 16 days too late.",
    "A yes gives up Release on my channel, as you’ve planned it.",
  ]
  expect tab.count(css("[data-topic=blind_choice]")) == 2
}

test "the calendar file has the dates that are shown" {
  tab = open_dates()
  tab.click("Only the choices")
  tab.click("Download for my calendar")
  [file] = tab.downloads() else panic("there should be one file")
  lines = file.text().lines()
  expect lines.filter_map(line => line.strip_prefix("DTSTART;VALUE=DATE:"))
    == ["20270318", "20270405", "20270409", "20270624"]
  expect lines.has(`SUMMARY:Answer Harbour Light\, if it invites you`)
}

test "two screenings with one name on one day are two events in the calendar file" {
  tab = open_tab("/")
  tab.click("Start with my film")
  for country in ["Ireland", "France"] {
    tab.click("Add a screening")
    tab.type("Date", "2027-12-01")
    tab.type("Country", country)
    tab.click("Save")
  }

  tab.click("Dates")
  tab.click("Download for my calendar")
  [first, second] = tab.downloads()[0].text().lines().filter(line => line.starts_with("UID:"))
    else panic("there should be two events")
  expect first != second
}

// Downloads the calendar, and gives the id and the day of the event whose summary is this one.
fn calendar_event(tab: BrowserTab, summary: Str) -> (Text, Text) {
  tab.click("Dates")
  tab.click("Download for my calendar")
  file = tab.downloads().last() else panic("there should be a file")
  text = file.text()
  [event] = text.split_text("BEGIN:VEVENT")
      .list()
      .filter(it => it.contains("SUMMARY:{summary}\r\n"))
    else panic("there should be one such event")
  (
    event.lines().filter_map(line => line.strip_prefix("UID:"))[0],
    event.lines().filter_map(line => line.strip_prefix("DTSTART;VALUE=DATE:"))[0],
  )
}

test "an answer that's moved and reworded is the same event in a later calendar file" {
  var tab = keep_example()
  (id, day) = calendar_event(tab, `Answer Copper Sky\, if it invites you`)
  expect day == "20270624"

  tab.click("Festivals")
  tab.click("Edit Copper Sky")
  tab.type("Answer by", "2027-06-26")
  tab.click("Save")
  tab.click("Entries")
  tab.click("Mark as sent: Copper Sky")
  tab.type("Status", "Invited, not answered yet")
  tab.click("Save")
  tab = come_back(tab, "2027-06-11")
  expect calendar_event(tab, "Answer Copper Sky") == (id, "20270626")
}

test "an empty pack has no dates" {
  tab = open_tab("/")
  tab.click("Start with my film")
  tab.click("Dates")
  expect tab.is_visible("You have no choices to make.")
  expect tab.count(css(".item")) == 0 and tab.is_disabled("Download for my calendar")
}
