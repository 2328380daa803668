// A chosen festival whose last deadline passes before she has marked it as sent.
import test_tabs { css }
import ./helpers {
  clock_on, come_back, cost_of, keep_example, paid_and_due, reminders_about, within,
}

with test_tabs
with Clock = clock_on("2027-01-09")

test "a yes costs as much on the day after a rival's last deadline as it did on that day" {
  var tab = keep_example()
  for date in ["2027-03-16", "2027-03-17"] {
    tab = come_back(tab, date)
    expect cost_of(tab, "Lanterne d’Or") == ["Harbour Light, First Reel and Long Night Shorts"]
  }
}

test "she's asked from the day after the last deadline, until she says either way" {
  var tab = come_back(keep_example(), "2027-03-16")
  expect reminders_about(tab, "Did you send") == [
    "Did you send the film to First Reel by its last deadline, 11 Feb 2027? If you did, mark it as sent under Entries. If not, untick it under Festivals.",
  ]

  tab = come_back(tab, "2027-03-17")
  expect reminders_about(tab, "Did you send").map(it => Text(it.cut('?').0)) == [
    "Did you send the film to First Reel by its last deadline, 11 Feb 2027",
    "Did you send the film to Long Night Shorts by its last deadline, 16 Mar 2027",
  ]

  tab.click("Festivals")
  tab.click("Enter First Reel")
  tab.click("Entries")
  tab.click("Mark as sent: Long Night Shorts")
  tab.type("Fee paid, in euros", "24.00")
  tab.click("Save")
  expect reminders_about(tab, "Did you send") == []
  expect paid_and_due(tab) == ["€71.00", "€50.50"]
  expect cost_of(tab, "Lanterne d’Or") == ["Harbour Light and Long Night Shorts"]
}

test "it keeps its news and its answer, but has no fee, deadline or prepared entry" {
  tab = come_back(keep_example(), "2027-03-17")
  tab.click("Dates")
  expect tab.texts(css(".item :is(time, strong)"))
      .chunks(2)
      .filter(it => it[1].contains("Long Night Shorts"))
      .map(it => it.join(": "))
    == [
      "25 Apr 2027: Hear from Long Night Shorts",
      "7 May 2027: Answer Long Night Shorts, if it invites you",
    ]

  expect paid_and_due(tab) == ["€47.00", "€50.50"]
  expect tab.texts(css("#fees tbody td"))[12..16]
    == ["Long Night Shorts", "Not marked as sent", "–", "–"]
  expect tab.texts(within("Long Night Shorts", ".why-not strong"))
    == ["Not marked as sent, so no entry is prepared."]
}

test "its card asks too, even if she ticks it late or it's ruled out" {
  tab = come_back(keep_example(), "2027-05-10")
  tab.click("Festivals")
  on_card = within("Open Window", ".verdict > *")
  expect tab.texts(on_card) == ["Not eligible", "Its last deadline has passed."]
  tab.click("Enter Open Window")
  expect tab.texts(on_card) == [
    "Not marked as sent",
    "Saying yes would mean giving up Copper Sky.",
    "Did you send the film to Open Window by its last deadline, 4 Apr 2027? If you did, mark it as sent under Entries. If not, untick it under Festivals.",
  ]

  expect tab.texts(within("Premio Bora", ".verdict strong")) == ["Ruled out"]
  expect tab.has_text(within("Premio Bora", ".question"), "last deadline, 9 May 2027?")
}

test "a festival that the film is too long for isn't asked about, and is in no conflict" {
  var tab = keep_example()
  tab.click("Film")
  tab.type("Minutes", "26")
  tab.type("Seconds", "0")
  tab.press("enter")
  tab = come_back(tab, "2027-03-17")
  expect reminders_about(tab, "Did you send the film to First Reel").size == 1
  expect reminders_about(tab, "Long Night Shorts") == []
  parties = tab.texts(css("#conflicts .party strong"))
  expect parties.has("First Reel") and not parties.has("Long Night Shorts")
}
