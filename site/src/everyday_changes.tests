// One everyday change to the example at a time, read back from each screen that it reaches.
import test_tabs { BrowserTab, css }
import ./helpers {
  clock_on, come_back, cost_of, keep_example, paid_and_due, record_entry, record_exception,
  texts_for,
}

with test_tabs
with Clock = clock_on("2027-01-09")

fn fee_on_card(tab: BrowserTab, name: Str) -> Text { texts_for(tab, "Festivals", name, "dd")[3] }

test "a film that wasn't made as a student loses its discounts, and the student festival" {
  tab = keep_example()
  tab.click("Film")
  tab.click("I made it as a student")
  expect texts_for(tab, "Festivals", "First Reel", ".verdict > *")
    == ["Not eligible", "It only takes student films."]
  expect ["Long Night Shorts", "Copper Sky", "Paper Crane Week"].map(it => fee_on_card(tab, it))
    == ["€22.00 until 23 Feb 2027", "€45.00 until 2 Apr 2027", "€20.00 until 28 May 2027"]
  expect paid_and_due(tab) == ["€47.00", "€87.00"]
  expect cost_of(tab, "Lanterne d’Or") == ["Harbour Light and Long Night Shorts"]
}

test "a film that's finished later misses one festival, and pays another's late fee" {
  tab = keep_example()
  tab.click("Film")
  tab.type("Completion date", "2027-03-01")
  expect texts_for(tab, "Festivals", "First Reel", ".verdict > *")
    == ["Not eligible", "The film won’t be finished by its last deadline."]
  expect fee_on_card(tab, "First Reel") == "No deadline can be met"
  expect fee_on_card(tab, "Long Night Shorts")
    == "€24.00 until 16 Mar 2027, with 25% off for students"
  expect texts_for(tab, "Entries", "First Reel", ":is(.declaration, .why-not strong)")
    == ["Not eligible, so no entry is prepared."]
  expect paid_and_due(tab) == ["€47.00", "€74.50"]
}

test "Dates counts down to a deadline, and then goes on to the next" {
  var tab = keep_example()
  early = "Send to First Reel €0.00. After that it’s €10.00, until 11 Feb 2027."
  for (date, item) in [
    ("2027-01-20", "21 Jan 2027 tomorrow {early}"),
    ("2027-01-21", "21 Jan 2027 today {early}"),
    ("2027-01-22", "11 Feb 2027 in 20 days Send to First Reel €10.00. This is its last deadline."),
  ] {
    tab = come_back(tab, date)
    tab.click("Dates")
    expect tab.texts(css(".item", showing: "Send to First Reel")) == [item]
  }
}

fn expect_first_reel(tab: BrowserTab, exceptions: [Text], count: Str) {
  expect texts_for(tab, "Festivals", "Lanterne d’Or", ".exceptions b") == exceptions
  expect tab.texts(css("hgroup p"))[0].starts_with("{count} chosen.")
  expect tab.texts(css(".festival h3")).has("First Reel") == not exceptions.is_empty()
}

test "a festival is removed with the exception for it, and Undo and Redo move both together" {
  tab = keep_example()
  record_exception(tab, "Lanterne d’Or", "First Reel")
  tab.click("Festivals")
  tab.click("Remove First Reel")
  expect tab.is_visible("Removed First Reel. Undo brings it back.")
  expect_first_reel(tab, [], "6 of 11")
  tab.click("Undo")
  expect_first_reel(tab, ["First Reel"], "7 of 12")
  tab.click("Redo")
  expect_first_reel(tab, [], "6 of 11")
}

fn did_you_send(name: Str, deadline: Str) -> Text {
  "Did you send the film to {name} by its last deadline, {deadline}? If you did, mark it as sent under Entries. If not, untick it under Festivals."
}

test "reminders begin with her own screenings, and go on a festival at a time" {
  var tab = keep_example()
  tab.click("Film")
  tab.type("Minutes", "21")
  tab.press("enter")
  tab = come_back(tab, "2027-07-19")
  expect tab.texts(css(".reminders li")) == [
    "Did Release on my channel go ahead on 18 Jul 2027? Confirm it or remove it before you send another entry.",
    "Harbour Light was due to send its news on 8 Mar 2027. Update the entry once you’ve heard.",
    "Harbour Light may already have shown the film. The limit is 20 min, and the film runs 21 min 32 s.",
    did_you_send("First Reel", "11 Feb 2027"),
    "Lanterne d’Or was due to send its news on 30 Mar 2027. Update the entry once you’ve heard.",
    "Lanterne d’Or may already have shown the film. The limit is 15 min, and the film runs 21 min 32 s.",
    did_you_send("Long Night Shorts", "16 Mar 2027"),
    did_you_send("Copper Sky", "23 Apr 2027"),
    did_you_send("Paper Crane Week", "18 Jun 2027"),
  ]
}

test "a season with no conflict left says so, and has no choice ahead" {
  tab = keep_example()
  tab.click("Festivals")
  tab.click("Enter Premio Bora")
  tab.click("Enter Copper Sky")
  record_entry(tab, "Lanterne d’Or", "Withdrawn or declined")
  tab.click("Season")
  expect tab.texts(css(".summary")) == ["None of your festivals are in conflict."]
  expect tab.texts(css(".tally")) == ["yours to claim at 4 of 4 festivals"]
  tab.click("Dates")
  tab.click("Only the choices")
  expect tab.is_visible("No choice lies ahead.")
}

test "the fee table sorts by fee either way, with no fee last and the same totals" {
  tab = keep_example()
  tab.click("Entries")
  cheapest_first: List<Text> = [
    "First Reel", "Paper Crane Week", "Harbour Light", "Long Night Shorts", "Lanterne d’Or",
    "Copper Sky",
  ]
  for order in [cheapest_first, cheapest_first.reversed()] {
    tab.click("Fee")
    expect tab.texts(css("#fees tbody td:first-child")) == order + ["Premio Bora"]
    expect tab.texts(css("#fees dd")) == ["€47.00", "€67.00", "€114.00", "€31.50"]
  }
}
