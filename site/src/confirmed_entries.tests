// What she's told once a festival is confirmed, and something then stands in its way.
import test_tabs { css }
import ./helpers { clock_on, come_back, keep_example, record_entry, reminders_about }

with test_tabs
with Clock = clock_on("2027-01-09")

const broken_rule = "Harbour Light breaks your agreement with Lanterne d’Or. Lanterne d’Or requires the world premiere, and counts earlier festival screenings anywhere in the world."
const correction = "Lanterne d’Or was offered the world premiere, but it counts Harbour Light as earlier. Tell them that you can claim the international premiere."

test "she's told to withdraw only until the first day on which the film might screen" {
  // Lanterne d’Or runs from 19 to 27 May.
  (slot, eve, first_day) = if each(false, true) {
    (some("2027-05-25"), "2027-05-24", "2027-05-25")
  } else {
    (none, "2027-05-18", "2027-05-19")
  }

  var tab = keep_example()
  record_entry(tab, "Harbour Light", "Confirmed")
  record_entry(tab, "Lanterne d’Or", "Confirmed", slot: slot)
  tab = come_back(tab, eve)
  expect reminders_about(tab, "Lanterne d’Or") == [
    "Withdraw from Lanterne d’Or, or ask Lanterne d’Or for an exception. {broken_rule}",
    correction,
  ]

  for date in [first_day, "2027-05-28"] {
    tab = come_back(tab, date)
    expect reminders_about(tab, "Lanterne d’Or") == [
      "Tell Lanterne d’Or about this conflict, since it may already have shown the film. {broken_rule}",
      correction,
    ]
  }
}

test "an invitation that's ruled out is listed on its day, with the reason and as no choice" {
  var tab = keep_example()
  record_entry(tab, "Harbour Light", "Confirmed")
  record_entry(tab, "Lanterne d’Or", "Invited, not answered yet")
  tab = come_back(tab, "2027-04-01")
  tab.click("Dates")
  expect tab.texts(css(".item[data-topic=answer]", showing: "Lanterne d’Or")) == [
    "9 Apr 2027 in 8 days Answer Lanterne d’Or Harbour Light rules out Lanterne d’Or. Lanterne d’Or requires the world premiere, and counts earlier festival screenings anywhere in the world.",
  ]
  expect tab.count(css(".item", showing: "Lanterne d’Or")) == 1
}

test "a confirmed festival's limit is named until it closes, and it stays a fact" {
  seconds = each(0, 1)
  var tab = keep_example()
  record_entry(tab, "Lanterne d’Or", "Confirmed")
  tab.click("Film")
  tab.type("Minutes", "15")
  tab.type("Seconds", "{seconds}")
  tab.press("enter")
  for (date, is_to_come) in [("2027-04-01", true), ("2027-05-27", true), ("2027-05-28", false)] {
    tab = come_back(tab, date)
    expect reminders_about(tab, "limit")
      == if is_to_come and seconds == 1 {
        [
          "Tell Lanterne d’Or that the film no longer meets its limits. The limit is 15 min, and the film runs 15 min 1 s.",
        ]
      } else {
        []
      }

    expect tab.texts(css(".conflict :is(strong, .verb)"))
      .chunks(3)
      .any(it => it.join(" ") == "Lanterne d’Or rules out Long Night Shorts")
  }
}
