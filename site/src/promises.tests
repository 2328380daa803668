// What she told a festival binds her once it's confirmed.
import test_tabs { css }
import ./helpers {
  clock_on, conflicts_with, cost_of, keep_example, open_entry, paid_and_due, record_entry,
  reminders_about, save_form,
}

with test_tabs
with Clock = clock_on("2027-01-09")

const release = "Release on my channel: requires the North American premiere"

test "an invitation promises nothing, and nor does a supposed yes" {
  tab = keep_example()
  record_entry(tab, "Copper Sky", "Invited, not answered yet", told: "World premiere")
  expect paid_and_due(tab)[0] == "€87.50"
  expect conflicts_with(tab, "Copper Sky") == [release]
  tab.click("Suppose yes to Copper Sky")
  expect tab.texts(css(".outcome li strong"))
    == ["Release on my channel would break your agreement with Copper Sky."]
}

test "the preview of a confirmation names what its promise would give up" {
  tab = keep_example()
  record_entry(tab, "Copper Sky", "Invited, not answered yet", told: "World premiere")
  open_entry(tab, "Copper Sky")
  tab.type("Status", "Confirmed")
  expect tab.texts(css(".preview li", showing: "was promised the world premiere"))
      .map(it => Text(it.cut_text(" would break your agreement with Copper Sky.").0))
    == ["Harbour Light", "First Reel", "Lanterne d’Or", "Long Night Shorts"]
  expect tab.is_visible("Save anyway")
}

test "a promise costs what a requirement would, until she lowers it" {
  tab = keep_example()
  record_entry(tab, "Copper Sky", "Confirmed", told: "World premiere")
  expect conflicts_with(tab, "Copper Sky") == [
    "Harbour Light: was promised the world premiere",
    "First Reel: was promised the world premiere",
    "Lanterne d’Or: was promised the world premiere",
    "Long Night Shorts: was promised the world premiere",
    release,
  ]
  expect cost_of(tab, "Harbour Light") == ["Lanterne d’Or and Copper Sky"]
  expect reminders_about(tab, "Withdraw from Harbour Light") == [
    "Withdraw from Harbour Light, or ask Copper Sky for an exception. Harbour Light would break your agreement with Copper Sky. Copper Sky was promised the world premiere, and counts earlier festival screenings anywhere in the world.",
  ]
  expect paid_and_due(tab) == ["€87.50", "€10.00"]
  expect tab.texts(css(".entry:not(.unprepared) h3")) == ["Copper Sky", "Paper Crane Week"]

  record_entry(tab, "Copper Sky", "Confirmed", told: "North American premiere")
  expect conflicts_with(tab, "Copper Sky") == [release]
  expect paid_and_due(tab) == ["€87.50", "€26.50"]
}

test "a promise that a fact has broken rules nothing out, and binds again once it's corrected" {
  tab = keep_example()
  record_entry(tab, "Copper Sky", "Confirmed", told: "World premiere")
  record_entry(tab, "Harbour Light", "Confirmed")
  expect reminders_about(tab, "Copper Sky") == [
    "Copper Sky was offered the world premiere, but it counts Harbour Light as earlier. Tell them that you can claim the international premiere.",
  ]
  expect conflicts_with(tab, "Copper Sky") == [release]
  expect tab.texts(css(".lane[data-verdict=confirmed] strong")) == ["Harbour Light", "Copper Sky"]

  record_entry(tab, "Copper Sky", "Confirmed", told: "International premiere")
  expect reminders_about(tab, "Copper Sky was offered") == []
  expect conflicts_with(tab, "Copper Sky") == [
    "First Reel: was promised the international premiere",
    "Lanterne d’Or: was promised the international premiere",
    "Long Night Shorts: was promised the international premiere",
    release,
  ]
}

test "a switch and a form both warn before a fact breaks a promise" {
  tab = keep_example()
  record_entry(tab, "Copper Sky", "Confirmed", told: "World premiere")
  tab.click("Season")
  tab.click("Suppose yes to Harbour Light")
  expect tab.texts(css(".outcome li strong")) == [
    "Harbour Light rules out Lanterne d’Or.",
    "Harbour Light breaks your promise to Copper Sky.",
  ]

  // Of her festivals, only Copper Sky and Premio Bora count a market.
  tab.click("Film")
  tab.click("Add a screening")
  tab.type("Kind", "Industry market")
  tab.type("Date", "2027-02-01")
  expect tab.texts(css(".preview li")) == [
    "Industry market breaks your promise to Copper Sky. Copper Sky was promised the world premiere, and counts earlier industry markets anywhere in the world.",
    "Copper Sky drops to the international premiere.",
    "Industry market rules out Premio Bora. Premio Bora requires the world premiere, and counts earlier industry markets anywhere in the world.",
  ]
  expect tab.is_visible("Save anyway")
}
