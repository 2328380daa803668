import test_tabs { BrowserTab, css, open_tab, wait }
import ../helpers { clock_on, record_entry, within }

with test_tabs
with Clock = clock_on("2027-01-09")

fn open_entries() -> BrowserTab {
  tab = open_tab("/")
  tab.click("Entries")
  tab
}

test "an entry is copied with its fee, its declaration and every earlier screening" {
  tab = open_entries()
  tab.click("Copy the entry for Long Night Shorts")
  expect tab.is_visible("Copied the entry for Long Night Shorts.")
  expect tab.copied() == """
    Entry for Long Night Shorts

    Title: The Salt Year
    Director: Niamh Okafor
    School: Westquay School of Film
    Logline: A ferryman’s daughter keeps the last crossing running for one passenger.
    Country: Ireland
    Length: 14 min 32 s
    Completion: 31 Oct 2026
    Fee: €16.50 until 23 Feb 2027, with 25% off for students

    Premiere status
    As of 9 Jan 2027, and by your own definition, this screening would be the world premiere of “The Salt Year”. Earlier screenings are possible, but not confirmed. I will tell you if one changes this.

    Earlier screenings
    - Cast and crew night: Private screening for 60 · Ireland · 14 Nov 2026 (doesn’t count under your rules)
    - Graduation showcase: Degree show · Ireland · 10 Dec 2026 (doesn’t count under your rules)
    """
}

test "the notes say what puts each premiere at risk" {
  tab = open_entries()
  expect tab.texts(within("Long Night Shorts", ".ladder small")) == [
    "At risk from Harbour Light and Lanterne d’Or",
    "At risk from Lanterne d’Or",
    "At risk from Harbour Light and Lanterne d’Or",
    "Safe",
  ]
  expect tab.texts(within("Long Night Shorts", ".fallback"))
    == ["If they all go ahead, that leaves the national premiere."]
  expect tab.texts(within("Long Night Shorts", ".ladder li:has(.badge) strong"))
    == ["International premiere"]
  expect tab.texts(within("Harbour Light", ".ladder strong"))
    == ["World premiere", "European premiere", "National premiere"]
}

test "no entry is prepared for a festival that's ruled out" {
  tab = open_entries()
  expect tab.texts(within("Premio Bora", ".why-not strong"))
    == ["Ruled out, so no entry is prepared."]
  expect tab.count(css(".entry")) == 7 and tab.count(css(".declaration")) == 6
}

test "an entry waits for the film to be described" {
  tab = open_tab("/")
  tab.click("Start with my film")
  tab.click("Entries")
  tab.click("Choose festivals")
  tab.click("Enter Ironworks")
  tab.click("Entries")
  expect tab.is_visible("This entry needs the film’s title, length and completion date.")
}

test "a printout has the entries, and none of her private notes" {
  tab = open_entries()
  expect tab.screen().contains("At risk from") and tab.is_visible("Premio Bora")
  tab.set_printing(true)
  expect tab.screen().split_text("by your own definition").list().size == 7
  expect not tab.screen().contains("At risk from") and not tab.is_visible("Premio Bora")
}

test "sending an entry, or being invited, spends nothing" {
  tab = open_entries()
  tab.click("Mark as sent: Long Night Shorts")
  expect tab.value("Fee paid, in euros") == "16.50" and tab.value("What you told them") == "world"
  tab.click("Save")
  tab.click("Update the status: Harbour Light")
  tab.type("Status", "Invited, not answered yet")
  tab.click("Save")
  expect tab.texts(css(".progress"))[..4] == [
    "Invited, not answered yet",
    "Not sent yet",
    "Sent, waiting to hear",
    "Sent, waiting to hear",
  ]
  expect tab.texts(css(".claim")) == List.filled(6, "World premiere")
}

test "confirming a festival warns first, and then rewrites the other entries" {
  tab = open_entries()
  tab.click("Update the status: Lanterne d’Or")
  tab.type("Status", "Confirmed")
  expect tab.texts(css(".preview strong")) == [
    "Lanterne d’Or rules out Long Night Shorts.",
    "Harbour Light would break your agreement with Lanterne d’Or.",
    "First Reel would break your agreement with Lanterne d’Or.",
  ]
  tab.click("Save anyway")
  expect tab.texts(css(".claim")) == ["World premiere", "North American premiere", "Asian premiere"]
  expect tab.has_text(
    within("Copper Sky", ".declaration"),
    "would be the North American premiere and the national premiere of",
  )
  expect tab.texts(within("Copper Sky", ".history p"))[2]
    == "Lanterne d’Or: Festival screening · France · 19 May 2027 (counts under your rules)"
  expect tab.texts(within("Copper Sky", ".ladder small"))[0] == "Spent by Lanterne d’Or"
}

test "withdrawing from a confirmed festival gives its premiere back" {
  tab = open_entries()
  record_entry(tab, "Harbour Light", "Confirmed", is_costly: true)
  expect tab.texts(within("Copper Sky", ".claim")) == ["International premiere"]
  tab.click("Update the status: Harbour Light")
  tab.type("Status", "Withdrawn or declined")
  tab.click("Save")
  expect tab.texts(within("Copper Sky", ".claim")) == ["World premiere"]
}

test "an entry is never offered a spent premiere, and recording one brings a warning" {
  tab = open_entries()
  record_entry(tab, "Harbour Light", "Confirmed", is_costly: true)
  tab.click("Mark as sent: Copper Sky")
  expect tab.value("What you told them") == "international" and tab.count(css("dialog .alert")) == 0
  tab.type("What you told them", "World premiere")
  expect tab.texts(css("dialog .alert")) == [
    "Copper Sky was offered the world premiere, but it counts Harbour Light as earlier. Tell them that you can claim the international premiere.",
  ]
}

test "an entry's notes and form name the festival's continent, and not the film's" {
  tab = open_entries()
  expect tab.texts(within("Paper Crane Week", ".ladder strong"))[2] == "Asian premiere"
  expect tab.texts(within("Paper Crane Week", ".fallback"))
    == ["If they all go ahead, that leaves the Asian premiere."]
  record_entry(tab, "Lanterne d’Or", "Confirmed", is_costly: true)
  tab.click("Mark as sent: Paper Crane Week")
  tab.type("What you told them", "International premiere")
  expect tab.texts(css("dialog .alert")) == [
    "Paper Crane Week was offered the international premiere, but it counts Lanterne d’Or as earlier. Tell them that you can claim the Asian premiere.",
  ]
  tab.type("What you told them", "Asian premiere")
  expect tab.count(css("dialog .alert")) == 0
}

test "a screening day outside the festival, or a blank fee, is refused" {
  tab = open_entries()
  tab.click("Update the status: Harbour Light")
  tab.type("Status", "Confirmed")
  tab.type("Day of your screening, if you know it", "2027-04-19")
  tab.click("Save")
  expect tab.is_visible("The festival runs 13–18 Apr 2027. Choose one of those days.")
  tab.type("Fee paid, in euros", "")
  expect tab.is_visible("Give the fee that you paid, even if it’s 0.")
  tab.click("Cancel")
  expect tab.is_disabled("Undo")
}

test "the fees add up, and leave out a festival that's ruled out" {
  tab = open_entries()
  expect tab.texts(css("#fees tbody td"))[4..8] == ["First Reel", "To send", "21 Jan 2027", "€0.00"]
  expect tab.texts(css("#fees tbody td"))[20..24] == ["Premio Bora", "Ruled out", "–", "–"]
  expect tab.texts(css("#fees tbody td:last-child"))
    == ["€12.00", "€0.00", "€35.00", "€16.50", "€40.50", "–", "€10.00"]

  // The late fees are €10 more, less each student discount: 10 + 7.50 + 9 + 5.
  expect tab.texts(css("#fees dd")) == ["€47.00", "€67.00", "€114.00", "€31.50"]

  tab.click("Mark as sent: Copper Sky")
  tab.type("Fee paid, in euros", "41")
  tab.click("Save")
  expect tab.texts(css("#fees dd")) == ["€88.00", "€26.50", "€114.50", "€22.50"]
}

test "a fee that was paid stays paid, but nothing more is due where she can no longer screen" {
  tab = open_entries()
  record_entry(tab, "Lanterne d’Or", "Confirmed", is_costly: true)
  expect tab.texts(css("#fees dd"))[..3] == ["€47.00", "€50.50", "€97.50"]
}

test "a fee goes up when its deadline passes, even on a page that's left open" {
  first_visit = open_tab("/")
  first_visit.click("Keep this pack")
  first_visit.close()
  wait(12 * 24h)

  // It's now 21 January, the day of First Reel's early deadline.
  tab = open_entries()
  expect tab.texts(within("First Reel", "dd")).has("€0.00 until 21 Jan 2027")
  wait(16h)
  expect tab.texts(within("First Reel", "dd")).has("€10.00 until 11 Feb 2027")
  expect tab.texts(css("#fees dd"))[1] == "€77.00"
}

test "a confirmation says which entries to withdraw, and which to correct" {
  tab = open_entries()
  tab.click("Mark as sent: Copper Sky")
  tab.click("Save")
  expect tab.count(css(".reminders")) == 0
  record_entry(tab, "Harbour Light", "Confirmed", is_costly: true)
  expect tab.texts(css(".reminders li")) == [
    "Withdraw from Lanterne d’Or, or ask Lanterne d’Or for an exception. Harbour Light rules out Lanterne d’Or. Lanterne d’Or requires the world premiere, and counts earlier festival screenings anywhere in the world.",
    "Lanterne d’Or was offered the world premiere, but it counts Harbour Light as earlier. Tell them that you can claim the international premiere.",
    "Copper Sky was offered the world premiere, but it counts Harbour Light as earlier. Tell them that you can claim the international premiere.",
  ]

  tab.click("Update the status: Copper Sky")
  tab.type("What you told them", "International premiere")
  tab.click("Save")
  tab.click("Season")
  expect tab.count(css(".reminders li")) == 2 and not tab.has_text(css(".reminders"), "Copper Sky")
  expect tab.texts(css(".tally")) == ["goes to Harbour Light"]
  expect tab.texts(css(".summary"))
    == ["2 festivals are ruled out and 1 conflict can still be avoided."]
}

test "the day of her screening is kept, and goes on the agenda" {
  tab = open_entries()
  tab.click("Update the status: Harbour Light")
  tab.type("Status", "Confirmed")
  tab.type("Day of your screening, if you know it", "2027-04-15")
  tab.click("Save anyway")
  tab.click("Update the status: Harbour Light")
  expect tab.value("Day of your screening, if you know it") == "2027-04-15"
  tab.click("Cancel")
  tab.click("Dates")
  expect tab.texts(css("[data-topic=screening] time"))[0] == "15 Apr 2027"
}

test "a confirmed screening that's still to come is listed, but not as one that has been shown" {
  tab = open_entries()
  record_entry(tab, "Harbour Light", "Confirmed", is_costly: true)
  expect tab.texts(within("Copper Sky", "dt")).last() == "Earlier screenings"
  expect tab.texts(within("Copper Sky", ".history p"))[2].starts_with("Harbour Light:")
  expect not tab.texts(within("Copper Sky", ".paper"))[0].lower_ascii().contains("shown")
}
