import test_tabs { BrowserTab, css, open_tab }
import ../helpers { clock_on, within }

with test_tabs
with Clock = clock_on("2027-01-09")

fn open_festivals() -> BrowserTab {
  tab = open_tab("/")
  tab.click("Festivals")
  tab
}

test "a card gives the festival's own rules, and this film's fee" {
  tab = open_festivals()
  expect tab.texts(within("Long Night Shorts", "dd")) == [
    "International premiere",
    "Earlier festival screenings, public screenings, open online releases and TV broadcasts",
    "Films of up to 25 min, completed since 13 Dec 2025",
    "€16.50 until 23 Feb 2027, with 25% off for students",
  ]
  expect tab.has_text(within("Lanterne d’Or", "dl"), "private screenings for more than 100 people")
}

test "a card says why a festival can't be entered, or what it would cost, before it's chosen" {
  tab = open_festivals()
  expect tab.texts(within("Ten Below", ".verdict > *"))
    == ["Not eligible", "The limit is 10 min, and the film runs 14 min 32 s."]
  expect tab.has_text(
    within("Premio Bora", ".verdict"),
    "Graduation showcase rules out Premio Bora.",
  )
  expect tab.texts(within("Open Window", ".verdict p"))
    == ["Saying yes would mean giving up Copper Sky."]
  expect tab.texts(within("Cortos del Faro", ".verdict p"))
    == ["It conflicts with nothing that’s still in your plans."]
}

test "choosing a festival brings in its conflicts, and dropping one takes them away" {
  tab = open_festivals()
  tab.click("Enter Open Window")
  expect tab.texts(within("Copper Sky", ".verdict p"))
    == ["Saying yes would mean giving up Open Window and Release on my channel."]
  tab.click("Enter First Reel")
  expect tab.has_text(css("hgroup"), "7 of 12 chosen.")
  expect tab.texts(within("Lanterne d’Or", ".verdict p"))
    == ["Saying yes would mean giving up Harbour Light and Long Night Shorts."]
}

test "changing what a festival counts changes what can be claimed there" {
  tab = open_festivals()
  tab.click("Edit Premio Bora")
  tab.click("Degree show")
  tab.click("Save")
  expect tab.texts(within("Premio Bora", ".verdict strong")) == ["You can claim the world premiere"]

  tab.click("Edit Harbour Light")
  tab.click("Private screening")
  tab.click("Save anyway")
  expect tab.texts(within("Harbour Light", ".verdict strong")) == ["Ruled out"]
  expect tab.texts(within("Harbour Light", ".badge")) == ["Sent, waiting to hear"]
}

test "a festival of her own is refused until it's complete, and is then checked like any other" {
  tab = open_festivals()
  tab.click("Add a festival")
  tab.click("Save")
  expect tab.is_visible("Give the festival a name.")
  tab.type("Name", "Attic Films")
  tab.type("Country", "Mexico")
  expect tab.is_visible("Give at least one deadline, with its fee.")
  tab.type("Regular deadline", "2027-02-09")
  tab.type("Regular fee, in euros", "7.5")
  for field in ["Invitations", "Answer by", "Opens", "Closes"] { tab.type(field, "2027-06-11") }
  tab.click("Save")
  expect tab.is_checked("Enter Attic Films")
  expect tab.texts(within("Attic Films", "dd"))[3] == "€7.50 until 9 Feb 2027"
  expect tab.texts(within("Attic Films", ".verdict p"))
    == ["Saying yes would mean giving up Long Night Shorts and Copper Sky."]

  tab.click("Remove Attic Films")
  expect tab.has_text(css("hgroup"), "7 of 12 chosen.")
}

test "a card offers the premiere of the festival's continent, and not the film's" {
  tab = open_tab("/")
  tab.click("Film")
  tab.click("Add a screening")
  tab.type("Date", "2026-12-12")
  tab.type("Country", "Ghana")
  expect tab.is_visible("Paper Crane Week drops to the Asian premiere.")
  tab.click("Save anyway")
  tab.click("Festivals")
  expect tab.texts(within("Paper Crane Week", ".verdict strong"))
    == ["You can claim the Asian premiere"]
  expect tab.texts(within("Paper Crane Week", "dd"))[0] == "Asian premiere"
  expect tab.texts(within("Harmattan Shorts", ".verdict p")) == [
    "Public screening rules out Harmattan Shorts. Harmattan Shorts requires the national premiere, and counts earlier public screenings in Ghana.",
  ]
}
