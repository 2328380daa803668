import test_tabs { BrowserTab, css, open_tab }

with test_tabs

fn open_entries() -> BrowserTab {
  tab = open_tab("/")
  tab.click("Entries")
  tab
}

fn on_sheet(name: Str, selector: Str) -> Text { css("article[aria-label='{name}'] {selector}") }

test "an entry is copied with its fee, its declaration and every earlier screening" {
  tab = open_entries()
  tab.click("Copy the entry for Long Night Shorts")
  expect tab.copied() == """
    Entry for Long Night Shorts

    Title: The Salt Year
    Director: Niamh Okafor
    School: Westquay School of Film
    Logline: A ferryman’s daughter keeps the last crossing running for one passenger.
    Country: Ireland
    Length: 14 min 32 s
    Completion: 21 Dec 2026
    Fee: €16.50 until 15 Apr 2027, with 25% off for students

    Premiere status
    As of 1 Mar 2027, and by your own definition, this screening would be the world premiere of “The Salt Year”. Earlier screenings are possible, but not confirmed. I will tell you if one changes this.

    Earlier screenings
    - Cast and crew night: Private screening for 60 · Ireland · 4 Jan 2027 (doesn’t count under your rules)
    - Graduation showcase: Degree show · Ireland · 30 Jan 2027 (doesn’t count under your rules)
    """
}

test "the notes say what puts each premiere at risk" {
  tab = open_entries()
  expect tab.texts(on_sheet("Long Night Shorts", ".ladder small")) == [
    "At risk from Harbour Light and Lanterne d’Or",
    "At risk from Lanterne d’Or",
    "At risk from Harbour Light and Lanterne d’Or",
    "Safe",
  ]
  expect tab.texts(on_sheet("Harbour Light", ".ladder strong"))
    == ["World premiere", "European premiere", "National premiere"]
}

test "no entry is prepared for a festival that's ruled out" {
  tab = open_entries()
  expect tab.texts(on_sheet("Premio Bora", ".why-not strong"))
    == ["Ruled out, so no entry is prepared."]
  expect tab.count(css(".entry")) == 7 and tab.count(css(".declaration")) == 6
}

test "an entry waits for the film to be described" {
  tab = open_tab("/")
  tab.click("Start with my film")
  tab.click("Entries")
  tab.click("Choose festivals")
  tab.click("Enter Ironworks")
  tab.click("Entries")
  expect tab.is_visible("This entry needs the film’s title, length and completion date.")
}

test "a printout has the entries, and none of her private notes" {
  tab = open_entries()
  expect tab.screen().contains("At risk from") and tab.is_visible("Premio Bora")
  tab.set_printing(true)
  expect tab.screen().split_text("by your own definition").list().size == 7
  expect not tab.screen().contains("At risk from") and not tab.is_visible("Premio Bora")
}
