// A festival agrees to overlook one event.
import test_tabs { BrowserTab, css, open_tab }
import ./helpers {
  carry_to_another_browser, clock_on, conflicts_with, cost_of, keep_example, paid_and_due,
  record_entry, record_exception, reminders_about, save_form, texts_for,
}

with test_tabs
with Clock = clock_on("2027-01-09")

const release = "Release on my channel"

fn verdict_of(tab: BrowserTab, name: Str) -> Text {
  texts_for(tab, "Festivals", name, ".verdict strong")[0]
}

fn exceptions_of(tab: BrowserTab, name: Str) -> List<Text> {
  texts_for(tab, "Festivals", name, ".exceptions b")
}

fn expect_bora_to_overlook_the_showcase(tab: BrowserTab) {
  expect verdict_of(tab, "Premio Bora") == "You can claim the international premiere"
  expect exceptions_of(tab, "Premio Bora") == ["Graduation showcase"]
  expect paid_and_due(tab) == ["€47.00", "€107.00"]
  expect texts_for(tab, "Entries", "Premio Bora", ".declaration")[0]
    .contains("this screening would be the international premiere and the national premiere of")
  expect texts_for(tab, "Entries", "Premio Bora", ".history p")[1]
    == "Graduation showcase: Degree show · Ireland · 10 Dec 2026 (counts under your rules, but you have made an exception for it)"
  expect cost_of(tab, "Premio Bora") == [
    "Harbour Light, First Reel, Lanterne d’Or, Long Night Shorts, Release on my channel and Copper Sky",
  ]
}

test "an exception reopens a festival, through a reload and a backup, until it's taken back" {
  tab = keep_example()
  expect paid_and_due(tab) == ["€47.00", "€67.00"]
  record_exception(tab, "Premio Bora", "Graduation showcase")
  expect tab.is_visible(
    "Premio Bora will overlook Graduation showcase. You can take that back on its card, under Festivals."
  )
  expect_bora_to_overlook_the_showcase(tab)
  tab.reload()
  expect_bora_to_overlook_the_showcase(tab)

  expect_bora_to_overlook_the_showcase(carry_to_another_browser(tab))

  tab.click("Festivals")
  tab.click("Take back Premio Bora’s exception for Graduation showcase")
  expect verdict_of(tab, "Premio Bora") == "Ruled out" and exceptions_of(tab, "Premio Bora") == []
  expect paid_and_due(tab) == ["€47.00", "€67.00"]
  tab.click("Undo")
  expect paid_and_due(tab) == ["€47.00", "€107.00"]
}

test "an exception ends the advice to withdraw, but not the correction or any other conflict" {
  tab = keep_example()
  record_entry(tab, "Harbour Light", "Confirmed")
  record_entry(tab, "Lanterne d’Or", "Confirmed")
  expect reminders_about(tab, "Withdraw from Lanterne d’Or").size == 1
  record_exception(tab, "Lanterne d’Or", "Harbour Light")
  expect reminders_about(tab, "Lanterne d’Or") == [
    "Lanterne d’Or was offered the world premiere, but it counts Harbour Light as earlier. Tell them that you can claim the international premiere.",
  ]
  expect tab.texts(css(".tally")) == ["goes to Harbour Light"]

  record_entry(tab, "Lanterne d’Or", "Confirmed", told: "International premiere")
  expect reminders_about(tab, "Lanterne d’Or") == []
  expect conflicts_with(tab, "Lanterne d’Or") == ["First Reel: requires the world premiere"]
  expect conflicts_with(tab, "Long Night Shorts")
    == ["Lanterne d’Or: requires the international premiere"]
  expect verdict_of(tab, "Long Night Shorts") == "Ruled out"
}

test "an excused idea costs nothing, and brings no choice" {
  tab = keep_example()
  record_exception(tab, "Copper Sky", release)
  expect cost_of(tab, "Copper Sky") == ["Nothing"]
  tab.click("Dates")
  expect tab.texts(css(".item[data-topic=answer]", showing: "Copper Sky"))
    == ["24 Jun 2027 in 166 days Answer Copper Sky, if it invites you"]
}

test "an exception outlasts a new name and status, but not a new day or a removal" {
  tab = keep_example()
  record_exception(tab, "Copper Sky", release)
  tab.click("Film")
  tab.click("Edit {release}")
  tab.type("Name", "Upload")
  tab.click("It has happened, or is confirmed")
  expect not tab.has_text(css(".preview"), "will be dropped")
  save_form(tab)
  expect exceptions_of(tab, "Copper Sky") == ["Upload"]
  expect verdict_of(tab, "Copper Sky") == "No premiere, by exception"
  expect texts_for(tab, "Entries", "Copper Sky", ".declaration")
    == ["“The Salt Year” is not offered as a premiere of any kind."]

  tab.click("Film")
  tab.click("Edit Upload")
  tab.type("Date", "2027-07-17")
  expect tab.texts(css(".preview li"))[0]
    == "The exception that Copper Sky made for Upload will be dropped, since it was for that event as it stood."
  expect tab.texts(css(".preview strong")) == ["Upload rules out Copper Sky."]
  tab.click("Save anyway")
  expect verdict_of(tab, "Copper Sky") == "Ruled out"
  tab.click("Undo")
  expect texts_for(tab, "Festivals", "Copper Sky", ".exceptions small")
    == ["Open online release · Worldwide · 18 Jul 2027"]

  tab.click("Film")
  tab.click("Remove Upload")
  tab.click("Add a screening")
  tab.type("Kind", "Open online release")
  tab.type("Name", "Upload")
  tab.type("Date", "2027-07-18")
  tab.click("Save anyway")
  expect verdict_of(tab, "Copper Sky") == "Ruled out" and exceptions_of(tab, "Copper Sky") == []
}

test "a festival's form says that an exception for it will be dropped" {
  tab = keep_example()
  record_exception(tab, "Lanterne d’Or", "First Reel")
  tab.click("Festivals")
  tab.click("Edit First Reel")
  tab.type("Opens", "2027-05-02")
  expect tab.has_text(
    css(".preview"),
    "The exception that Lanterne d’Or made for First Reel will be dropped",
  )
  save_form(tab)
  expect exceptions_of(tab, "Lanterne d’Or") == []
}

test "two tabs keep each other's exceptions, and an open form doesn't erase one" {
  (first, second) = (keep_example(), open_tab("/"))
  first.click("Festivals")
  first.click("Edit Lanterne d’Or")
  first.type("City", "Paris")
  record_exception(second, "Lanterne d’Or", "First Reel")
  save_form(first)
  record_exception(first, "Lanterne d’Or", "Harbour Light")
  expect exceptions_of(second, "Lanterne d’Or") == ["Harbour Light", "First Reel"]
}

test "a conflict's letter asks the festival whose rule it is, and copying it changes nothing" {
  tab = keep_example()
  saved = tab.stored(:local, "entry-pack")
  tab.click("Write a letter to Lanterne d’Or about Harbour Light")
  tab.click("Copy the letter")
  expect tab.is_visible("Copied the letter.")
  expect tab.copied() == """
    Dear Lanterne d’Or,

    I am writing to ask for an exception for my film “The Salt Year”.

    It concerns Harbour Light (Festival screening · Ireland · 13 Apr 2027 to 18 Apr 2027). It isn’t confirmed.

    The rule is this: Lanterne d’Or requires the world premiere, and counts earlier festival screenings anywhere in the world.

    If it goes ahead, the best that I could offer you is the international premiere. Would you be willing to overlook Harbour Light?

    Yours sincerely,
    Niamh Okafor
    """
  tab.click("Close")

  tab.click("Write a letter to Copper Sky about {release}")
  expect tab.has_text(css(".letter"), "If it goes ahead, no premiere would be left to offer you.")
  tab.click("Copy the letter")
  expect saved is not none and tab.stored(:local, "entry-pack") == saved
}
