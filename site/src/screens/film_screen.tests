import test_tabs { css, open_tab }
import ../helpers { clock_on }

with test_tabs
with Clock = clock_on("2027-01-09")

test "a film of her own starts empty, and is still there after a reload" {
  tab = open_tab("/")
  tab.click("Start with my film")
  expect tab.value("Title") == "" and not tab.is_visible("Start with my film")
  tab.type("Title", "Low Tide")
  tab.type("Director", "Ana Reis")
  tab.type("Minutes", "9")
  tab.type("Seconds", "5")
  tab.type("Completion date", "2027-02-01")
  tab.type("Country of production", "Portugal")
  tab.reload()
  expect tab.texts(css("h1")) == ["Low Tide"]
  expect tab.texts(css(".credits")) == ["Ana Reis · Portugal · 2027 · 9 min 5 s"]
  expect tab.texts(css(".summary")) == ["Choose some festivals to see what you can claim at each."]
  expect tab.count(css(".lane")) == 0
}

test "a length that makes no sense isn't saved" {
  tab = open_tab("/")
  tab.click("Film")
  tab.type("Seconds", "75")
  tab.type("Minutes", "-3")
  tab.click("Season")
  expect tab.has_text(css(".credits"), "14 min 32 s")
}

test "a length that isn't whole is turned down beside its field, until she mends it" {
  mistake = each("16:20", "15.5", "")
  (field, unit, most, length) =
    each(("Minutes", "minutes", 999, "16 min 32 s"), ("Seconds", "seconds", 59, "14 min 16 s"))
  (tab, other) = (open_tab("/"), open_tab("/"))
  tab.click("Film")
  tab.type(field, mistake)
  tab.focus("Title")
  message = "Give whole {unit}, from 0 to {most}. The length wasn’t changed."
  expect tab.texts(css("#{unit}-problem")) == [message] and tab.value(field) == mistake
  expect other.has_text(css(".credits"), "14 min 32 s") and tab.is_disabled("Undo")

  tab.type(field, "16")
  tab.focus("Title")
  expect not tab.is_visible(message) and other.has_text(css(".credits"), length)
}

test "a mistake in the length gives way to Undo" {
  tab = open_tab("/")
  tab.click("Film")
  tab.type("Minutes", "16")
  tab.press("enter")
  tab.type("Minutes", "16:20")
  tab.click("Undo")
  expect tab.value("Minutes") == "14" and not tab.screen().contains("wasn’t changed")
}

test "a longer cut is no longer eligible where it's over the limit" {
  tab = open_tab("/")
  tab.click("Film")
  tab.type("Minutes", "20")
  tab.click("Season")
  expect tab.texts(css("[data-verdict=ineligible] strong")) == ["Harbour Light", "Lanterne d’Or"]
}

test "Undo takes back a run of typing at once, and starting afresh too" {
  tab = open_tab("/")
  expect tab.is_disabled("Undo")
  tab.click("Start with my film")
  tab.type("Title", "Low")
  tab.type("Title", "Low Tide")
  tab.click("Undo")
  expect tab.value("Title") == ""
  tab.click("Undo")
  expect tab.value("Title") == "The Salt Year" and tab.is_disabled("Undo")
  tab.click("Redo")
  tab.click("Redo")
  expect tab.value("Title") == "Low Tide"
}

test "undoing a change of length doesn't wipe the title and the logline" {
  tab = open_tab("/")
  tab.click("Start with my film")
  tab.type("Title", "Low Tide")
  tab.type("Logline", "The sea goes out, and stays out.")
  tab.click("Festivals")
  tab.click("Film")
  tab.type("Minutes", "22")
  tab.click("Undo")
  expect ["Title", "Logline", "Minutes"].map(it => tab.value(it))
    == ["Low Tide", "The sea goes out, and stays out.", "0"]
}

test "each Undo takes back one field of the film, and leaves the others" {
  edits: List<(Text, Text)> = [
    ("Title", "Low Tide"),
    ("Director", "Ana Reis"),
    ("School", "Tagus"),
    ("Logline", "The sea goes out."),
    ("Minutes", "9"),
    ("Seconds", "5"),
    ("Completion date", "2027-02-01"),
    ("Country of production", "Portugal"),
  ]
  tab = open_tab("/")
  tab.click("Film")
  var earlier = List<List<Text>>()
  for (field, text) in if each(false, true) { edits.reversed() } else { copy edits } {
    earlier.push(edits.map(it => tab.value(it.0)))
    tab.type(field, text)
  }

  for values in reverse earlier {
    tab.click("Undo")
    expect edits.map(it => tab.value(it.0)) == values
  }

  expect tab.is_disabled("Undo")
}

test "two tabs keep each other's changes, and Undo can't erase them" {
  (first, second) = (open_tab("/"), open_tab("/"))
  first.click("Film")
  second.click("Film")
  first.type("Title", "Low Tide")
  second.type("Director", "Ana Reis")
  expect (first.value("Director"), second.value("Title")) == ("Ana Reis", "Low Tide")
  expect first.is_disabled("Undo")
}

test "each screening says which festivals count it" {
  tab = open_tab("/")
  tab.click("Film")
  expect tab.texts(css(".screening .details")) == [
    "Private screening for 60 · Ireland · 14 Nov 2026",
    "Degree show · Ireland · 10 Dec 2026",
    "Open online release · Worldwide · 18 Jul 2027",
  ]
  expect tab.texts(css(".screening:has(.badge) h3")) == ["Release on my channel"]
  expect tab.texts(css(".counted")) == [
    "It doesn’t count at any of your festivals.",
    "It counts at Premio Bora.",
    "It counts at Copper Sky and Premio Bora.",
  ]
}

test "an upload is warned of before it's saved, and Cancel leaves the premiere alone" {
  tab = open_tab("/")
  tab.click("Film")
  tab.click("Add a screening")
  tab.type("Kind", "Open online release")
  tab.type("Date", "2027-01-10")
  expect tab.texts(css(".preview strong")) == [
    "Open online release rules out Harbour Light.",
    "Open online release rules out Lanterne d’Or.",
    "Open online release rules out Long Night Shorts.",
    "Open online release rules out Copper Sky.",
  ]
  expect tab.is_visible("Save anyway")

  tab.type("Can be watched in", "Japan")
  expect tab.count(css(".preview strong")) == 2
  tab.type("Kind", "Password link")
  expect tab.is_visible(
    "This rules out none of your chosen festivals, and takes away none of your claims."
  ) and tab.is_visible("Save")
  tab.click("Cancel")
  expect tab.count(css(".screening")) == 3 and tab.is_disabled("Undo")
}

test "one more guest than a festival allows spends the premiere there" {
  tab = open_tab("/")
  tab.click("Film")
  tab.click("Edit Cast and crew night")
  tab.type("Audience", "100")
  expect tab.is_visible("Save")
  tab.type("Audience", "101")
  tab.click("Save anyway")
  expect tab.count(css(".screening")) == 3
  tab.click("Season")
  expect tab.texts(css("[data-verdict=ruled_out] strong")) == ["Lanterne d’Or", "Premio Bora"]
  expect tab.has_text(
    css("#conflicts"),
    "counts earlier private screenings for more than 100 people",
  )
}

test "a half-filled screening isn't saved, and nor is an idea whose day has passed" {
  tab = open_tab("/")
  tab.click("Film")
  tab.click("Add a screening")
  tab.click("Save")
  expect tab.is_visible("Give the date.")
  tab.type("Date", "2027-01-08")
  tab.click("It has happened, or is confirmed")
  tab.click("Save")
  expect tab.has_text(css("dialog [role=alert]"), "That day has passed.")
  tab.press("escape")
  tab.click("Drop them")
  tab.click("Add a screening")
  expect tab.value("Date") == "" and tab.count(css(".screening")) == 3
}

test "removing a screening gives the premiere back, until it's undone" {
  tab = open_tab("/")
  tab.click("Film")
  tab.click("Remove Graduation showcase")
  tab.click("Season")
  expect tab.texts(css(".tally")) == ["yours to claim at 7 of 7 festivals"]
  tab.click("Undo")
  expect tab.texts(css(".tally")) == ["yours to claim at 6 of 7 festivals"]
}

test "an upload is warned of even before she has chosen any festival" {
  tab = open_tab("/")
  tab.click("Start with my film")
  tab.type("Minutes", "12")
  tab.click("Add a screening")
  tab.type("Kind", "Open online release")
  tab.type("Date", "2027-01-10")

  // The film is too long for Ten Below anyway, and the last three don't count online releases.
  expect tab.texts(css(".preview li")) == [
    "Of the festivals that you haven’t chosen, this rules out Harbour Light, Lanterne d’Or, Long Night Shorts, Ironworks, Copper Sky and Premio Bora.",
    "Of the festivals that you haven’t chosen, this costs a premiere at First Reel and Open Window.",
  ]

  tab.click("Save")
  expect tab.texts(css(".counted:not(.success)")) == ["Choose festivals to see where it counts."]
}

test "moving a release to a day that's no safer doesn't get the all-clear" {
  tab = open_tab("/")
  tab.click("Film")
  tab.click("Edit Release on my channel")

  // Copper Sky closes on 8 August.
  tab.type("Date", "2027-08-08")
  expect tab.has_text(css(".preview"), "Release on my channel would rule out Copper Sky.")
  expect tab.count(css(".preview .success")) == 0
  tab.type("Date", "2027-08-09")
  expect tab.count(css(".preview li")) == 1 and tab.count(css(".preview .success")) == 1
}
