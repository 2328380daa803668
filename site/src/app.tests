import test_tabs { css, open_blank_tab, open_tab }
import ./helpers { carry_to_another_browser, clock_on }

with test_tabs
with Clock = clock_on("2027-01-09")

test "a backup carries the whole pack to another browser" {
  tab = open_tab("/")
  tab.click("Film")
  tab.type("Title", "Low Tide")
  tab.click("Remove Graduation showcase")
  phone = carry_to_another_browser(tab)
  phone.click("Season")
  expect phone.texts(css("h1")) == ["Low Tide"]
  expect phone.texts(css(".tally")) == ["yours to claim at 7 of 7 festivals"]
}

test "a file that isn't a backup changes nothing" {
  tab = open_tab("/")
  tab.click("Film")
  tab.add_file("notes.json", "application/json", "\{}".bytes)
  tab.type(css("input[type=file]"), "notes.json")
  expect tab.is_visible("That file isn’t a backup from this page, so nothing has changed.")
  expect tab.value("Title") == "The Salt Year"
}

test "her own work is only replaced after asking, even if it was typed over the example" {
  tab = open_tab("/")
  tab.click("Film")
  tab.type("Title", "Low Tide")
  tab.click("Start with my film")
  tab.click("Cancel")
  expect tab.value("Title") == "Low Tide"
  tab.reload()
  tab.click("Film")
  tab.click("Start a new film")
  tab.click("Replace it")
  expect tab.value("Title") == ""
}

test "a backup replaces saved work only after asking" {
  tab = open_tab("/")
  tab.click("Film")
  tab.click("Download a backup")
  tab.type("Title", "Low Tide")
  tab.add_file("pack.json", "application/json", tab.downloads()[0].body)
  tab.type(css("input[type=file]"), "pack.json")
  tab.click("Cancel")
  expect tab.value("Title") == "Low Tide"
  tab.type(css("input[type=file]"), "pack.json")
  tab.click("Replace it")
  expect tab.value("Title") == "The Salt Year"
}

test "a damaged save is reported, and isn't passed off as the example" {
  tab = open_tab("/")
  tab.store(:local, "entry-pack", "not a pack")
  tab.reload()
  expect tab.has_text(css("main > [role=alert]"), "couldn’t be read")
}

test "a status can't be saved for a festival that another tab has just dropped" {
  (first, second) = (open_tab("/"), open_tab("/"))
  first.click("Entries")
  first.click("Mark as sent: Copper Sky")
  second.click("Festivals")
  second.click("Remove Copper Sky")
  expect first.count(css("dialog")) == 0 and first.count(css(".entry")) == 6
}

test "a screening's form that was left open doesn't overwrite what another tab has added" {
  (first, second) = (open_tab("/"), open_tab("/"))
  first.click("Film")
  first.click("Edit Release on my channel")
  second.click("Film")
  second.click("Remove Release on my channel")
  second.click("Add a screening")
  second.type("Name", "Pub night")
  second.type("Date", "2026-12-13")
  second.click("Save anyway")
  first.click("Save")
  expect second.texts(css(".screening h3"))
    == ["Cast and crew night", "Graduation showcase", "Pub night", "Release on my channel"]
}

test "a festival's form that was left open doesn't undo another tab's change to its rule" {
  (first, second) = (open_tab("/"), open_tab("/"))
  first.click("Festivals")
  first.click("Edit Ironworks")
  first.type("Name", "Ironworks North")
  second.click("Festivals")
  second.click("Edit Ironworks")
  second.type("Requires", "World premiere")
  second.click("Save")
  first.click("Save")
  expect second.texts(css("article[aria-label^='Ironworks'] dd:first-of-type"))
    == ["World premiere", "National premiere"]
}

test "an entry's form that was left open doesn't take back another tab's confirmation" {
  (first, second) = (open_tab("/"), open_tab("/"))
  for tab in [first, second] {
    tab.click("Entries")
    tab.click("Update the status: Harbour Light")
  }

  second.type("Status", "Confirmed")
  second.click("Save anyway")
  first.click("Save")
  expect second.texts(css(".progress"))[0] == "Confirmed"
}

test "every screen fits a phone" {
  tab = open_blank_tab()
  tab.resize(360, 740)
  tab.visit("/")
  for section in Section.all {
    tab.click(section.label)
    expect not tab.overflows_horizontally(css("html"))
  }
}

test "no run of clicks and typing breaks the page" {
  set_time_limit(120s)
  tab = open_tab("/")
  tab.click(each(Section.all).label)
  tab.run_random_steps(40)
}

// The button that opens each form for a record of the example, and the screen that it's on.
fn forms_for(name: Str) -> List<(Text, Text)> {
  if name is "Graduation showcase" | "Release on my channel" { return [("Film", "Edit {name}")] }
  label = if name is "Harbour Light" | "Lanterne d’Or" {
    "Update the status"
  } else {
    "Mark as sent"
  }

  [("Festivals", "Edit {name}"), ("Entries", "{label}: {name}")]
}

test "each form names every conflict that its record is in, however old" {
  set_time_limit(120s)
  tab = open_tab("/")
  pairs = tab.texts(css("#conflicts > .groups .party strong")).chunks(2).map(it => (it[0], it[1]))
  verbs = tab.texts(css("#conflicts > .groups .verb"))
  expect pairs.size == 5
  for i, (earlier, later) in pairs {
    for (screen, opener) in forms_for(earlier) + forms_for(later) {
      tab.click(screen)
      tab.click(opener)
      expect tab.has_text(css("dialog"), "{earlier} {verbs[i]} {later}.")
      tab.click("Cancel")
    }
  }
}
