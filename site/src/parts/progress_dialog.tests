// The warning in an entry's form that what she told the festival has to be corrected.
import test_tabs { BrowserTab, css }
import ../helpers {
  clock_on, fill_in_screening, keep_example, open_entry, reminders_about, save_form,
}

with test_tabs
with Clock = clock_on("2027-01-09")

const slot = "Day of your screening, if you know it"
const correction = "Lanterne d’Or was offered the world premiere, but it counts Cinema night as earlier. Tell them that you can claim the international premiere."

// Lanterne d’Or runs from 19 to 27 May.
fn with_a_screening_during_lanterne() -> BrowserTab {
  tab = keep_example()
  fill_in_screening(tab, "Cinema night", "Public screening", "Ireland", "2027-05-25")
  save_form(tab)
  tab
}

fn warnings(tab: BrowserTab) -> List<Text> { tab.texts(css("dialog .alert")) }

test "the warning goes by the day that's in the form, and not the one that's saved" {
  set_time_limit(120s)
  tab = with_a_screening_during_lanterne()
  open_entry(tab, "Lanterne d’Or")
  tab.type("Status", "Confirmed")
  expect tab.value("What you told them") == "world" and warnings(tab) == [correction]
  for (day, is_due) in [(25, true), (26, true), (24, false), (20, false)] {
    tab.type(slot, "2027-05-{day}")
    expect warnings(tab) == if is_due { [correction] } else { [] }
  }

  save_form(tab)
  expect reminders_about(tab, "was offered") == []
  open_entry(tab, "Lanterne d’Or")
  expect warnings(tab) == []
  tab.type(slot, "2027-05-26")
  expect warnings(tab) == [correction]
}

// Each status, with a day for her screening. A day outside the festival can't be saved.
const fillings: List<(Text, Text)> = [
  ("Not sent yet", ""),
  ("Sent, waiting to hear", ""),
  ("Invited, not answered yet", ""),
  ("Confirmed", ""),
  ("Confirmed", "2027-05-24"),
  ("Confirmed", "2027-05-25"),
  ("Confirmed", "2027-05-28"),
  ("Not selected", ""),
  ("Withdrawn or declined", ""),
]

fn fill_in(tab: BrowserTab, filling: (Text, Text), told: Str) {
  (status, day) = filling
  open_entry(tab, "Lanterne d’Or")
  tab.type("What you told them", told)
  tab.type("Status", status)
  if status == "Confirmed" { tab.type(slot, day) }
}

test "whatever is saved and however the form is filled in, it warns of just what saving brings" {
  set_time_limit(5m)
  (saved, told) = (each(fillings[1], fillings[4]), each("World premiere", "International premiere"))
  tab = with_a_screening_during_lanterne()
  for filling in fillings {
    fill_in(tab, saved, told)
    save_form(tab)
    fill_in(tab, filling, told)
    warned = warnings(tab)
    save_form(tab)
    if tab.count(css("dialog")) > 0 {
      expect warned == []
      tab.click("Cancel")
    } else {
      expect warned == reminders_about(tab, "Lanterne d’Or was offered")
    }

    if filling.0 == "Not sent yet" { tab.click("Undo") }
  }
}
