// The warning in an entry's form that what she told the festival has to be corrected.
import test_tabs { BrowserTab, css }
import ../helpers {
  clock_on, fill_in_screening, keep_example, open_entry, reminders_about, save_form,
}

with test_tabs
with Clock = clock_on("2027-01-09")

const slot = "Day of your screening, if you know it"
const correction = "Lanterne d’Or was offered the world premiere, but it counts Cinema night as earlier. Tell them that you can claim the international premiere."

// Lanterne d’Or runs from 19 to 27 May.
fn with_a_screening_during_lanterne() -> BrowserTab {
  tab = keep_example()
  fill_in_screening(tab, "Cinema night", "Public screening", "Ireland", "2027-05-25")
  save_form(tab)
  tab
}

fn warnings(tab: BrowserTab) -> List<Text> { tab.texts(css("dialog .alert")) }

test "the warning goes by the day that's in the form, and not the one that's saved" {
  set_time_limit(120s)
  tab = with_a_screening_during_lanterne()
  open_entry(tab, "Lanterne d’Or")
  tab.type("Status", "Confirmed")
  expect tab.value("What you told them") == "world" and warnings(tab) == [correction]
  for (day, is_due) in [(25, true), (26, true), (24, false), (20, false)] {
    tab.type(slot, "2027-05-{day}")
    expect warnings(tab) == if is_due { [correction] } else { [] }
  }

  save_form(tab)
  expect reminders_about(tab, "was offered") == []
  open_entry(tab, "Lanterne d’Or")
  expect warnings(tab) == []
  tab.type(slot, "2027-05-26")
  expect warnings(tab) == [correction]
}
