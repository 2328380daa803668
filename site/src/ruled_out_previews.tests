// What a preview says of a festival that's ruled out already, and may yet make an exception.
import test_tabs { BrowserTab, css }
import ./helpers { clock_on, fill_in_screening, keep_example, open_entry, record_entry, save_form }

with test_tabs
with Clock = clock_on("2027-01-09")

const all_clear =
  "This rules out none of your chosen festivals, and takes away none of your claims."

fn preview(tab: BrowserTab) -> List<Text> { tab.texts(css(".preview li")) }

test "a screening that costs what's left there gets no all clear, and one that's smaller does" {
  tab = keep_example()
  record_entry(tab, "Premio Bora", "Sent, waiting to hear", told: "International premiere")
  fill_in_screening(tab, "Rome preview", "Private screening", "Italy", "2027-03-01")
  conflict: Text = "Rome preview rules out Premio Bora. Premio Bora requires the world premiere, and counts earlier private screenings for more than 80 people anywhere in the world."
  tab.type("Audience", "80")
  expect preview(tab) == [all_clear]
  for audience in ["81", "90"] {
    tab.type("Audience", audience)
    expect preview(tab)
      == ["No premiere would be left at Premio Bora, which is ruled out already.", conflict]
  }

  save_form(tab)
  tab.click("Edit Rome preview")
  expect preview(tab) == [conflict]
}

test "a switch, and the form that confirms a festival, both say what a yes costs there" {
  cost = "Premio Bora, which is ruled out already, drops to the national premiere."
  tab = keep_example()
  tab.click("Suppose yes to Lanterne d’Or")
  expect tab.is_visible(cost)
  open_entry(tab, "Lanterne d’Or")
  expect not preview(tab).has(cost)
  tab.type("Status", "Confirmed")
  expect preview(tab).has(cost)
}
