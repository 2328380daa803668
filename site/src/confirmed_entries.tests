// What she's told once a festival is confirmed, and something then stands in its way.
import test_tabs { BrowserTab, css }
import ./helpers { clock_on, come_back, keep_example, reminders_about }

with test_tabs
with Clock = clock_on("2027-01-09")

fn record(tab: BrowserTab, name: Str, status: Str, slot: Str? = none) {
  tab.click("Entries")
  tab.click("Update the status: {name}")
  tab.type("Status", status)
  if slot is some(day) { tab.type("Day of your screening, if you know it", day) }
  tab.click(css("dialog footer button:last-child"))
}

test "she isn't told to withdraw from a festival that has closed" {
  var tab = keep_example()
  record(tab, "Harbour Light", "Confirmed")
  record(tab, "Lanterne d’Or", "Confirmed")
  tab = come_back(tab, "2027-05-18")
  expect reminders_about(tab, "Withdraw from Lanterne d’Or").size == 1
  tab = come_back(tab, "2027-05-28")
  expect reminders_about(tab, "Withdraw from Lanterne d’Or") == []
}
