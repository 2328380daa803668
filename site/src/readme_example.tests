// The example in README.md, which has to work as it's written there on any day.
import test_tabs { css, open_tab }
import ./helpers { clock_on, come_back, texts_for }
import ./rules/helpers as rules { day, shifted }
import ./rules/words

with test_tabs
with Clock = clock_on("2027-01-09")

test "it goes from what a yes would cost to a prepared entry, whenever the page is first opened" {
  set_time_limit(120s)
  date = each("2027-03-01", "2028-02-29", "2030-12-31")
  tab = come_back(open_tab("/"), date)
  costs = [
    "Harbour Light rules out Lanterne d’Or.",
    "Long Night Shorts drops to the international premiere.",
  ]
  tab.click("Suppose yes to Harbour Light")
  expect costs.all(it => tab.has_text(css(".outcome"), it)) and tab.stored_keys(:local) == []
  expect texts_for(tab, "Entries", "Long Night Shorts", ".claim") == ["World premiere"]

  tab.click("Update the status: Harbour Light")
  tab.type("Status", "Confirmed")
  expect costs.all(it => tab.has_text(css(".preview"), it))
  tab.click("Save anyway")

  tab.click("Copy the entry for Long Night Shorts")
  copied = tab.copied() else panic("the entry should be copied")
  for part in [
    "this screening would be the international premiere",
    "- Harbour Light: Festival screening · Ireland · {words.date(shifted(day(date), 94))}",
    "Fee: €16.50 until",
  ] {
    expect copied.contains(part)
  }
}
