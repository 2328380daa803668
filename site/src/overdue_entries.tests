// What she's told about an entry whose news or answer is overdue, when more is wrong with it.
import test_tabs { BrowserTab, css }
import ./helpers {
  clock_on, come_back, conflicts_with, keep_example, record_entry, reminders_about,
}

with test_tabs
with Clock = clock_on("2027-01-09")

// The screens that tell her to withdraw from this festival, or to turn any down.
fn screens_that_advise_withdrawing(tab: BrowserTab, name: Str) -> List<Text> {
  var found = List<Text>()
  for screen in ["Film", "Festivals", "Dates", "Entries", "Season"] {
    tab.click(screen)
    shown = tab.screen()
    if shown.contains("Withdraw from {name}") or shown.contains("turned down") {
      found.push(screen)
    }
  }

  found
}

const answer_harbour_light =
  "Your answer to Harbour Light was due on 18 Mar 2027. If you said yes, mark it as confirmed."

const spoils_lanterne = "Harbour Light would break your agreement with Lanterne d’Or. Lanterne d’Or requires the world premiere, and counts earlier festival screenings anywhere in the world."

test "an overdue answer that would break an agreement is asked about until she records it" {
  set_time_limit(120s)
  var tab = keep_example()
  tab.click("Festivals")
  tab.click("Enter First Reel")
  tab.click("Enter Long Night Shorts")
  tab = come_back(tab, "2027-03-09")
  record_entry(tab, "Harbour Light", "Invited, not answered yet")
  tab = come_back(tab, "2027-03-31")
  record_entry(tab, "Lanterne d’Or", "Confirmed")
  for date in ["2027-03-31", "2027-04-12"] {
    tab = come_back(tab, date)
    expect reminders_about(tab, "Harbour Light") == [
      answer_harbour_light,
      "Withdraw from Harbour Light, or ask Lanterne d’Or for an exception. {spoils_lanterne}",
    ]
  }

  expect screens_that_advise_withdrawing(tab, "Harbour Light")
    == ["Festivals", "Dates", "Entries", "Season"]

  // Harbour Light runs from 13 to 18 April.
  for date in ["2027-04-13", "2027-04-20"] {
    tab = come_back(tab, date)
    expect reminders_about(tab, "Harbour Light")
      == [answer_harbour_light, "Harbour Light may already have shown the film. {spoils_lanterne}"]
    expect screens_that_advise_withdrawing(tab, "Harbour Light") == []
    expect tab.texts(css(".lane[data-verdict=would_spoil] small")) == ["May have screened"]
    expect conflicts_with(tab, "Lanterne d’Or") == ["Harbour Light: requires the world premiere"]
  }

  record_entry(tab, "Harbour Light", "Confirmed")
  expect reminders_about(tab, "was due") == []
  expect reminders_about(tab, "was offered") == [
    "Lanterne d’Or was offered the world premiere, but it counts Harbour Light as earlier. Tell them that you can claim the international premiere.",
  ]
}

// The first sentence of each reminder about Premio Bora, which the showcase goes on ruling out.
fn about_bora(tab: BrowserTab) -> List<Text> {
  expect conflicts_with(tab, "Premio Bora") == ["Graduation showcase: requires the world premiere"]
  reminders_about(tab, "Premio Bora").map(it => Text(it.cut('.').0))
}

test "an entry that's ruled out is asked about once its news or its answer is overdue" {
  set_time_limit(120s)
  withdraw: Text = "Withdraw from Premio Bora, or ask Premio Bora for an exception"
  answer: Text = "Your answer to Premio Bora was due on 12 Jul 2027"
  var tab = keep_example()
  record_entry(tab, "Premio Bora", "Sent, waiting to hear")
  tab = come_back(tab, "2027-07-04")
  expect about_bora(tab) == [withdraw]
  tab = come_back(tab, "2027-07-05")
  expect about_bora(tab) == ["Premio Bora was due to send its news on 4 Jul 2027", withdraw]

  record_entry(tab, "Premio Bora", "Invited, not answered yet")
  tab = come_back(tab, "2027-07-12")
  expect about_bora(tab) == [withdraw]
  tab = come_back(tab, "2027-07-13")
  expect about_bora(tab) == [answer, withdraw]
  tab = come_back(tab, "2027-08-19")
  expect about_bora(tab) == [answer, "Premio Bora may already have shown the film"]
  expect screens_that_advise_withdrawing(tab, "Premio Bora") == []
}

test "overdue news is asked about even if the film has become too long" {
  var tab = keep_example()
  tab.click("Film")
  tab.type("Minutes", "21")
  tab.press("enter")
  tab = come_back(tab, "2027-03-09")
  expect reminders_about(tab, "Harbour Light") == [
    "Harbour Light was due to send its news on 8 Mar 2027. Update the entry once you’ve heard.",
    "Withdraw from Harbour Light, or ask Harbour Light for an exception. The limit is 20 min, and the film runs 21 min 32 s.",
  ]
}
