import test_tabs { BrowserTab, css, open_tab }
import ../helpers { clock_on, record_entry }

with test_tabs
with Clock = clock_on("2027-01-09")

test "a first visit shows the example film and what's left of its world premiere" {
  tab = open_tab("/")
  expect tab.texts(css("h1")) == ["The Salt Year"]
  expect tab.texts(css(".credits")) == ["Niamh Okafor · Ireland · 2026 · 14 min 32 s"]
  expect tab.texts(css(".tally")) == ["yours to claim at 6 of 7 festivals"]
  expect tab.texts(css(".summary"))
    == ["1 festival is ruled out and 4 conflicts can still be avoided."]
}

test "each conflict shows its two events and its rule" {
  tab = open_tab("/")
  expect tab.texts(css("#conflicts > .groups .party strong"))
      .chunks(2)
      .map(pair => pair.join(" > "))
    == [
      "Graduation showcase > Premio Bora",
      "Harbour Light > Lanterne d’Or",
      "First Reel > Lanterne d’Or",
      "Lanterne d’Or > Long Night Shorts",
      "Release on my channel > Copper Sky",
    ]
  expect tab.texts(css(".settled .verb")) == ["rules out"]
  expect tab.texts(css(".settled .badge")) == ["Fact", "Pending"]
  expect tab.texts(css(".settled small"))
    == ["Degree show · Ireland · 10 Dec 2026", "Festival screening · Italy · 19 Aug 2027"]
  expect tab.has_text(
    css(".settled .rule"),
    "Premio Bora requires the world premiere, and counts earlier degree shows anywhere in the world.",
  )
}

test "the chart lists the season in order, with the premiere for each festival" {
  tab = open_tab("/")
  expect tab.texts(css(".lane strong")) == [
    "Cast and crew night",
    "Graduation showcase",
    "Harbour Light",
    "First Reel",
    "Lanterne d’Or",
    "Long Night Shorts",
    "Release on my channel",
    "Copper Sky",
    "Premio Bora",
    "Paper Crane Week",
  ]
  expect tab.texts(css(".lane:not(.own) small")) == [
    "World premiere", "World premiere", "World premiere", "World premiere", "World premiere",
    "Ruled out", "World premiere",
  ]
  expect tab.texts(css(".lane.own small"))
    == ["Private screening", "Degree show", "Open online release, only an idea"]
}

test "the chart's bars are at their dates, and its arrows join the events in conflict" {
  tab = open_tab("/")
  track = tab.bounding_boxes(css(".track"))[0]
  bars = tab.bounding_boxes(css(".track .run"))

  // Lanterne d’Or opens on day 130 of the 258 that the chart spans.
  (harbour, lanterne) = (bars[0], bars[2])
  expect (lanterne.x - track.x - track.width * (0.08 + 0.9 * 130.0 / 258.0)).abs() < 1.0
  answer = tab.bounding_boxes(css(".track .answer"))[2]
  expect (answer.x + answer.width - track.x - track.width * (0.08 + 0.9 * 90.0 / 258.0)).abs() < 1.0

  // The online release is planned for day 190, and First Reel's early deadline is on day 12.
  for (mark, day) in [
    (tab.bounding_boxes(css(".track .dot"))[2], 190.0),
    (tab.bounding_boxes(css(".track .deadline"))[0], 12.0),
  ] {
    expect (mark.x + mark.width / 2.0 - track.x - track.width * (0.08 + 0.9 * day / 258.0)).abs()
      < 1.0
  }

  expect tab.count(css(".arrow")) == 5 and tab.count(css(".arrow.settled")) == 1
  arrow = tab.bounding_boxes(css(".arrow"))[1]
  expect (arrow.x - harbour.x).abs() < 1.0 and harbour.y < arrow.y < harbour.y + harbour.height
  expect lanterne.x < arrow.x + arrow.width < lanterne.x + lanterne.width
  expect 0.0 < lanterne.y - arrow.y - arrow.height < 10.0
}

test "each acceptance is listed with what it rules out" {
  tab = open_tab("/")
  expect tab.texts(css("#trade-offs tbody strong")) == [
    "Harbour Light", "First Reel", "Lanterne d’Or", "Long Night Shorts", "Copper Sky",
    "Paper Crane Week",
  ]
  expect tab.texts(css("#trade-offs tbody td"))[1..3] == ["13 Apr 2027", "National premiere"]
  expect tab.texts(css("#trade-offs tbody span:is(.danger, .muted)")) == [
    "Lanterne d’Or",
    "Lanterne d’Or",
    "Harbour Light, First Reel and Long Night Shorts",
    "Lanterne d’Or",
    "Release on my channel",
    "Nothing",
  ]
}

test "supposing a yes shows its cost, and saves nothing" {
  tab = open_tab("/")
  tab.click("Suppose yes to Harbour Light")
  expect tab.texts(css(".lane:not(.own) small")) == [
    "Confirmed · World premiere",
    "International premiere",
    "Ruled out",
    "International premiere",
    "International premiere",
    "Ruled out",
    "International premiere",
  ]
  expect tab.texts(css(".outcome li strong")) == ["Harbour Light rules out Lanterne d’Or."]
  expect tab.texts(css(".outcome li small")) == [
    "Lanterne d’Or requires the world premiere, and counts earlier festival screenings anywhere in the world.",
  ]
  expect tab.count(css(".outcome li")) == 6
  expect tab.texts(css(".outcome li"))[5]
    == "Of the festivals that you haven’t chosen, this costs a premiere at Open Window, Ironworks, Cortos del Faro and Harmattan Shorts."
  expect tab.is_visible("Copper Sky drops to the international premiere.")
  expect tab.stored_keys(:local) == []

  tab.click("Stop supposing")
  expect not tab.is_checked("Suppose yes to Harbour Light") and tab.count(css(".outcome li")) == 0
}

test "supposing a later yes shows which earlier invitations would have to be turned down" {
  tab = open_tab("/")
  tab.click("Suppose yes to Lanterne d’Or")
  expect tab.texts(css(".lane:not(.own) small"))[..4]
    == ["Must be turned down", "Must be turned down", "Confirmed · World premiere", "Ruled out"]

  tab.click("Suppose yes to First Reel")
  expect tab.is_visible("First Reel breaks your agreement with Lanterne d’Or.")
  tab.click("Suppose yes to Lanterne d’Or")
  expect tab.texts(css(".outcome h3")) == ["If you say yes to First Reel"]

  // Long Night Shorts doesn't count student festivals.
  expect tab.texts(css(".lane:not(.own) small"))[3] == "World premiere"
}

test "the first screen gives the next choice" {
  tab = open_tab("/")
  expect tab.texts(css(".next-choice h3")) == ["18 Mar 2027"]
  expect tab.has_text(
    css(".next-choice"),
    "Answer Harbour Light, if it invites you. A yes gives up Lanterne d’Or",
  )
  tab.click("See all the dates →")
  expect tab.is_visible("You may have to choose 4 times.")
}

test "an empty season says where to begin" {
  tab = open_tab("/")
  tab.click("Start with my film")
  tab.click("Season")
  expect tab.count(css(".reminders li")) == 1
  tab.click("Choose festivals")
  tab.click("Enter Ironworks")
  tab.click("Season")
  expect tab.texts(css(".tally")) == ["yours to claim at 1 of 1 festival"]
  expect tab.is_visible("No screening, past or possible, rules out a festival that you’ve chosen.")
}

test "the world premiere doesn't go to a confirmed festival where it has been spent" {
  tab = open_tab("/")
  record_entry(tab, "Lanterne d’Or", "Confirmed")
  record_entry(tab, "Paper Crane Week", "Confirmed")
  tab.click("Season")
  expect tab.texts(css(".tally")) == ["goes to Lanterne d’Or"]
  expect tab.texts(css(".lane[data-verdict=confirmed] small"))
    == ["Confirmed · World premiere", "Confirmed · Asian premiere"]
  expect tab.texts(css(".settled .verb")).count(it => it == "would break your agreement with") == 2
}

test "a yes doesn't cost a festival that has turned the film down" {
  tab = open_tab("/")
  record_entry(tab, "Lanterne d’Or", "Not selected")
  tab.click("Season")
  expect tab.texts(css("#trade-offs tbody td")).chunks(4).map(row => "{row[0]}, {row[2]}: {row[3]}")
    == [
      "Harbour Light, National premiere: Nothing",
      "First Reel, No premiere: Nothing",
      "Long Night Shorts, International premiere: Nothing",
      "Copper Sky, North American premiere: Release on my channel",
      "Paper Crane Week, Asian premiere: Nothing",
    ]
  expect tab.texts(css(".tally")) == ["yours to claim at 5 of 6 festivals"]
  expect tab.texts(css(".conflict .badge")) == ["Fact", "Pending", "Idea", "Pending"]
}

test "one public screening spends the world premiere everywhere, and no conflict is hidden" {
  tab = open_tab("/")
  tab.click("Film")
  tab.click("Add a screening")
  tab.type("Date", "2026-12-12")
  tab.click("Save anyway")
  tab.click("Season")
  expect tab.texts(css(".spent .tally")) == ["spent at all your festivals"]
  tab.click("9 more with a festival that’s already ruled out")
  expect tab.texts(css("#conflicts > details .party strong"))
      .chunks(2)
      .map(pair => pair.join(" > "))
    == [
      "Harbour Light > Lanterne d’Or",
      "First Reel > Lanterne d’Or",
      "Harbour Light > Premio Bora",
      "First Reel > Premio Bora",
      "Lanterne d’Or > Premio Bora",
      "Long Night Shorts > Premio Bora",
      "Release on my channel > Premio Bora",
      "Copper Sky > Premio Bora",
      "Lanterne d’Or > Long Night Shorts",
    ]
}

fn groups(tab: BrowserTab) -> List<Text> { tab.texts(css("#conflicts > .groups summary")) }

test "conflicts are grouped by whose rule it is, with ruled-out festivals first" {
  tab = open_tab("/")
  expect groups(tab) == [
    "Premio Bora 1 conflict Ruled out",
    "Lanterne d’Or 2 conflicts",
    "Long Night Shorts 1 conflict",
    "Copper Sky 1 conflict",
  ]
  expect tab.texts(css(".conflict")).size == 5

  tab.click("Record an exception: Premio Bora will overlook Graduation showcase")
  expect groups(tab) == [
    "Lanterne d’Or 2 conflicts",
    "Long Night Shorts 1 conflict",
    "Copper Sky 1 conflict",
    "Premio Bora 6 conflicts",
  ]
  expect tab.texts(css(".conflict")).size == 10
}

test "groups start folded with thirteen live conflicts, and stay as she leaves them" {
  tab = open_tab("/")
  tab.click("Record an exception: Premio Bora will overlook Graduation showcase")
  tab.click("Festivals")
  tab.click("Enter Open Window")
  tab.click("Season")
  expect tab.texts(css(".conflict")).size == 12

  tab.click("Festivals")
  tab.click("Enter Ironworks")
  tab.click("Season")
  tab.click(css(".group summary", showing: "Premio Bora"))
  tab.click("Record an exception: Premio Bora will overlook Ironworks")
  expect tab.texts(css(".conflict")).size == 7
  tab.click("Film")
  tab.click("Season")
  expect groups(tab) == [
    "Lanterne d’Or 2 conflicts",
    "Long Night Shorts 1 conflict",
    "Ironworks 1 conflict",
    "Copper Sky 2 conflicts",
    "Premio Bora 7 conflicts",
  ]
  expect tab.texts(css(".conflict")).size == 0

  tab.click(css(".group summary", showing: "Lanterne d’Or"))
  tab.click("Record an exception: Lanterne d’Or will overlook First Reel")
  expect tab.texts(css(".conflict strong")) == ["Harbour Light", "Lanterne d’Or"]
}
