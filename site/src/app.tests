// A page test's clock starts on 1 March 2027, so the example's dates are counted from then.
import test_tabs { css, open_tab }

with test_tabs

test "a first visit shows the example film and what's left of its world premiere" {
  tab = open_tab("/")
  expect tab.texts(css("h1")) == ["The Salt Year"]
  expect tab.texts(css(".credits")) == ["Niamh Okafor · Ireland · 2026 · 14 min 32 s"]
  expect tab.texts(css(".tally")) == ["yours to claim at 6 of 7 festivals"]
  expect tab.texts(css(".summary"))
    == ["1 festival is ruled out and 4 conflicts can still be avoided."]
}

test "each conflict shows its two events and its rule" {
  tab = open_tab("/")
  expect tab.texts(css("#conflicts > ul .party strong")).chunks(2).map(pair => pair.join(" > "))
    == [
      "Graduation showcase > Premio Bora",
      "Harbour Light > Lanterne d’Or",
      "First Reel > Lanterne d’Or",
      "Lanterne d’Or > Long Night Shorts",
      "Release on my channel > Copper Sky",
    ]
  expect tab.texts(css(".settled .verb")) == ["rules out"]
  expect tab.texts(css(".settled .badge")) == ["Fact", "Possible"]
  expect tab.texts(css(".settled small"))
    == ["Degree show · Ireland · 30 Jan 2027", "Festival screening · Italy · 9 Oct 2027"]
  expect tab.has_text(
    css(".settled .rule"),
    "Premio Bora requires the world premiere, and counts earlier degree shows anywhere in the world.",
  )
}
