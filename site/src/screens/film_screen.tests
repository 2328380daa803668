import test_tabs { css, open_tab }

with test_tabs

test "a film of her own starts empty, and is still there after a reload" {
  tab = open_tab("/")
  tab.click("Start with my film")
  expect tab.value("Title") == "" and not tab.is_visible("Start with my film")
  tab.type("Title", "Low Tide")
  tab.type("Director", "Ana Reis")
  tab.type("Minutes", "9")
  tab.type("Seconds", "5")
  tab.type("Completion date", "2027-02-01")
  tab.type("Country of production", "Portugal")
  tab.reload()
  expect tab.texts(css("h1")) == ["Low Tide"]
  expect tab.texts(css(".credits")) == ["Ana Reis · Portugal · 2027 · 9 min 5 s"]
  expect tab.texts(css(".summary")) == ["Choose some festivals to see what you can claim at each."]
  expect tab.count(css(".lane")) == 0
}

test "a length that makes no sense isn't saved" {
  tab = open_tab("/")
  tab.click("Film")
  tab.type("Seconds", "75")
  tab.type("Minutes", "-3")
  tab.click("Season")
  expect tab.has_text(css(".credits"), "14 min 32 s")
}

test "a longer cut is no longer eligible where it's over the limit" {
  tab = open_tab("/")
  tab.click("Film")
  tab.type("Minutes", "20")
  tab.click("Season")
  expect tab.texts(css("[data-verdict=ineligible] strong")) == ["Harbour Light", "Lanterne d’Or"]
}

test "Undo takes back a run of typing at once, and starting afresh too" {
  tab = open_tab("/")
  expect tab.is_disabled("Undo")
  tab.click("Start with my film")
  tab.type("Title", "Low")
  tab.type("Title", "Low Tide")
  tab.click("Undo")
  expect tab.value("Title") == ""
  tab.click("Undo")
  expect tab.value("Title") == "The Salt Year" and tab.is_disabled("Undo")
  tab.click("Redo")
  tab.click("Redo")
  expect tab.value("Title") == "Low Tide"
}

test "two tabs keep each other's changes, and Undo can't erase them" {
  (first, second) = (open_tab("/"), open_tab("/"))
  first.click("Film")
  second.click("Film")
  first.type("Title", "Low Tide")
  second.type("Director", "Ana Reis")
  expect (first.value("Director"), second.value("Title")) == ("Ana Reis", "Low Tide")
  expect first.is_disabled("Undo")
}
