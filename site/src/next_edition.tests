// She tries a festival again next year.
import test_tabs { BrowserTab, css, open_tab, wait }
import ./helpers {
  carry_to_another_browser, clock_on, come_back, conflicts_with, cost_of, fill_in_screening,
  keep_example, open_entry, paid_and_due, record_entry, record_exception, save_form, texts_for,
  within,
}

with test_tabs
with Clock = clock_on("2027-01-09")

fn can_move_on(tab: BrowserTab, name: Str) -> Bool {
  texts_for(tab, "Festivals", name, "button").has("Enter the next edition")
}

fn move_on(tab: BrowserTab, name: Str) {
  tab.click("Festivals")
  tab.click("Enter the next edition of {name}")
}

fn run_of(tab: BrowserTab, name: Str) -> Text {
  texts_for(tab, "Festivals", name, "header p")[0].cut_text(" · ").1 else panic("it has dates")
}

// The test's window is 800 pixels high.
fn is_in_sight(tab: BrowserTab, name: Str) -> Bool {
  0.0 <= tab.bounding_box(within(name, "h3")).y < 800.0
}

fn dates_for(tab: BrowserTab, name: Str) -> List<Text> {
  tab.click("Dates")
  tab.texts(css(".item :is(time, .what)"))
    .chunks(2)
    .filter(it => it[1].contains(name))
    .map(it => it.join(": "))
}

fn without_first_reel() -> BrowserTab {
  tab = keep_example()
  tab.click("Festivals")
  tab.click("Enter First Reel")
  tab
}

test "the button comes on the day after the last deadline, and nothing moves on by itself" {
  var tab = without_first_reel()
  saved = tab.stored(:local, "entry-pack")
  tab = come_back(tab, "2027-02-11")
  expect not can_move_on(tab, "First Reel") and not can_move_on(tab, "Copper Sky")
  tab = come_back(tab, "2027-02-12")
  expect can_move_on(tab, "First Reel") and not can_move_on(tab, "Copper Sky")
  expect run_of(tab, "First Reel") == "1–4 May 2027"
  expect saved is not none and tab.stored(:local, "entry-pack") == saved
}

test "the card stands for the new edition, until one Undo takes it all back" {
  tab = come_back(without_first_reel(), "2027-02-12")
  saved = tab.stored(:local, "entry-pack")
  move_on(tab, "First Reel")
  expect tab.is_visible(
    "First Reel now opens on 1 May 2028. Its dates are a guess, so check them with the festival."
  )
  expect is_in_sight(tab, "First Reel") and tab.is_focused(css("article[aria-label='First Reel']"))
  expect tab.is_checked("Enter First Reel") and run_of(tab, "First Reel") == "1–4 May 2028"
  expect texts_for(tab, "Festivals", "First Reel", "dd")[2]
    == "Student films of up to 30 min, completed since 30 Oct 2026"
  expect not can_move_on(tab, "First Reel") and tab.count(css(".festival")) == 12
  expect dates_for(tab, "First Reel") == [
    "21 Jan 2028: Send to First Reel €0.00. After that it’s €10.00, until 11 Feb 2028.",
    "22 Mar 2028: Hear from First Reel",
    "5 Apr 2028: Answer First Reel, if it invites you",
  ]
  expect cost_of(tab, "First Reel") == ["Nothing"]
  expect not tab.texts(css("#conflicts .party strong")).has("First Reel")
  expect texts_for(tab, "Entries", "First Reel", ".declaration").size == 1

  tab.click("Undo")
  expect run_of(tab, "First Reel") == "1–4 May 2027" and not tab.is_checked("Enter First Reel")
  expect tab.stored(:local, "entry-pack") == saved
}

fn fee_rows(tab: BrowserTab, name: Str) -> List<Text> {
  tab.click("Entries")
  tab.texts(css("#fees tbody td"))
    .chunks(4)
    .filter(it => it[0] == name)
    .map(it => it[1..].join(" | "))
}

const earlier_row = "Paid, earlier edition (2027) | – | €12.00"

fn after_harbour_light_said_no() -> BrowserTab {
  tab = come_back(keep_example(), "2027-03-09")
  record_entry(tab, "Harbour Light", "Not selected")
  expect paid_and_due(tab) == ["€47.00", "€74.50"]
  move_on(tab, "Harbour Light")
  tab
}

fn expect_harbour_light_2028(tab: BrowserTab) {
  expect run_of(tab, "Harbour Light") == "13–18 Apr 2028"
  expect paid_and_due(tab) == ["€47.00", "€86.50"]
  expect fee_rows(tab, "Harbour Light") == ["To send | 12 Jan 2028 | €12.00", earlier_row]
  expect tab.texts(within("Harbour Light", ".progress")) == ["Not sent yet"]
  expect conflicts_with(tab, "Harbour Light")
    == ["Release on my channel: requires the national premiere"]
  expect tab.texts(css("#conflicts .party strong")).count(it => it == "Harbour Light") == 1
}

test "an earlier edition's fee has its own row, through a reload and a backup" {
  set_time_limit(120s)
  tab = after_harbour_light_said_no()
  expect_harbour_light_2028(tab)
  tab.reload()
  expect_harbour_light_2028(tab)

  expect_harbour_light_2028(carry_to_another_browser(tab))
}

test "that fee stays paid whatever becomes of the new edition" {
  tab = after_harbour_light_said_no()
  open_entry(tab, "Harbour Light")
  expect tab.value("Fee paid, in euros") == "12.00"
  save_form(tab)
  expect paid_and_due(tab) == ["€59.00", "€74.50"]
  expect fee_rows(tab, "Harbour Light") == ["Paid | – | €12.00", earlier_row]

  record_entry(tab, "Harbour Light", "Not sent yet")
  for button in ["Enter Harbour Light", "Remove Harbour Light"] {
    tab.click("Festivals")
    tab.click(button)
    expect paid_and_due(tab) == ["€47.00", "€74.50"]
    expect fee_rows(tab, "Harbour Light") == [earlier_row]
  }
}

test "Undo takes the earlier edition's row away, and gives the entry its fee back" {
  tab = after_harbour_light_said_no()
  tab.click("Undo")
  expect fee_rows(tab, "Harbour Light") == ["Paid | – | €12.00"]
  expect texts_for(tab, "Festivals", "Harbour Light", ".badge") == ["Not selected"]
}

test "earlier editions' fees are shown even when no festival is chosen" {
  tab = after_harbour_light_said_no()
  record_entry(tab, "Lanterne d’Or", "Not selected")
  move_on(tab, "Lanterne d’Or")
  for name in tab.texts(css(".festival.chosen h3")) { tab.click("Enter {name}") }
  expect paid_and_due(tab) == ["€47.00", "€0.00"]
  expect tab.texts(css("#fees tbody td:last-child")) == ["€12.00", "€35.00"]
}

test "a film that's too old for the next edition has no conflict, entry or fee there" {
  tab = come_back(keep_example(), "2027-03-31")
  record_entry(tab, "Lanterne d’Or", "Not selected")
  expect paid_and_due(tab) == ["€47.00", "€50.50"]
  move_on(tab, "Lanterne d’Or")
  expect run_of(tab, "Lanterne d’Or") == "19–27 May 2028"
  expect texts_for(tab, "Festivals", "Lanterne d’Or", "dd")[2].ends_with("since 17 Nov 2026")
  expect texts_for(tab, "Festivals", "Lanterne d’Or", ".verdict > *")
    == ["Not eligible", "The film was completed too long ago for it."]
  tab.click("Season")
  expect not tab.texts(css("#conflicts .party strong")).has("Lanterne d’Or")
  expect texts_for(tab, "Entries", "Lanterne d’Or", ".declaration") == []
  expect paid_and_due(tab) == ["€47.00", "€50.50"]
}

fn deadlines_of(tab: BrowserTab, name: Str) -> List<Text> {
  tab.click("Edit {name}")
  days = ["Early", "Regular", "Late"].map(tier => tab.value("{tier} deadline"))
  tab.click("Cancel")
  days.filter(it => not it.is_empty())
}

test "one press moves it by as few years as leave a deadline today or later" {
  var tab = come_back(without_first_reel(), "2028-02-11")
  move_on(tab, "First Reel")
  expect run_of(tab, "First Reel") == "1–4 May 2028" and not can_move_on(tab, "First Reel")
  expect deadlines_of(tab, "First Reel") == ["2028-01-21", "2028-02-11"]
  tab.click("Undo")

  tab = come_back(tab, "2028-03-01")
  move_on(tab, "First Reel")
  expect run_of(tab, "First Reel") == "1–4 May 2029"
  expect deadlines_of(tab, "First Reel") == ["2029-01-21", "2029-02-11"]
}

test "a festival of her own moves from 29 February to the 28th, and gains no age limit" {
  set_time_limit(120s)
  var tab = keep_example()
  tab.click("Festivals")
  tab.click("Add a festival")
  tab.type("Name", "Leap")
  tab.type("Regular deadline", "2028-02-29")
  tab.type("Regular fee, in euros", "5")
  tab.type("Invitations", "2028-03-10")
  tab.type("Answer by", "2028-03-20")
  tab.type("Opens", "2028-04-01")
  tab.type("Closes", "2028-04-03")
  save_form(tab)
  tab.click("Enter Leap")

  tab = come_back(tab, "2028-03-01")
  move_on(tab, "Leap")
  expect run_of(tab, "Leap") == "1–3 Apr 2029"
  expect texts_for(tab, "Festivals", "Leap", "dd")[2] == "Films of up to 30 min"
  expect dates_for(tab, "Leap") == [
    "28 Feb 2029: Send to Leap €5.00. This is its last deadline.",
    "10 Mar 2029: Hear from Leap",
    "20 Mar 2029: Answer Leap, if it invites you",
  ]
}

test "a confirmed festival has no button, even after it has closed, and its card says why" {
  var tab = come_back(keep_example(), "2027-03-09")
  record_entry(tab, "Harbour Light", "Confirmed")
  for date in ["2027-03-10", "2028-03-10"] {
    tab = come_back(tab, date)
    expect not can_move_on(tab, "Harbour Light")
    expect texts_for(tab, "Festivals", "Harbour Light", ".standing > small") == [
      "This edition is confirmed, so it stays on record. To enter the next, add it as a new festival.",
    ]
  }
}

test "a pending entry stays a possibility unless she says that it's over" {
  set_time_limit(120s)
  tab = come_back(keep_example(), "2027-02-12")
  for (name, question, yes) in [
    ("Harbour Light", "Is your entry for Harbour Light 2027 over?", "Yes, it’s over"),
    ("First Reel", "Did you miss First Reel 2027?", "Yes, I missed it"),
  ] {
    conflict = "{name}: requires the world premiere"
    move_on(tab, name)
    expect tab.is_visible(question)
    tab.click("Cancel")
    expect conflicts_with(tab, "Lanterne d’Or").has(conflict)

    move_on(tab, name)
    tab.click(yes)
    expect is_in_sight(tab, name)
    expect run_of(tab, name).ends_with("2028") and tab.is_checked("Enter {name}")
    expect not conflicts_with(tab, "Lanterne d’Or").has(conflict)
    expect paid_and_due(tab)[0] == "€47.00"
  }
}

test "her yes doesn't erase what another tab confirmed while she was being asked" {
  (first, second) = (come_back(keep_example(), "2027-03-09"), open_tab("/"))
  move_on(first, "Harbour Light")
  record_entry(second, "Harbour Light", "Confirmed")
  first.click("Yes, it’s over")
  expect first.is_visible("Another tab has changed Harbour Light, so check it again.")
  expect run_of(second, "Harbour Light") == "13–18 Apr 2027"
  expect texts_for(second, "Festivals", "Harbour Light", ".badge") == ["Confirmed"]
}

test "a status that was typed for one edition isn't saved for the next, which another tab entered" {
  (first, second) = (come_back(keep_example(), "2027-02-12"), open_tab("/"))
  open_entry(first, "First Reel")
  first.type("Status", "Confirmed")
  move_on(second, "First Reel")
  second.click("Yes, I missed it")
  expect first.value("Status") == "waiting"
}

test "a double click doesn't move on the festival that takes the card's place" {
  tab = come_back(keep_example(), "2027-07-19")
  tab.click("Festivals")
  tab.double_click("Enter the next edition of Ten Below")
  wait(1s)
  expect tab.texts(css(".festival header p")).count(it => it.ends_with("2028")) == 1
  expect tab.count(css("dialog")) == 0
  expect tab.count(css(".festival")) == 12 and tab.count(css(".festival.chosen")) == 8
}

test "the message says which exceptions are dropped, both those that it gave and those that it got" {
  var tab = keep_example()
  record_exception(tab, "Lanterne d’Or", "Harbour Light")
  record_exception(tab, "Lanterne d’Or", "First Reel")
  record_exception(tab, "Long Night Shorts", "Lanterne d’Or")
  tab = come_back(tab, "2027-03-31")
  record_entry(tab, "Lanterne d’Or", "Not selected")
  move_on(tab, "Lanterne d’Or")
  expect tab.is_visible(
    "Lanterne d’Or now opens on 19 May 2028. Its dates are a guess, so check them with the festival. Its exceptions for Harbour Light and First Reel are dropped. It’s no longer overlooked by Long Night Shorts."
  )
  expect texts_for(tab, "Festivals", "Lanterne d’Or", ".exceptions b") == []
  expect texts_for(tab, "Festivals", "Long Night Shorts", ".exceptions b") == []
  tab.click("Undo")
  expect texts_for(tab, "Festivals", "Long Night Shorts", ".exceptions b") == ["Lanterne d’Or"]
}

test "last year's exception isn't asserted to the next edition, and Undo brings it back" {
  set_time_limit(120s)
  var tab = keep_example()
  fill_in_screening(tab, "Town cinema", "Public screening", "Ireland", "2027-01-05")
  save_form(tab)
  record_exception(tab, "Harbour Light", "Town cinema")
  record_exception(tab, "Lanterne d’Or", "Town cinema")
  tab = come_back(tab, "2027-03-09")
  record_entry(tab, "Harbour Light", "Not selected")
  move_on(tab, "Harbour Light")
  expect texts_for(tab, "Festivals", "Harbour Light", ".exceptions b") == []
  expect tab.is_visible(
    "Harbour Light now opens on 13 Apr 2028. Its dates are a guess, so check them with the festival. Its exception for Town cinema is dropped."
  )
  expect texts_for(tab, "Festivals", "Lanterne d’Or", ".exceptions b") == ["Town cinema"]
  expect conflicts_with(tab, "Harbour Light") == ["Town cinema: requires the national premiere"]
  expect texts_for(tab, "Entries", "Harbour Light", ".why-not strong")
    == ["Ruled out, so no entry is prepared."]
  expect paid_and_due(tab) == ["€47.00", "€74.50"]

  tab.click("Undo")
  expect run_of(tab, "Harbour Light") == "13–18 Apr 2027"
  expect texts_for(tab, "Festivals", "Harbour Light", ".exceptions b") == ["Town cinema"]
}
