import test_tabs { BrowserTab, css, open_blank_tab, open_tab }
import ./helpers { clock_on, keep_example, move_to_chromium }

with test_tabs
with Clock = clock_on("2027-01-09")

// Cuts the last character off the saved text.
fn damage(tab: BrowserTab, is_heard: Bool = false) -> Text {
  saved = tab.stored(:local, "entry-pack") else panic("the pack should be saved")
  tab.store(:local, "entry-pack", saved[..saved.size - 1], is_heard: is_heard)
  saved[..saved.size - 1]
}

fn retitle(tab: BrowserTab, title: Str) {
  tab.click("Film")
  tab.type("Title", title)
}

// Downloads everything that's on offer.
fn offered(tab: BrowserTab) -> List<Text> {
  earlier = tab.downloads().size
  for place in 1..=tab.count(css(".unread")) {
    tab.click(css(".unread:nth-of-type({place}) button", text: "Download the save"))
  }

  tab.downloads()[earlier..].map(file => file.text()).sorted()
}

test "a damaged save is offered as it was, through changes and reloads, until it's dismissed" {
  tab = keep_example()
  expect offered(tab) == []
  damaged = damage(tab)
  tab.reload()
  expect offered(tab) == [damaged]
  retitle(tab, "Low Tide")
  expect offered(tab) == [damaged]
  tab.reload()
  expect offered(tab) == [damaged]

  tab.click("Dismiss")
  tab.click("Cancel")
  tab.reload()
  expect offered(tab) == [damaged]

  tab.click("Dismiss")
  tab.click("Erase it")
  expect offered(tab) == []
  tab.reload()
  expect offered(tab) == [] and tab.texts(css("h1")) == ["Low Tide"]
}

test "one that's dismissed before any change doesn't come back with the next" {
  tab = keep_example()
  _ = damage(tab)
  tab.reload()
  tab.click("Dismiss")
  tab.click("Erase it")
  expect tab.stored_keys(:local) == [] and tab.count(css("main > [role=alert]")) == 0
  retitle(tab, "Low Tide")
  tab.reload()
  expect offered(tab) == []
}

test "a second damaged save doesn't take the place of the first" {
  tab = keep_example()
  first = damage(tab)
  tab.reload()
  retitle(tab, "Low Tide")
  second = damage(tab)
  tab.reload()
  retitle(tab, "High Water")
  tab.reload()
  expect offered(tab) == [first, second].sorted()

  tab.click(css(".unread:first-of-type button", text: "Download the save"))
  dismissed = tab.downloads().last()?.text()
  tab.click(css(".unread:first-of-type button", text: "Dismiss"))
  tab.click("Erase it")
  tab.reload()
  expect offered(tab) == [first, second].filter(it => it != dismissed)
}

test "every open tab offers it, and it's dismissed in them all" {
  (first, second) = (keep_example(), open_tab("/"))
  damaged = damage(first, is_heard: true)
  expect offered(first) == [damaged] and offered(second) == [damaged]
  first.click("Dismiss")
  retitle(second, "Low Tide")
  first.click("Erase it")
  expect offered(first) == [] and offered(second) == []
  expect second.stored_keys(:local) == ["entry-pack"] and first.texts(css("h1")) == ["Low Tide"]
}

test "one that's written over before the page has heard of it is offered too" {
  tab = keep_example()
  damaged = damage(tab)
  retitle(tab, "Low Tide")
  expect offered(tab) == [damaged]
}

test "it's offered even if storage is full" {
  tab = keep_example()
  damaged = damage(tab)
  tab.set_storage_full(true)
  tab.reload()
  retitle(tab, "Low Tide")
  tab.reload()
  expect offered(tab) == [damaged]
}

test "any text is given back exactly, even one that an earlier version of the page set aside" {
  text = each("", " \r\n\u{feff}Łódź \\u0041 🎬\n")
  tab = open_blank_tab()
  tab.store(:local, each("entry-pack", "entry-pack.unread"), text)
  tab.visit("/")
  expect offered(tab) == [text]
}

test "a change doesn't write over it when there's no room for a copy" {
  tab = keep_example()
  damaged = damage(tab)

  // Chromium gives a site 5 MiB.
  move_to_chromium(tab)
  tab.store(:local, "filler", "x".repeat(5 * 1024 * 1024 - damaged.size - 2000))
  tab.reload()
  retitle(tab, "Low Tide")
  tab.reload()
  expect tab.stored_keys(:local) == ["entry-pack", "filler"] and offered(tab) == [damaged]
}
