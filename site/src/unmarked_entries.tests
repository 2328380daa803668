// A chosen festival whose last deadline passes before she has marked it as sent.
import test_tabs { BrowserTab, css }
import ./helpers { clock_on, come_back, keep_example }

with test_tabs
with Clock = clock_on("2027-01-09")

fn given_up_for_lanterne(tab: BrowserTab) -> List<Text> {
  tab.texts(css("#trade-offs tbody td"))
    .chunks(4)
    .filter(row => row[0] == "Lanterne d’Or")
    .map(row => row[3])
}

test "a yes costs as much on the day after a rival's last deadline as it did on that day" {
  var tab = keep_example()
  for date in ["2027-03-16", "2027-03-17"] {
    tab = come_back(tab, date)
    expect given_up_for_lanterne(tab) == ["Harbour Light, First Reel and Long Night Shorts"]
  }
}
