import test_tabs { BrowserTab, css }
import ./steps { enter, headline, open_page }

with test_tabs

fn cells(tab: BrowserTab, day: Int) -> List<Text> {
  var texts: List<Text> = tab.texts(css(".schedule tbody td"))[(day - 1) * 9..day * 9]
  texts[2] = tab.value("Release on day {day}")
  texts
}

test "each row balances, and arrives after the river's delay" {
  tab = open_page()
  tab.click("7 days: 31,296 ML")
  expect tab.count(css(".schedule tbody tr")) == 7
  expect cells(tab, 1)
    == ["1", "Fri 1 Mar", "4473", "1,700", "429", "2,344", "Mon 11 Mar", "3,573", ""]
  expect cells(tab, 7)
    == ["7", "Thu 7 Mar", "4468", "1,698", "428", "2,342", "Sun 17 Mar", "3,570", ""]
}

test "only a workable schedule can be downloaded" {
  tab = open_page()
  tab.click("Download CSV")
  file = tab.downloads()[0]
  lines = file.text().replace(`"`, "").lines().map(line => Text(line))
  expect file.name == "release-2030-03-01.csv" and lines.size == 6
  expect lines[0].starts_with("Day,Leaves the dam,Release on top of existing flow (ML),Lost (ML),")
  expect lines[5] == "5,2030-03-05,5090,1890,600,2600,2030-03-15,4000,"
  tab.click("Shorter")
  expect tab.is_disabled("Download CSV") and cells(tab, 1)[8] == "Over a limit"
}

test "a day that's typed too low puts nothing in the wetland" {
  tab = open_page()
  enter(tab, "Release on day 2", "2040")
  expect cells(tab, 2)
    == ["2", "Sat 2 Mar", "2040", "948", "0", "1,092", "Tue 12 Mar", "1,892", "Too low"]
  expect tab.texts(css(".answer .badge")) == ["Not workable", "Your own schedule"]
  expect tab.texts(css(".problem")) == ["The wetland gets 2,400 ML, which is 600 ML short."]
  tab.click("Add a day")
  expect headline(tab) == "Release 2,040 to 5,090 ML/day for 6 days"
}

test "one day that's typed too high spoils the schedule, until it's dropped" {
  tab = open_page()
  tab.click("Add a day")
  enter(tab, "Release on day 6", "5632")
  expect headline(tab) == "5,090 to 5,632 ML/day for 6 days won't work"
  expect cells(tab, 5)[8] == "" and cells(tab, 6)[8] == "Over a limit"
  expect tab.is_disabled("Download CSV")
  tab.click("Drop the last day")
  expect headline(tab) == "Release 5,090 ML/day for 5 days"
}

test "a schedule of one's own stays put when the river changes" {
  tab = open_page()
  tab.click("Add a day")
  expect tab.has_text(css(".dates"), "has 3,600 ML by the end of Sat 16 Mar.")
  enter(tab, "Existing flow", "300")
  expect tab.texts(css(".problem")) == ["The wetland gets 2,400 ML, which is 600 ML short."]
}

test "a schedule of one day with no release can be shown" {
  tab = open_page()
  for _ in 0..4 { tab.click("Drop the last day") }
  for field in ["Release on day 1", "Existing flow", "Inlet threshold"] { enter(tab, field, "0") }
  expect tab.is_disabled("Drop the last day")
  expect tab.texts(css(".balance dd")) == ["0 ML", "0 ML", "0 ML", "0 ML"]
}
