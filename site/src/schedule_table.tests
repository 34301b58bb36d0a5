import test_tabs { BrowserTab, css }
import ./steps { enter, open_page }

with test_tabs

fn cells(tab: BrowserTab, day: Int) -> List<Text> {
  tab.texts(css(".schedule tbody td"))[(day - 1) * 9..day * 9]
}

test "each row balances, and arrives after the river's delay" {
  tab = open_page()
  tab.click("7 days: 31,296 ML")
  expect tab.count(css(".schedule tbody tr")) == 7
  expect cells(tab, 1)
    == ["1", "Fri 1 Mar", "4,473", "1,700", "429", "2,344", "Mon 11 Mar", "3,573", ""]
  expect cells(tab, 7)
    == ["7", "Thu 7 Mar", "4,468", "1,698", "428", "2,342", "Sun 17 Mar", "3,570", ""]
}

test "only a workable schedule can be downloaded" {
  tab = open_page()
  tab.click("Download CSV")
  file = tab.downloads()[0]
  lines = file.text().replace(`"`, "").lines().map(line => Text(line))
  expect file.name == "release-2030-03-01.csv" and lines.size == 6
  expect lines[0].starts_with("Day,Leaves the dam,Release on top of existing flow (ML),Lost (ML),")
  expect lines[5] == "5,2030-03-05,5090,1890,600,2600,2030-03-15,4000,"
  tab.click("Shorter")
  expect tab.is_disabled("Download CSV") and cells(tab, 1)[8] == "Over a limit"
}
