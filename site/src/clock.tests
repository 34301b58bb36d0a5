// The page on a device whose clock is wrong.
import clock { FakeClock }
import test_tabs { css, open_tab }
import time { Date }
import ./steps { enter, headline }

fn clock_on(year: Int, month: Int, day: Int) -> FakeClock {
  date = Date.of(year, month, day) else panic("that's a real date")
  FakeClock { ms: date.start_of_day().ms() }
}

test "in 1970, the page opens on the earliest start" with test_tabs, Clock = clock_on(1970, 6, 1) {
  tab = open_tab("/")
  expect headline(tab) == "Release 5,090 ML/day for 5 days"
  expect tab.value("Start filling on") == "2000-01-01" and tab.count(css(".alert")) == 0
}

test "in 2200, it opens on the latest, which is late" with test_tabs, Clock = clock_on(2200, 6, 1) {
  tab = open_tab("/")
  expect headline(tab) == "Release 5,090 ML/day for 5 days"
  expect tab.value("Start filling on") == "2199-12-31"
  expect tab.count(css(".alert"), showing: "would have had to open already") == 2
}
