// The page on a device whose clock is wrong.
import clock { FakeClock }
import test_tabs { css, open_tab }
import time { Date }
import ./helpers { download_column, enter, headline, late_warning }

fn clock_on(year: Int, month: Int, day: Int) -> FakeClock {
  date = Date.of(year, month, day) else panic("that's a real date")
  FakeClock { ms: date.start_of_day().ms() }
}

// It's 15 December. The calendar repeats every 400 years, which reaches years that no Date has.
fn clock_in_december(year: Int) -> FakeClock {
  cycles = (year - 2000).floor_div(400)
  FakeClock { ms: clock_on(year - 400 * cycles, 12, 15).ms + cycles * (146_097 * 24h).ms() }
}

test "in 1970, the page opens on the earliest start" with test_tabs, Clock = clock_on(1970, 6, 1) {
  tab = open_tab("/")
  expect headline(tab) == "Release 5,090 ML/day for 5 days"
  expect tab.value("Start filling on") == "2000-01-01" and tab.count(css(".alert")) == 0
}

test "in 2200, it opens on the latest, which is late" with test_tabs, Clock = clock_on(2200, 6, 1) {
  tab = open_tab("/")
  expect headline(tab) == "Release 5,090 ML/day for 5 days"
  expect tab.value("Start filling on") == "2199-12-31"
  expect tab.count(css(".alert"), showing: late_warning) == 2
}

// These run past both ends of a start's range, and of a Date's.
test "whatever the year, the page opens, and a saved river keeps its own start" with test_tabs {
  (year, start) = each(
    (-5, "2000-01-01"),
    (1601, "2000-01-01"),
    (1970, "2000-01-01"),
    (1999, "2000-01-26"),
    (2198, "2199-01-26"),
    (2199, "2199-12-31"),
    (2200, "2199-12-31"),
    (9999, "2199-12-31"),
    (12_000, "2199-12-31"),
  )
  with Clock = clock_in_december(year) {
    tab = open_tab("/")
    expect tab.value("Start filling on") == start
    enter(tab, "Start filling on", "2030-03-11")
    tab.reload()
    expect tab.value("Start filling on") == "2030-03-11"
    expect download_column(tab, :note)[0] == (if year > 2030 { "Date has passed" } else { "" })
  }
}
