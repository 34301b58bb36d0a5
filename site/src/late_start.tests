// The warning that a schedule had to start before today, and the notes on the days that have
// passed.
import test_tabs { BrowserTab, css, open_tab, wait }
import ./helpers {
  badges, download_column, enter, enter_schedule, headline, in_days, late_warning, lines_from,
  notes, open_page, open_to_fill_in, paste_text, releases,
}

with test_tabs

fn expect_both_warnings(tab: BrowserTab) {
  expect tab.count(css(".alert")) == 2
  for place in ["#overview", ".schedule"] {
    expect tab.texts(css("{place} .alert")) == [late_warning]
  }
}

fn expect_no_warning(tab: BrowserTab) {
  expect tab.count(css(".alert")) == 0 and not tab.screen().contains(late_warning)
}

test "the page says when it's too late to open the dam" {
  tab = open_page()
  enter(tab, "Start filling on", "2000-01-05")
  expect_both_warnings(tab)
}

test "the dam can open today, but not yesterday" {
  tab = open_to_fill_in(10)
  expect_no_warning(tab)
  enter(tab, "Start filling on", "{in_days(9)}")
  expect_both_warnings(tab)
}

test "a page that's left open overnight keeps its dates, and sees that one has passed" {
  // With nothing saved, the start comes from the clock.
  tab = open_tab("/")
  expect tab.value("Start filling on") == "{in_days(42)}"
  wait(24h)
  expect tab.value("Start filling on") == "{in_days(42)}"

  // The dam would open on what is now today.
  enter(tab, "Start filling on", "{in_days(11)}")
  expect_no_warning(tab)
  wait(24h)
  expect_both_warnings(tab)
}

test "it isn't too late if the days that have passed release nothing" {
  tab = open_to_fill_in(9)
  tab.click("Add a day")
  expect_both_warnings(tab)
  enter(tab, "Release on day 1", "0")
  expect tab.is_enabled("Download CSV")
  expect_no_warning(tab)
}

test "a release that began two days ago is workable, and its past days are marked" {
  tab = open_to_fill_in(8)
  expect tab.texts(css(".schedule header .badge")) == ["Workable"]
  expect_both_warnings(tab)
  expect notes(tab) == ["Date has passed", "Date has passed", "", "", ""]
  expect download_column(tab, :note) == notes(tab)

  enter(tab, "Release on day 1", "2040")
  enter(tab, "Release on day 2", "5632")
  expect notes(tab) == ["Date has passed", "Over a limit", "", "", ""]
}

test "neither today nor a day with no release has passed, until the page is left overnight" {
  tab = open_to_fill_in(9)
  tab.click("Add a day")
  enter(tab, "Release on day 1", "0")
  expect_no_warning(tab)
  expect notes(tab) == ["Too low", "", "", "", "", ""] and download_column(tab, :note) == notes(tab)

  wait(24h)
  expect_both_warnings(tab)
  expect notes(tab) == ["Too low", "Date has passed", "", "", "", ""]
  expect download_column(tab, :note) == notes(tab)
}

// The page looks at the clock once a minute, and the reload has it do so at half past each.
test "a file that's made just after midnight goes by the new date, and so do the warnings" {
  tab = open_to_fill_in(10)
  wait(30s)
  tab.reload()
  wait(15h - 20s)
  expect_no_warning(tab)
  expect download_column(tab, :note) == ["Date has passed", "", "", "", ""]
  expect_both_warnings(tab)
}

test "after a new forecast, the warning leads her to the limit that the real releases break" {
  tab = open_to_fill_in(7)
  paste_text(tab, lines_from(in_days(7), List.filled(5, 1500)))
  expect headline(tab) == "Release 4,077 ML/day for 5 days"
  expect badges(tab)[0] == "Workable"
  expect download_column(tab, :note) == List.filled(3, Text("Date has passed")) + ["", ""]
  expect_both_warnings(tab)

  enter_schedule(tab, [5090, 5090, 5090])
  expect badges(tab)[0] == "Not workable"
  expect tab.texts(css(".problem"))
    == ["The Narrows would carry 5,589 ML/day, and its limit is 5,000 ML/day."]
}

test "whatever figure rewrites a past day, she's warned, and what she then types in stays" {
  set_time_limit(120s)
  (field, text) = each(
    ("Volume needed", "4000"),
    ("Inlet threshold", "2000"),
    ("Inlet share", "62.5"),
    ("Existing flow", "1500"),
    ("Release step", "100"),
    ("Seepage in The Narrows", "70"),
    ("Loss in The Narrows", "5"),
    ("Flow limit in The Narrows", "4500"),
  )
  tab = open_to_fill_in(7)
  before = tab.value(field)
  enter(tab, field, text)
  expect tab.value("Release on day 1") != "5090"
  expect_both_warnings(tab)

  enter_schedule(tab, [5090, 5090, 5090])
  enter(tab, field, before)
  paste_text(tab, lines_from(in_days(7), [1500]))
  expect releases(tab)[..3] == [5090, 5090, 5090]
}
