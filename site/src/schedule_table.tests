import test_tabs { BrowserTab, css }
import ./helpers {
  Column, badges, download_column, download_lines, enter, headline, lines_of, notes, open_page,
  open_to_fill_in, open_with_schedule, releases,
}

with test_tabs

fn cells(tab: BrowserTab, day: Int) -> List<Text> {
  var texts: List<Text> = tab.texts(css(".schedule tbody td"))[(day - 1) * 10..day * 10]
  texts[2] = tab.value("Release on day {day}")
  texts
}

// The table's columns are in the same order as the file's.
fn cell(tab: BrowserTab, day: Int, column: Column) -> Text { cells(tab, day)[Int(column)] }

test "each row balances, and arrives after the river's delay" {
  tab = open_page()
  tab.click("7 days: 31,296 ML")
  expect tab.count(css(".schedule tbody tr")) == 7
  expect tab.texts(css(".schedule th")).last() == "Existing flow (ML/day)"
  expect cells(tab, 1)
    == ["1", "Fri 1 Mar", "4473", "1,700", "429", "2,344", "Mon 11 Mar", "3,573", "", "800"]
  expect cells(tab, 7)
    == ["7", "Thu 7 Mar", "4468", "1,698", "428", "2,342", "Sun 17 Mar", "3,570", "", "800"]
}

test "only a workable schedule can be downloaded" {
  tab = open_page()
  tab.click("Download CSV")
  file = tab.downloads()[0]
  lines = lines_of(file)
  expect file.name == "release-2030-03-01.csv" and lines.size == 6
  expect lines[0].starts_with("Day,Leaves the dam,Release on top of existing flow (ML),Lost (ML),")
  expect lines[5] == "5,2030-03-05,5090,1890,600,2600,2030-03-15,4000,,800"
  tab.click("Shorter")
  expect tab.is_disabled("Download CSV") and cell(tab, 1, :note) == "Over a limit"
}

test "the file has every day of an uneven schedule, in order, across a leap day" {
  tab = open_page()
  enter(tab, "Start filling on", "2032-03-07")
  for _ in 0..3 { tab.click("Add a day") }
  for at, release in [5200, 2040, 0, 5090, 4800, 5220, 4473, 5100] {
    enter(tab, "Release on day {at + 1}", "{release}")
  }

  expect download_lines(tab) == [
    "Day,Leaves the dam,Release on top of existing flow (ML),Lost (ML),Into the wetland (ML),Downstream (ML),Reaches the inlet,River at the inlet (ML/day),Note,Existing flow (ML/day)",
    "1,2032-02-26,5200,1924,630,2646,2032-03-07,4076,,800",
    "2,2032-02-27,2040,948,0,1092,2032-03-08,1892,Too low,800",
    "3,2032-02-28,0,0,0,0,2032-03-09,800,Too low,800",
    "4,2032-02-29,5090,1890,600,2600,2032-03-10,4000,,800",
    "5,2032-03-01,4800,1801,519,2480,2032-03-11,3799,,800",
    "6,2032-03-02,5220,1930,636,2654,2032-03-12,4090,,800",
    "7,2032-03-03,4473,1700,429,2344,2032-03-13,3573,,800",
    "8,2032-03-04,5100,1893,602,2605,2032-03-14,4007,,800",
  ]
  expect tab.downloads().map(file => file.name) == ["release-2032-02-26.csv"]
}

// That's 100 days of 636 ML, and then 80 of 635.
test "the file has all 180 days, though the table shows only a page of them" {
  tab = open_page()
  enter(tab, "Start filling on", "2030-11-01")
  enter(tab, "Volume needed", "114400")
  lines = download_lines(tab)
  expect lines.size == 181 and tab.count(css(".schedule tbody tr")) < 180
  expect lines[1] == "1,2030-10-22,5220,1930,636,2654,2030-11-01,4090,,800"
  expect lines[100] == "100,2031-01-29,5220,1930,636,2654,2031-02-08,4090,,800"
  expect lines[101] == "101,2031-01-30,5218,1930,635,2653,2031-02-09,4088,,800"
  expect lines[180] == "180,2031-04-19,5218,1930,635,2653,2031-04-29,4088,,800"
}

test "a second file follows the changes made since the first" {
  tab = open_page()
  expect download_lines(tab)[1] == "1,2030-03-01,5090,1890,600,2600,2030-03-11,4000,,800"
  enter(tab, "Delay in Red Gum Flats", "5")
  tab.type("Release on day 1", "5100")
  expect download_lines(tab)[1] == "1,2030-02-27,5100,1893,602,2605,2030-03-11,4007,,800"
}

test "a release that's too high stops the download, even while it's still being typed" {
  tab = open_page()
  tab.type("Release on day 3", "5632")
  tab.click("Download CSV")
  expect tab.downloads().is_empty() and tab.is_disabled("Download CSV")
}

test "a day that's typed too low puts nothing in the wetland" {
  tab = open_page()
  enter(tab, "Release on day 2", "2040")
  expect cells(tab, 2)
    == ["2", "Sat 2 Mar", "2040", "948", "0", "1,092", "Tue 12 Mar", "1,892", "Too low", "800"]
  expect badges(tab) == ["Not workable", "Your own schedule"]
  expect tab.texts(css(".problem")) == ["The wetland gets 2,400 ML, which is 600 ML short."]
  tab.click("Add a day")
  expect headline(tab) == "Release 2,040 to 5,090 ML/day for 6 days"
}

test "one day that's typed too high spoils the schedule, until it's dropped" {
  tab = open_page()
  tab.click("Add a day")
  enter(tab, "Release on day 6", "5632")
  expect headline(tab) == "5,090 to 5,632 ML/day for 6 days won't work"
  expect cell(tab, 5, :note) == "" and cell(tab, 6, :note) == "Over a limit"
  expect tab.is_disabled("Download CSV")
  tab.click("Drop the last day")
  expect headline(tab) == "Release 5,090 ML/day for 5 days"
}

test "a release that's too high on the second page marks that day, and changes no other" {
  tab = open_page()
  enter(tab, "Volume needed", "20,000")
  expect headline(tab) == "Release 5,180 ML/day for 32 days"
  tab.click("Next page")
  enter(tab, "Release on day 30", "5632")
  expect releases(tab, first_day: 26) == [5180, 5180, 5180, 5180, 5632, 5180, 5180]
  expect notes(tab) == ["", "", "", "", "Over a limit", "", ""]
  expect tab.texts(css(".problem"))
    == ["The Narrows would carry 5,342 ML/day, and its limit is 5,000 ML/day."]
  expect tab.is_disabled("Download CSV")
  tab.click("Previous page")
  expect releases(tab) == List.filled(25, 5180)
}

// No two releases are the same, so one that's shown or written on the wrong day can't pass.
test "on every page of every size, a release that's typed changes its own day alone" {
  set_time_limit(120s)
  size = each(10, 25, 50, 100)
  var expected = List.filled_by(max_days, at => 4001 + at)
  tab = open_with_schedule(expected)
  tab.type("Rows per page", "{size}")
  for first in 1..=max_days by size {
    if first > 1 { tab.click("Next page") }
    last = min(first + size - 1, max_days)
    for day in [first, last] {
      expected[day - 1] = 5000 + day
      enter(tab, "Release on day {day}", "{5000 + day}")
    }

    expect releases(tab, first_day: first) == expected[first - 1..last]
  }

  expect download_column(tab, :release) == expected.map(release => "{release}")
}

test "a schedule of one's own stays put when the river changes" {
  tab = open_page()
  tab.click("Add a day")
  expect tab.has_text(css(".dates"), "has 3,600 ML by the end of Sat 16 Mar 2030.")
  enter(tab, "Existing flow", "300")
  expect tab.texts(css(".problem")) == ["The wetland gets 2,400 ML, which is 600 ML short."]
}

test "a schedule of one day with no release can be shown" {
  tab = open_page()
  for _ in 0..4 { tab.click("Drop the last day") }
  for field in ["Release on day 1", "Existing flow", "Inlet threshold"] { enter(tab, field, "0") }
  expect tab.is_disabled("Drop the last day")
  expect tab.texts(css(".balance dd")) == ["0 ML", "0 ML", "0 ML", "0 ML"]
}

test "the table gives the same verdict and reasons as the answer does" {
  (release, badge, reasons) = each(
    ("5220", "Workable", ""),
    (
      "5225",
      "Not workable",
      "The Narrows would carry 5,002 ML/day, and its limit is 5,000 ML/day.",
    ),
    ("5089", "Not workable", "The wetland gets 2,999 ML, which is 1 ML short."),
  )
  tab = open_page()
  enter(tab, "Release on day 3", release)
  expect badges(tab)[0] == badge
  expect tab.texts(css(".schedule header .badge")).join("") == badge
  for place in [".problem", ".schedule p.danger"] {
    expect tab.texts(css(place)).join("") == reasons
  }

  expect tab.is_disabled("Download CSV") == (badge != "Workable")
}

test "the last column is in sight on a laptop, even beside the longest note" {
  tab = open_to_fill_in(8)
  tab.resize(1280, 800)
  (last, header) =
    (tab.bounding_box(css(".schedule th:last-child")), tab.bounding_box(css(".schedule header")))
  expect last.x + last.width <= header.x + header.width + 1.0
}

test "the headline's dates give their years, and the table's don't" {
  tab = open_page()
  enter(tab, "Start filling on", "2030-11-01")
  enter(tab, "Volume needed", "114,400")
  expect tab.texts(css(".dates strong")) == ["Tue 22 Oct 2030", "Fri 1 Nov 2030", "Tue 29 Apr 2031"]
  expect cell(tab, 1, :leaves) == "Tue 22 Oct"
}
