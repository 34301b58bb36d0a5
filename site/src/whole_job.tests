// Whole jobs, from the entries to the file, each of which crosses several parts of the page.
import test_tabs { BrowserTab, css }
import time { Date }
import ./helpers {
  column_of, download_column, download_lines, enter, headline, lines_from, open_page,
  open_with_forecast, paste_text, releases, short_flood, spring_rise,
}

with test_tabs

fn file_names(tab: BrowserTab) -> List<Text> { tab.downloads().map(file => file.name) }

// This is README's example.
test "a forecast, a step and the best start lead to a file" {
  set_time_limit(120s)
  tab = open_with_forecast(spring_rise)
  enter(tab, "Release step", "50")
  tab.click("Find the best start")
  expect headline(tab) == "Release 2,800 to 3,950 ML/day for 5 days"
  expect tab.texts(css(".dates strong")) == ["Tue 5 Mar 2030", "Fri 15 Mar 2030", "Tue 19 Mar 2030"]
  expect releases(tab) == [3250, 2800, 2950, 3400, 3950]
  expect tab.texts(css(".balance dd")) == ["16,350 ML", "6,642 ML", "3,041 ML", "6,667 ML"]
  expect tab.texts(css(".finer-step"))
    == ["With a step of 1, the recommended schedule would release 16,194 ML."]
  expect download_lines(tab)[1] == "1,2030-03-05,3250,1322,611,1317,2030-03-15,4028,,2100"
  expect file_names(tab) == ["release-2030-03-05.csv"]
}

test "a longer delay moves the dates at the dam, and none at the inlet" {
  set_time_limit(120s)
  tab = open_with_forecast(short_flood)
  enter(tab, "Delay in Red Gum Flats", "13")
  expect releases(tab) == [3236, 2513, 677, 2513]
  expect tab.texts(css(".dates strong"))[0] == "Tue 19 Feb 2030"
  expect tab.texts(css(".own-inflow dd")) == ["1,240 ML", "from Tue 12 Mar 2030 to Thu 14 Mar 2030"]
  expect tab.texts(css(".day .tick")) == ["11 Mar", "12 Mar", "13 Mar", "14 Mar", "15 Mar"]

  enter(tab, "Volume needed", "1,040")
  expect headline(tab) == "No release is needed"
  expect tab.texts(css(".dates"))
    == ["The river itself supplies the 1,040 ML by the end of Wed 13 Mar 2030."]
}

test "with no delays, water leaves and arrives on the same date" {
  set_time_limit(120s)
  tab = open_page()
  for name in ["Granite Gorge", "Red Gum Flats", "The Narrows", "Lignum Plains"] {
    enter(tab, "Delay in {name}", "0")
  }

  expect headline(tab) == "Release 5,090 ML/day for 5 days"
  expect tab.texts(css(".dates strong"))[..2] == ["Mon 11 Mar 2030", "Mon 11 Mar 2030"]
  expect tab.texts(css(".readout dd")) == ["Mon 11 Mar", "5,890 ML/day", "4,000 ML/day", "600 ML"]
  lines = download_lines(tab)
  expect file_names(tab) == ["release-2030-03-11.csv"]
  dates = List.filled_by(5, at => "2030-03-{11 + at}")
  expect column_of(lines, :leaves) == dates and column_of(lines, :arrives) == dates
}

test "for the earliest start, the dam opens in 1999" {
  tab = open_page()
  enter(tab, "Start filling on", "2000-01-01")
  expect tab.texts(css(".dates strong"))[0] == "Wed 22 Dec 1999"
  expect download_column(tab, :note) == List.filled(5, Text("Date has passed"))
  expect file_names(tab) == ["release-1999-12-22.csv"]
}

test "for the latest forecast, the wetland fills in 2200" {
  set_time_limit(120s)
  tab = open_page()
  paste_text(tab, lines_from(Date { year: 2199, month: 12, day: 30 }, [2400, 2400]))
  tab.click("Find the best start")
  expect tab.texts(css(".dates strong"))[1..] == ["Mon 30 Dec 2199", "Fri 3 Jan 2200"]
  expect releases(tab) == [2776, 2776, 5090, 5090, 5090]
  expect download_lines(tab).last() == "5,2199-12-24,5090,1890,600,2600,2200-01-03,4000,,800"
}
