import test_tabs { BrowserTab, css, open_tab }
import ./helpers {
  badges, download_column, enter, forecast_box, headline, lines_from, march_11, notes, open_page,
  open_with_forecast, paste, paste_text, releases, spring_rise,
}

with test_tabs

test "each release rides on its date's forecast, until the box is emptied" {
  tab = open_with_forecast(spring_rise)
  for _ in ["as pasted", "after a reload"] {
    expect releases(tab) == [5090, 5090, 4946, 4223, 3211]
    expect download_column(tab, :wetland) == ["600", "600", "600", "600", "600"]
    expect tab.texts(css(".balance dd")) == ["22,560 ML", "8,560 ML", "3,000 ML", "11,000 ML"]
    expect download_column(tab, :existing) == ["800", "800", "900", "1400", "2100"]
    expect tab.texts(css(".schedule td:last-child")) == ["800", "800", "900", "1,400", "2,100"]
    expect tab.value(forecast_box).lines()[3] == "2030-03-14, 1400"
    tab.reload()
  }

  paste_text(tab, "")
  expect headline(tab) == "Release 5,090 ML/day for 5 days"
}

test "a forecast takes effect only when the box is left, and is one step to undo" {
  tab = open_page()
  tab.type(forecast_box, lines_from(march_11, spring_rise))
  expect headline(tab) == "Release 5,090 ML/day for 5 days"
  tab.press("tab")
  expect headline(tab) == "Release 3,211 to 5,090 ML/day for 5 days"
  tab.click("Undo")
  expect headline(tab) == "Release 5,090 ML/day for 5 days" and tab.value(forecast_box) == ""
  tab.click("Redo")
  expect tab.value(forecast_box).lines().size == 10 and releases(tab)[4] == 3211
}

test "a typed schedule keeps its releases, and is judged afresh" {
  tab = open_page()
  for target in ["Add a day", "Drop the last day"] { tab.click(target) }
  paste(tab, [800, 800, 911])
  expect badges(tab)[0] == "Workable"
  expect tab.texts(css(".balance .wetland dd")) == ["3,044 ML"]

  paste(tab, [800, 800, 912])
  expect notes(tab) == ["", "", "Over a limit", "", ""]
  expect tab.texts(css(".problem"))
    == ["The Narrows would carry 5,001 ML/day, and its limit is 5,000 ML/day."]
  expect tab.is_disabled("Download CSV")

  // A day later, it's day 2 that meets the rise.
  enter(tab, "Start filling on", "2030-03-12")
  expect notes(tab) == ["", "Over a limit", "", "", ""]

  paste(tab, [800, 800, 700])
  expect tab.texts(css(".problem")) == ["The wetland gets 2,960 ML, which is 40 ML short."]
  expect releases(tab) == [5090, 5090, 5090, 5090, 5090]
}

const two_lines = "11/3/2030, 1,400\n2030-03-12\t2100"

fn expect_refused(tab: BrowserTab, text: Str, line: Int) {
  expect tab.downloads().is_empty() and tab.value(forecast_box) == text
  expect tab.texts(css(".bad-line"))[0].starts_with("Line {line} ")
  expect tab.texts(css("#no-file"))[0].starts_with(
    "No file was made, because what you entered for “Forecast at the inlet” wasn't valid. Line {line} "
  )
}

test "text that isn't valid stays, has its line named, and stops every file until it's mended" {
  set_time_limit(120s)
  (text, line) = each(
    ("11/3/2030, 1,400\n2030-03-13\t2100", 2),
    ("11/3/2030, 1,400\n2030-03-12\t2100 ML", 2),
    ("11/3/2030, 1,400\n2030-03-12\t-5", 2),
    ("11/3/2030, 1,400\n30/2/2030\t2100", 2),
    (lines_from(march_11, List.filled(91, 900)), 91),
  )
  tab = open_page()
  paste_text(tab, two_lines)
  expect releases(tab) == [4223, 3211, 5090, 5090, 5090]
  tab.type(forecast_box, text)
  for _ in 0..2 {
    tab.click("Download CSV")
    expect_refused(tab, text, line)
    expect releases(tab) == [4223, 3211, 5090, 5090, 5090]
  }

  tab.type(forecast_box, two_lines)
  expect download_column(tab, :existing) == ["1400", "2100", "800", "800", "800"]
  expect tab.count(css(".bad-line, #no-file")) == 0
}

test "the bad line is quoted, so that it can be found in a long forecast" {
  (line, quote) =
    each(("2030-03-12, 9 ML", "2030-03-12, 9 ML"), ("x".repeat(500), "x".repeat(30) + "…"))
  tab = open_page()
  paste_text(tab, "\n2030-03-11, 800\n\n{line}\nworse")
  expect tab.texts(css(".bad-line"))[0].starts_with("Line 4 ")
  expect tab.has_text(
    css(".bad-line"),
    "It reads “{quote}”. The plan is still made with no forecast.",
  )
}

test "refused text outlasts other changes, but not an Undo of the forecast" {
  tab = open_with_forecast([1400])
  paste_text(tab, "soon")
  enter(tab, "Volume needed", "2000")
  tab.click("Undo")
  tab.click("Download CSV")
  expect_refused(tab, "soon", 1)
  expect tab.has_text(css(".bad-line"), "The plan still uses the old forecast.")
  tab.click("Undo")
  expect tab.value(forecast_box) == "" and tab.count(css(".bad-line")) == 0
}

test "an example asks before it clears the box, even of text that was refused" {
  tab = open_page()
  paste_text(tab, each("2030-03-11, 1400", "soon"))
  text = tab.value(forecast_box)
  for (reply, left) in [("Cancel", text), ("Replace", "")] {
    for target in ["Examples", "A swamp below a narrow stretch", reply] { tab.click(target) }
    expect tab.value(forecast_box) == left
  }

  expect download_column(tab, :release) == ["5090", "5090", "5090", "5090", "5090"]
}

test "a forecast from another tab is used, and doesn't take away text that's being mended" {
  first = open_page()
  second = open_tab("/")
  paste_text(first, "soon")
  paste(second, [1400])
  expect releases(first)[0] == 4223 and first.value(forecast_box) == "soon"
}

test "a line with two flows is refused, and isn't read as one" {
  text = each("2030-03-11,800,950", "2030-03-11,1,400")
  tab = open_page()
  paste_text(tab, text)
  expect headline(tab) == "Release 5,090 ML/day for 5 days"
  tab.click("Download CSV")
  expect_refused(tab, text, 1)
  for place in [".bad-line", "#no-file"] {
    expect tab.has_text(css(place), "Line 1 needs just one flow, in quotes if it has a comma.")
  }
}

test "a flow may have a comma in quotes, or after a space or a tab" {
  tab = open_page()
  paste_text(tab, "2030-03-11" + each(",1400", `,"1,400"`, ", 1,400", "\t1,400"))
  expect releases(tab) == [4223, 5090, 5090, 5090, 5090]
}
