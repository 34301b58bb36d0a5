import test_tabs { css }
import ./helpers { enter, enter_schedule, open_page, paste }

with test_tabs

test "each step adds to the one before it" {
  tab = open_page()
  expect tab.texts(css(".where")) == [
    "Into the wetland",
    "At the inlet",
    "Into Lignum Plains",
    "Into The Narrows",
    "Into Red Gum Flats",
    "From the dam, into Granite Gorge",
  ]
  expect tab.texts(css(".figure b"))
    == ["600", "3,200", "3,787", "4,089", "4,797", "5,090"].map(flow => "{flow} ML/day")
  expect tab.texts(css(".figure small")) == [
    "3,000 ML over 5 days",
    "+1,700 to lift the river, +900 that the inlet doesn't take",
    "+587 lost there, 3 days sooner, 1,413 under its limit",
    "+302 lost there, 2 days sooner, 111 under its limit",
    "+708 lost there, 3 days sooner, 1,403 under its limit",
    "+293 lost there, 2 days sooner, 2,110 under its limit",
  ]
  tab.click("Shorter")
  expect tab.texts(css(".figure .danger")) == ["342 over its limit"]
}

test "each pulse is drawn at its own time and height" {
  tab = open_page()
  for at, (day, flow) in [(10, 600), (10, 3200), (7, 3787), (5, 4089), (2, 4797), (0, 5090)] {
    first = css(".steps li:nth-child({at + 1}) rect:first-child")
    expect tab.attribute(first, "x") == "{day}" and tab.attribute(first, "height") == "{flow}"
  }

  expect tab.texts(css(".when"))[3] == "Wed 6 Mar to Sun 10 Mar"
}

test "the working of an uneven schedule is for its highest day, and marks what that day breaks" {
  tab = open_page()
  enter(tab, "Release on day 2", "2040")
  enter(tab, "Release on day 3", "5225")
  expect tab.texts(css(".figure b"))
    == ["637", "3,293", "3,893", "4,202", "4,925", "5,225"].map(flow => "{flow} ML/day")
  expect tab.texts(css(".figure .danger")) == ["2 over its limit"]
  expect tab.texts(css(".steps li:nth-child(4) .danger")) == ["2 over its limit"]
}

test "each pulse has the dates on which there's water in it" {
  tab = open_page()
  enter_schedule(tab, [0, 100, 5090, 5090, 2040, 0])
  expect tab.texts(css(".when")) == [
    "Wed 13 Mar to Thu 14 Mar",
    "Wed 13 Mar to Fri 15 Mar",
    "Sun 10 Mar to Tue 12 Mar",
    "Fri 8 Mar to Sun 10 Mar",
    "Mon 4 Mar to Thu 7 Mar",
    "Sat 2 Mar to Tue 5 Mar",
  ]
  expect tab.texts(css(".figure small"))[0] == "1,200 ML over 2 days"
}

test "a wetland that stays dry has no dates for filling" {
  tab = open_page()
  tab.click("Try it: Same water, spread thin")
  expect tab.texts(css(".when"))[..2] == ["No water", "Mon 11 Mar to Mon 25 Mar"]
}

// Days 2, 4 and 5 tie for the largest release, and day 3 is the highest in The Narrows.
test "with a forecast, the working is for the first day with the largest release, and names it" {
  tab = open_page()
  enter_schedule(tab, [5000, 5090, 5089, 5090, 5090])
  paste(tab, [700, 900, 913])
  expect tab.has_text(
    css(".details"),
    "for day 2 (leaving Sat 2 Mar), the first with the largest release, and leave out its existing flow of 900 ML/day.",
  )
  expect tab.texts(css(".figure b"))[0] == "640 ML/day"
  expect tab.texts(css(".figure small"))[1..4] == [
    "+1,600 to lift the river, +960 that the inlet doesn't take",
    "+587 lost there, 3 days sooner, 1,313 under its limit",
    "+302 lost there, 2 days sooner, 11 under its limit, but 1 over on another day",
  ]
}
