import test_tabs { css, wait }
import ./helpers {
  badges, download_column, enter, enter_schedule, headline, in_days, lines_from, open_page,
  open_with_forecast, paste, paste_text, releases, short_flood, spring_rise,
}

with test_tabs

test "an inlet that's too high for the channel gets no schedule, and the stretch is named" {
  tab = open_page()
  enter(tab, "Inlet threshold", "4500")
  expect badges(tab) == ["Not workable"]
  expect headline(tab) == "No schedule of up to 180 days fits this river"
  expect tab.texts(css(".problem"))
    == ["The Narrows would carry 5,546 ML/day, and its limit is 5,000 ML/day."]
}

// The Narrows lets at most 636 ML a day into the wetland, which is 114,480 ML in 180 days.
test "the page gives up only when even the longest release can't do it" {
  tab = open_page()
  enter(tab, "Volume needed", "114480")
  expect headline(tab) == "Release 5,220 ML/day for 180 days"
  enter(tab, "Volume needed", "114481")
  expect headline(tab) == "No schedule of up to 180 days fits this river"
}

// 1 ML a day takes 2,280 ML into The Narrows, on top of 800, and 2 ML would take 2,282.
test "a need is met even if only one megaliter a day gets through" {
  tab = open_page()
  enter(tab, "Volume needed", "3")
  enter(tab, "Flow limit in The Narrows", "3080")
  expect headline(tab) == "Release 2,926 ML/day for 3 days"
  enter(tab, "Flow limit in The Narrows", "3079")
  expect headline(tab) == "No schedule of up to 180 days fits this river"
}

test "a need that's beyond the largest release is explained" {
  tab = open_page()
  enter(tab, "Inlet share", "0.1")
  enter(tab, "Volume needed", "1000000")
  expect headline(tab) == "No release can fill this wetland"
  expect tab.texts(css(".problem")) == ["It would take a release of more than 1,000,000 ML/day."]
}

test "a closed inlet is explained" {
  tab = open_page()
  enter(tab, "Inlet share", "0")
  expect headline(tab) == "No release can fill this wetland"
  expect tab.texts(css(".problem")) == ["The inlet's share is 0%, so it takes no water."]
}

test "the page says when the river would fill the wetland by itself" {
  tab = open_page()
  enter(tab, "Existing flow", "3000")
  expect headline(tab) == "Release 2,271 ML/day for 6 days"
  expect tab.has_text(css(".alert"), "would supply 3,000 ML by itself in 15 days.")
  enter(tab, "Volume needed", "3001")
  expect tab.has_text(css(".alert"), "would supply 3,001 ML by itself in 16 days.")
}

test "a wetland that no release can reach may still be filling by itself" {
  tab = open_page()
  enter(tab, "Existing flow", "3000")
  enter(tab, "Loss in The Narrows", "100")
  expect tab.screen().contains("would supply 3,000 ML by itself in 15 days.")
}

test "every kind of answer says that the river is already over the inlet" {
  (field, text, answer) = each(
    ("Volume needed", "3000", "Release 2,271 ML/day for 6 days"),
    ("Release on day 1", "0", "0 to 2,271 ML/day for 6 days won't work"),
    ("Flow limit in The Narrows", "3000", "No schedule of up to 180 days fits this river"),
    ("Seepage in The Narrows", "1000000", "No release can fill this wetland"),
  )
  tab = open_page()
  enter(tab, "Existing flow", "3000")
  enter(tab, field, text)
  expect headline(tab) == answer
  expect tab.screen().contains("would supply 3,000 ML by itself in 15 days.")
}

test "a stretch is marked everywhere at one megaliter over its limit, and nowhere at the limit" {
  tab = open_page()
  tab.click("Shorter")
  for (limit, marks) in [("5342", 0), ("5341", 1)] {
    enter(tab, "Flow limit in The Narrows", limit)
    for mark in [".problem", ".breach", ".place.broken", ".stretch .badge", ".figure .danger"] {
      expect tab.count(css(mark)) == marks
    }
  }
}

test "a schedule of one's own is judged as itself, even where no other would work" {
  tab = open_page()
  tab.click("Add a day")
  enter(tab, "Inlet threshold", "4500")
  expect headline(tab) == "5,090 ML/day for 6 days won't work"
}

test "one megaliter more than the best isn't called the least water" {
  tab = open_page()
  enter(tab, "Release on day 1", "5091")
  expect badges(tab) == ["Workable", "Your own schedule", "1 ML more than it needs to use"]
}

// At 2%, 150 ML takes 7,500 ML at the inlet, however little the river is already over it.
test "a release isn't credited with a part of a megaliter that the existing flow brings" {
  tab = open_page()
  for name in ["Granite Gorge", "Red Gum Flats", "The Narrows", "Lignum Plains"] {
    enter(tab, "Seepage in {name}", "0")
  }

  enter(tab, "Inlet share", "2")
  enter(tab, "Volume needed", "150")
  for existing in ["2500", "2549", "2550"] {
    enter(tab, "Existing flow", existing)
    expect headline(tab) == "Release 2,171 ML/day for 5 days"
  }
}

// A release of 100 ML soaks away before the inlet, and one of 2,040 ML passes below it.
test "the dates leave out the days that release, bring or deliver nothing" {
  tab = open_page()
  enter_schedule(tab, [0, 100, 5090, 5090, 5090, 5090, 5090, 2040, 0])
  expect tab.texts(css(".dates strong")) == ["Sat 2 Mar 2030", "Wed 13 Mar 2030", "Sun 17 Mar 2030"]
  expect tab.texts(css(".readout dd"))[0] == "Wed 13 Mar"
  tab.click("Download CSV")
  expect tab.downloads()[0].name == "release-2030-03-02.csv"
}

test "the river's own inflow counts toward the need, and releases share the rest" {
  tab = open_with_forecast(short_flood)
  expect tab.texts(css(".own-inflow > *"))
    == ["From the river itself", "1,240 ML", "from Tue 12 Mar 2030 to Thu 14 Mar 2030"]
  expect releases(tab) == [3236, 2513, 677, 2513]
  expect download_column(tab, :wetland) == ["567", "567", "59", "567"]
  expect tab.texts(css(".peak-label"))[2] == "5,000"
    and download_column(tab, :existing)[2] == "4600"
  expect tab.texts(css(".balance dd")) == ["8,939 ML", "4,037 ML", "1,760 ML", "3,142 ML"]
  expect tab.texts(css(".dates")) == [
    "Open the dam on Fri 1 Mar 2030, on top of each day's existing flow. The water reaches the inlet on Mon 11 Mar 2030, and the wetland has 3,000 ML by the end of Thu 14 Mar 2030.",
  ]
  expect tab.is_visible("The water it takes to deliver the remaining 1,760 ML")
  tab.click("Longer")
  expect download_column(tab, :wetland) == ["426", "425", "59", "425", "425"]
}

test "the river's own inflow counts whatever the start, and so does it in a shortfall" {
  (start, last) = each(("2029-12-01", "Thu 14 Mar 2030"), ("2031-01-01", "Fri 3 Jan 2031"))
  tab = open_with_forecast(short_flood)
  enter(tab, "Start filling on", start)
  expect download_column(tab, :wetland) == ["587", "587", "586"]
  expect tab.has_text(css(".dates"), "has 3,000 ML by the end of {last}.")
  expect tab.texts(css(".own-inflow strong")) == ["Tue 12 Mar 2030", "Thu 14 Mar 2030"]
  tab.click("Drop the last day")
  expect tab.texts(css(".problem")) == ["The wetland gets 2,414 ML, which is 586 ML short."]
}

test "no release is needed if the river itself meets the need, even to the megaliter" {
  tab = open_with_forecast(short_flood)
  for (need, date) in [("1,040", "Wed 13 Mar 2030"), ("1,240", "Thu 14 Mar 2030")] {
    enter(tab, "Volume needed", need)
    expect headline(tab) == "No release is needed"
    expect tab.texts(css(".dates"))
      == ["The river itself supplies the {need} ML by the end of {date}."]
    expect tab.texts(css(".own-inflow .volume")) == ["1,240 ML"]
    expect tab.count(css(".schedule, .balance")) == 0 and not tab.is_visible("Download CSV")
  }

  enter(tab, "Volume needed", "1,241")
  expect headline(tab) == "Release 1,191 ML/day for 1 day" and tab.is_enabled("Download CSV")
  expect tab.has_text(css(".dates"), "has 1,241 ML by the end of Thu 14 Mar 2030.")
}

test "a typed schedule is kept while no release is needed" {
  tab = open_page()
  enter(tab, "Release on day 2", "5100")
  paste(tab, [5000, 5000, 5000])
  expect headline(tab) == "No release is needed"
  tab.reload()
  paste(tab, [])
  expect releases(tab) == [5090, 5100, 5090, 5090, 5090]
}

test "a day at the limit releases nothing, and one over it leaves no schedule from that start" {
  tab = open_with_forecast([800, 5000, 800])
  expect tab.texts(css(".own-inflow dd")) == ["1,000 ML", "on Tue 12 Mar 2030"]
  expect releases(tab) == [4729, 0, 4729, 4729, 4729] and tab.is_enabled("Download CSV")
  paste(tab, [800, 5001, 800])
  expect headline(tab) == "No schedule of up to 180 days fits this river from this start"
  expect tab.is_disabled("Download CSV")
}

test "an existing flow that's over the inlet counts on no date outside the forecast" {
  tab = open_with_forecast([800])
  enter(tab, "Existing flow", "3000")
  expect tab.texts(css(".own-inflow dd")) == ["0 ML", "on the forecast's dates"]
  expect tab.texts(css(".balance .wetland dd")) == ["3,000 ML"]
  expect tab.has_text(css(".alert"), "Outside the forecast's dates")
  expect tab.has_text(css(".alert"), "would supply 200 ML/day by itself.")
}

// Waiting four days for the rise takes 16,194 ML, where the recommended schedule takes 22,560.
test "with a forecast, the badge doesn't claim that no schedule could use less" {
  tab = open_with_forecast(spring_rise)
  expect badges(tab) == ["Workable", "Least water for an even schedule from this start"]
  enter_schedule(tab, [0, 0, 0, 0, 3211, 2776, 2920, 3354, 3933])
  expect badges(tab) == ["Workable", "Your own schedule", "6,366 ML less than the recommended one"]
}

const ended = "This forecast has ended. Its water still counts until you clear it."

// The short flood from here ends yesterday.
const five_days_ago = in_days(-5)

test "a forecast that has ended gets a warning, and its water counts until it's cleared" {
  tab = open_page()
  paste_text(tab, lines_from(five_days_ago, short_flood))
  expect tab.texts(css("#overview .alert")) == [ended] and releases(tab) == [5044, 5044, 5039]
  paste_text(tab, "soon")
  expect tab.texts(css("#overview .alert")) == [ended]
  paste_text(tab, "")
  expect tab.count(css(".alert")) == 0 and headline(tab) == "Release 5,090 ML/day for 5 days"
}

test "every kind of answer says that the forecast has ended" {
  (field, text, answer) = each(
    ("Volume needed", "1000", "No release is needed"),
    ("Release on day 1", "0", "0 to 5,044 ML/day for 3 days won't work"),
    (
      "Flow limit in The Narrows",
      "3000",
      "No schedule of up to 180 days fits this river from this start",
    ),
    ("Seepage in The Narrows", "1000000", "No release can fill this wetland from this start"),
  )
  tab = open_page()
  paste_text(tab, lines_from(five_days_ago, short_flood))
  enter(tab, field, text)
  expect headline(tab) == answer and tab.texts(css("#overview .alert")) == [ended]
}

test "a forecast whose last date is today hasn't ended until the page has been left overnight" {
  tab = open_page()
  paste_text(tab, lines_from(in_days(-4), short_flood))
  expect tab.count(css(".alert")) == 0 and releases(tab) == [5044, 5044, 5039]
  wait(24h)
  expect tab.texts(css("#overview .alert")) == [ended]
}
