// A schedule whose first days have already left the dam.
import test_tabs { BrowserTab, css }
import time { Date }
import ./helpers {
  badges, download_column, enter, enter_schedule, headline, lines_from, open_to_fill_in, paste_text,
  releases,
}

with test_tabs

const late = "The dam would have had to open already. If it did, type in what it really released, because a new forecast or figure can change past days here. If it didn't, start filling on a later date."
const in_a_week = Date { year: 2027, month: 3, day: 8 }

fn expect_both_warnings(tab: BrowserTab) {
  for place in ["#overview", ".schedule"] { expect tab.texts(css("{place} .alert")) == [late] }
}

test "after a new forecast, the warning leads her to the limit that the real releases break" {
  tab = open_to_fill_in(7)
  paste_text(tab, lines_from(in_a_week, List.filled(5, 1500)))
  expect headline(tab) == "Release 4,077 ML/day for 5 days"
  expect badges(tab)[0] == "Workable"
  expect download_column(tab, :note) == List.filled(3, Text("Date has passed")) + ["", ""]
  expect_both_warnings(tab)

  enter_schedule(tab, [5090, 5090, 5090])
  expect badges(tab)[0] == "Not workable"
  expect tab.texts(css(".problem"))
    == ["The Narrows would carry 5,589 ML/day, and its limit is 5,000 ML/day."]
}

test "whatever figure rewrites a past day, she's warned, and what she then types in stays" {
  set_time_limit(120s)
  (field, text) = each(
    ("Volume needed", "4000"),
    ("Inlet threshold", "2000"),
    ("Inlet share", "62.5"),
    ("Existing flow", "1500"),
    ("Release step", "100"),
    ("Seepage in The Narrows", "70"),
    ("Loss in The Narrows", "5"),
    ("Flow limit in The Narrows", "4500"),
  )
  tab = open_to_fill_in(7)
  before = tab.value(field)
  enter(tab, field, text)
  expect tab.value("Release on day 1") != "5090"
  expect_both_warnings(tab)

  enter_schedule(tab, [5090, 5090, 5090])
  enter(tab, field, before)
  paste_text(tab, lines_from(in_a_week, [1500]))
  expect releases(tab)[..3] == [5090, 5090, 5090]
}
