import json
import test_tabs { BrowserTab, css }
import ./river { Inlet, Stretch }
import ./scenario { Scenario }
import ./helpers {
  badges, enter, headline, march_11, open_page, open_with_forecast, paste, spring_rise,
}

with test_tabs

fn expect_step_of_one(tab: BrowserTab, released: Str) {
  expect tab.texts(css(".answer .finer-step"))
    == ["With a step of 1, the recommended schedule would release {released}."]
}

test "with a step, a schedule that beats the recommended one says so, and so does a step of 1" {
  set_time_limit(120s)
  tab = open_page()
  enter(tab, "Release step", "500")
  expect headline(tab) == "Release 5,000 ML/day for 6 days"
  expect badges(tab) == ["Workable", "Least water for an even schedule"]
  expect_step_of_one(tab, "25,450 ML")

  for day in 4..=6 { enter(tab, "Release on day {day}", "4500") }
  expect badges(tab) == ["Workable", "Your own schedule", "1,500 ML less than the recommended one"]
  expect tab.texts(css(".balance .wetland dd")) == ["3,033 ML"]
  expect_step_of_one(tab, "25,450 ML")
}

test "a step that costs nothing gets no sentence" {
  tab = open_page()
  for (step, badge) in [("10", "Least water for an even schedule"), ("1", "Least water")] {
    enter(tab, "Release step", step)
    expect badges(tab) == ["Workable", badge] and tab.count(css(".finer-step")) == 0
    expect tab.texts(css(".balance dd"))[0] == "25,450 ML"
  }
}

test "the answer says when the step is why a release is long, or why none fits" {
  set_time_limit(120s)
  tab = open_page()
  enter(tab, "Flow limit in The Narrows", "3500")
  enter(tab, "Release step", "500")
  expect headline(tab) == "Release 3,000 ML/day for 137 days"
  expect_step_of_one(tab, "75,110 ML")

  enter(tab, "Volume needed", "4000")
  expect headline(tab) == "No schedule of up to 180 days fits this river"
  expect_step_of_one(tab, "99,145 ML")

  enter(tab, "Flow limit in The Narrows", "2000")
  expect headline(tab) == "No schedule of up to 180 days fits this river"
  expect tab.count(css(".finer-step")) == 0
}

test "the sentence is for the recommended schedule from this start, whichever one is shown" {
  set_time_limit(120s)
  tab = open_with_forecast(spring_rise)
  enter(tab, "Release step", "50")
  expect badges(tab) == ["Workable", "Least water for an even schedule from this start"]
  for (button, verdict) in [
    ("Shorter", "Not workable"), ("Use least water", "Workable"), ("Longer", "Workable"),
  ] {
    tab.click(button)
    expect badges(tab)[0] == verdict
    expect_step_of_one(tab, "22,560 ML")
  }

  paste(tab, [5000, 5000, 5000])
  expect headline(tab) == "No release is needed" and tab.count(css(".finer-step")) == 0
}

// The largest multiple of 999 is 999,999 ML, and all of that soaks away.
test "the sentence is there even if the step leaves no schedule to show" {
  river = River {
    existing: 0,
    inlet: Inlet { threshold: 0, share: 100 },
    stretches: [
      Stretch { id: 1, name: "Sink", delay: 1, seepage: 999_999, loss: 0, limit: 1_000_000 },
    ],
    step: 999,
  }

  tab = open_page()
  tab.store(:local, "scenario", json.encode(Scenario { river, need: 2, first_inflow: march_11 }))
  expect headline(tab) == "No release can fill this wetland"
  expect_step_of_one(tab, "2,000,000 ML")
}
