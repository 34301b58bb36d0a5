import test_tabs { BrowserTab, css, open_tab, wait }
import ./forecast { Forecast }
import ./samples { creek }
import ./slow_river { Sketch, Small }
import ./helpers {
  enter, forecast_box, headline, in_days, lines_from, march_11, open_page, open_to_fill_in,
  open_with_forecast, paste, paste_text, releases, short_flood, spring_rise,
}
import ./river { River }

const find = "Find the best start"

test "the best start rides the rise, and is one step to undo" with test_tabs {
  tab = open_with_forecast(spring_rise)
  if each(false, true) { tab.click("Longer") }
  before = releases(tab)
  tab.click(find)
  expect tab.value("Start filling on") == "2030-03-15"
  expect tab.texts(css(".dates strong"))[0] == "Tue 5 Mar 2030"
  expect releases(tab) == [3211, 2776, 2920, 3354, 3933]
  expect tab.texts(css(".balance dd"))[0] == "16,194 ML"
  expect tab.texts(css(".peak-label"))[0] == "5,533"
  tab.click("Undo")
  expect tab.value("Start filling on") == "2030-03-11" and releases(tab) == before
}

test "the best start can be after a flood that spoils the present one" with test_tabs {
  tab = open_with_forecast([800, 5001, 800])
  tab.click(find)
  expect tab.value("Start filling on") == "2030-03-13"
  expect headline(tab) == "Release 4,729 ML/day for 4 days"
  expect tab.has_text(css(".dates"), "has 3,000 ML by the end of Sat 16 Mar 2030.")
}

test "a start is left out if its first day would leave before today" with test_tabs {
  tab = open_to_fill_in(each(42, 7))
  paste_text(tab, lines_from(in_days(7), List.filled(5, 2400)))
  tab.click(find)
  expect tab.value("Start filling on") == "2027-03-11" and tab.count(css(".alert")) == 0
  expect releases(tab) == [2776, 2776, 5090, 5090, 5090]
}

test "it asks before replacing a typed schedule, and goes by the date of the reply" with test_tabs {
  tab = open_to_fill_in(42)
  paste_text(tab, lines_from(in_days(7), List.filled(5, 2400)))
  enter(tab, "Release on day 1", "5100")
  save = tab.stored(:local, "scenario")
  for target in [find, "Cancel"] { tab.click(target) }
  expect tab.stored(:local, "scenario") == save

  tab.click(find)
  wait(24h)
  tab.click("Replace")
  expect tab.value("Start filling on") == "2027-03-12"
  expect releases(tab) == [2776, 5090, 5090, 5090, 5090]
  tab.click("Undo")
  expect tab.stored(:local, "scenario") == save
}

test "if no start is workable, it says so, and neither asks nor changes anything" with test_tabs {
  tab = open_with_forecast([5001])
  enter(tab, "Release on day 1", "5100")
  save = tab.stored(:local, "scenario")
  tab.click(find)
  expect tab.has_text(css(".no-start"), "No start is workable")
  expect tab.stored(:local, "scenario") == save and not tab.is_visible("Replace")
  paste(tab, [800])
  expect tab.count(css(".no-start")) == 0
}

test "the button needs a forecast that leaves something to release" with test_tabs {
  tab = open_page()
  expect tab.is_disabled(find)
  paste(tab, short_flood)
  for (need, is_offered) in [("1240", false), ("1241", true)] {
    enter(tab, "Volume needed", need)
    expect tab.is_enabled(find) == is_offered
  }
}

test "the button can be pressed straight from the box, and brings the answer into sight"
    with test_tabs {
  tab = open_page()
  tab.resize(each(390, 1280), 800)
  tab.type(forecast_box, lines_from(march_11, spring_rise))
  tab.click(find)
  expect tab.value("Start filling on") == "2030-03-15"
  expect 0.0 <= tab.bounding_box(css(".answer h2")).y < 700.0
}

test "the search goes by what another tab saved during the question" with test_tabs {
  tab = open_with_forecast(spring_rise)
  enter(tab, "Release on day 1", "5100")
  tab.click(find)
  save = tab.stored(:local, "scenario") else panic("the forecast was saved")
  tab.store(
    :local,
    "scenario",
    save.replace(`"first":"2030-03-11"`, `"first":"2030-04-11"`),
    is_heard: false,
  )
  tab.click("Replace")
  expect tab.value("Start filling on") == "2030-04-15"
}

// Every length is workable from every start, so the search can skip none of them.
test "the longest forecast is searched on the longest river" with test_tabs {
  set_time_limit(120s)
  tab = open_page()
  for name in ["Granite Gorge", "Red Gum Flats", "The Narrows", "Lignum Plains"] {
    enter(tab, "Flow limit in {name}", "1000000")
  }

  for _ in 0..8 { tab.click("Add a stretch") }
  paste(tab, List.filled_by(90, at => 1000 + at * 10))
  tab.click(find)
  expect tab.value("Start filling on") == "2030-06-08" and releases(tab).size == 1
}

fn march(day: Int) -> Date { Date { year: 2030, month: 3, day } }

// With no losses, every schedule on a flow at the threshold releases twice the need.
test "a tie goes to the shortest schedule, and then to the earliest start" {
  var river = River { ..creek(), existing: 500 }
  for edit stretch in river.stretches { (stretch.seepage, stretch.loss) = (0, 0) }
  forecast = Forecast { first: march(11), flows: [501, 501, 500, 500] }
  for (present, best) in [(20, 13), (1, 1)] {
    scenario = Scenario { river, need: 300, first_inflow: march(present), forecast }
    expect best_start(scenario, Date { year: 2030, month: 1, day: 1 }) == march(best)
  }
}

test "the search agrees with entering each start in turn" (
  sketch: Sketch,
  need: Small,
  present: Small,
  lateness: Small,
  coarseness: Small,
) {
  set_time_limit(120s)
  flows = sketch.outlook().flows
  if flows.is_empty() { return }
  forecast = Forecast { first: march(5), flows }
  scenario = Scenario {
    river: River { ..sketch.river(), step: each(1, coarseness + 2) },
    need: need * 4 + 1,
    first_inflow: march(present / 2 + 1),
    forecast,
  }

  today = scenario.leaves_on(lateness / 3 - 15)
  var found = List<(Int, Int, Date)>()
  for day in 1..=31 {
    if march(day) != scenario.first_inflow and not 5 <= day < 5 + flows.size { continue }
    tried = Scenario { ..scenario, first_inflow: march(day) }
    if march(day).day_number() - tried.river.travel_days() >= today.day_number()
        and best_of(tried.options()) is some(best) {
      found.push((best.total.released, best.days, march(day)))
    }
  }

  expect best_start(scenario, today) == found.min()?.2
}
