// The figures in the page tests were worked out apart from this code, by trying releases forward.
import sim { always }
import test_tabs { css, open_tab }
import time { Date }
import ./helpers {
  badges, controls_of, enter, headline, lines_from, open_page, open_with_forecast, paste_text,
  short_flood,
}

with test_tabs

test "the page opens on a worked answer whose water adds up" {
  tab = open_page()
  expect badges(tab) == ["Workable", "Least water"]
  expect headline(tab) == "Release 5,090 ML/day for 5 days"
  expect tab.texts(css(".dates strong")) == ["Fri 1 Mar 2030", "Mon 11 Mar 2030", "Fri 15 Mar 2030"]
  expect tab.texts(css(".balance dd")) == ["25,450 ML", "9,450 ML", "3,000 ML", "13,000 ML"]
  expect tab.count(css(".alert")) == 0
}

test "the page fits a phone, a tablet and a laptop" {
  tab = open_page()
  for width in [360, 800, 1024, 1280] {
    tab.resize(width, 800)
    expect not tab.overflows_horizontally(css("html"))
  }
}

test "the page can draw any field at either end of its range" {
  set_time_limit(120s)
  (field, low, high) = each(
    ("Volume needed", "1", "1000000"),
    ("Inlet threshold", "0", "1000000"),
    ("Inlet share", "0.1", "100"),
    ("Existing flow", "0", "1000000"),
    ("Release step", "1", "1000"),
    ("Start filling on", "2000-01-01", "2199-12-31"),
    ("Delay in The Narrows", "0", "60"),
    ("Flow limit in The Narrows", "0", "1000000"),
    ("Seepage in The Narrows", "0", "1000000"),
    ("Loss in The Narrows", "0", "99.9"),
  )
  tab = open_page()
  for text in [low, high] {
    enter(tab, field, text)
    expect tab.value(field).starts_with(text) and tab.count(css("input:invalid")) == 0
    expect headline(tab).starts_with("Release") == (tab.count(css(".problem")) == 0)
  }
}

test "the page can draw the longest forecast at either end of its ranges" {
  set_time_limit(120s)
  (first, start) = each(
    (Date { year: 2000, month: 1, day: 1 }, "2199-12-31"),
    (Date { year: 2199, month: 10, day: 3 }, "2000-01-01"),
    (Date { year: 2199, month: 10, day: 3 }, "2199-10-03"),
  )
  tab = open_page()
  enter(tab, "Start filling on", start)
  for (need, share) in [("1000000", "1"), ("3000", "0.1"), ("100000", "40")] {
    enter(tab, "Volume needed", need)
    enter(tab, "Inlet share", share)
    for flow in [0, 2501, 1_000_000] {
      paste_text(tab, lines_from(first, List.filled(90, flow)))
      if tab.is_enabled("Find the best start") { tab.click("Find the best start") }
      expect tab.count(css(".day")) >= 90 and tab.count(css(".bad-line")) == 0
      is_met = headline(tab).starts_with("Release") or headline(tab) == "No release is needed"
      expect is_met == (tab.count(css(".problem")) == 0)
    }
  }
}

test "however the page is used, it never calls a schedule workable beside a broken limit" {
  set_time_limit(120s)
  tab = if each(false, true) { open_with_forecast(short_flood) } else { open_tab("/") }
  always(
    () => tab.count(css(".breach")) == 0 or not tab.is_visible("Workable"),
    () => tab.run_random_steps(100),
  )
}

test "no press loses what was typed without asking, unless it says what it takes away" {
  set_time_limit(120s)
  (field, text) = each(
    ("Release on day 2", "5100"),
    ("Volume needed", "3100"),
    ("Flow limit in The Narrows", "5100"),
  )
  tab = open_page()
  enter(tab, field, text)

  // The "Move" handles are for dragging.
  buttons = controls_of(tab, "button").filter(name => {
    name is not "Undo" | "Remove The Narrows" and not name.starts_with("Move ")
  })

  expect buttons.has("Longer") and buttons.has("Drop the last day")

  // Tab doesn't stop at the chart's columns or the menu's items.
  var ways: List<List<Text>> = [[css("button.column:first-of-type")]]
  for name in buttons { ways.push([name]) }
  tab.click("Examples")
  for title in tab.texts(css("[role=menuitem]")) { ways.push(["Examples", title]) }
  tab.press("escape")

  save = tab.stored(:local, "scenario")
  var losers = List<List<Text>>()
  for presses in ways {
    tab.store(:local, "scenario", save)
    for target in presses { tab.click(target) }
    tab.press("escape")
    if not tab.is_visible(field) or tab.value(field) != text { losers.push(presses) }
  }

  expect losers == []
}
