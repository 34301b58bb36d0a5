import test_tabs { css }
import ./helpers { badges, enter, headline, open_page }

with test_tabs

expect [1, 6, 69_280, 1_057_320].map(round_step) == [1, 2, 20_000, 200_000]

test "a longer release says how much more it uses" {
  tab = open_page()
  tab.click("Longer")
  expect headline(tab) == "Release 4,729 ML/day for 6 days"
  expect badges(tab) == ["Workable", "2,924 ML more than it needs to use"]
  tab.click("Use least water")
  expect headline(tab) == "Release 5,090 ML/day for 5 days"
}

test "a release that's too short for the channel is shown, but not offered" {
  tab = open_page()
  tab.click("Shorter")
  expect badges(tab) == ["Not workable"]
  expect headline(tab) == "5,632 ML/day for 4 days won't work"
  expect tab.texts(css(".problem"))
    == ["The Narrows would carry 5,342 ML/day, and its limit is 5,000 ML/day."]
  for _ in 0..3 { tab.click("Shorter") }
  expect tab.is_disabled("Shorter") and tab.count(css(".problem")) == 4
}

test "the chart has each length's cost, and a column chooses that length" {
  tab = open_page()
  expect tab.texts(css(".too-high .tick")) == ["1", "2", "3", "4"]
  expect tab.count(css(`[aria-label="5 days: 25,450 ML"] .flag`)) == 1
  expect tab.is_visible("4 days: 22,528 ML, breaks a flow limit")
  tab.click("10 days: 40,070 ML")
  expect headline(tab) == "Release 4,007 ML/day for 10 days"

  // The tallest column is that of 20 days, which is 69,280 ML.
  chosen = `.column[aria-pressed="true"]`
  expect (tab.attribute(css("{chosen} .bar"), "style") else "").contains("57.83")
  for (part, volume) in [("wetland", 3000), ("lost", 15_570), ("downstream", 21_500)] {
    expect tab.attribute(css("{chosen} .{part}"), "style") == "flex-grow: {volume};"
  }
}

test "a chosen length is judged again when the river changes" {
  tab = open_page()
  tab.click("Longer")
  enter(tab, "Flow limit in The Narrows", "4500")
  expect headline(tab) == "4,729 ML/day for 6 days won't work"
}

test "a length replaces a typed schedule only once that's agreed" {
  tab = open_page()
  enter(tab, "Release on day 1", "5100")
  for (reply, answer) in [
    ("Cancel", "5,090 to 5,100 ML/day for 5"),
    ("Replace", "4,729 ML/day for 6"),
  ] {
    tab.click("Longer")
    tab.click(reply)
    expect headline(tab) == "Release {answer} days"
  }
}
