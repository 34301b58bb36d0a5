import test_tabs { css }
import ./helpers { enter, headline, open_page, open_with_forecast, paste, short_flood, spring_rise }

with test_tabs

test "a gentle release costs more, and the same water spread thin misses the wetland" {
  tab = open_page()
  expect tab.texts(css(".toll strong")) == ["2,925 ML"]
  expect tab.texts(css(".case small"))
    == ["5,090 ML/day for 5 days", "3,644 ML/day for 15 days", "1,696 to 1,697 ML/day for 15 days"]
  expect tab.texts(css(".case dd"))
    == ["25,450 ML", "3,000 ML", "54,660 ML", "3,000 ML", "25,450 ML", "0 ML"]
  expect tab.texts(css(".case .danger")) == ["0 ML"]
}

test "a day's column is stacked from the existing flow up" {
  tab = open_page()
  case = `[aria-label="Long and gentle"]`
  for (part, y, height) in [
    ("downstream", 800, 2000), ("wetland", 2800, 200), ("lost", 3000, 1444),
  ] {
    last_day = css("{case} .{part}[x='14']")
    expect tab.attribute(last_day, "y") == "{y}" and tab.attribute(last_day, "height") == "{height}"
  }

  expect tab.attribute(css("{case} line"), "y1") == "2500"
  expect tab.count(css(".case svg[viewBox='0 0 15 5890']")) == 3
}

test "a longer release that's chosen is the one that's compared" {
  tab = open_page()
  tab.click("10 days: 40,070 ML")
  expect tab.texts(css(".case small"))[1] == "4,007 ML/day for 10 days"
}

test "nothing is held up as an example when nothing is workable" {
  tab = open_page()
  enter(tab, "Inlet threshold", "4500")
  expect tab.count(css(".case")) == 0 and tab.count(css(".flag")) == 0
}

test "each case can be tried" {
  tab = open_page()
  tab.click("Try it: Same water, spread thin")
  expect tab.texts(css(".problem")) == ["The wetland gets 0 ML, which is 3,000 ML short."]
  expect tab.count(css(".inlet.flowing")) == 0
  tab.click("Try it: Long and gentle")
  expect headline(tab) == "Release 3,644 ML/day for 15 days"
  tab.click("Try it: Short and high")
  expect headline(tab) == "Release 5,090 ML/day for 5 days"
}

test "a case that replaces a typed schedule still moves the focus to the answer" {
  tab = open_page()
  enter(tab, "Release on day 1", "5100")
  tab.click("Try it: Long and gentle")
  tab.click("Replace")
  expect headline(tab) == "Release 3,644 ML/day for 15 days" and tab.is_focused(css("#overview"))
}

test "with a forecast, the toll is that of the first day with the largest release, and names it" {
  tab = open_with_forecast(spring_rise)
  enter(tab, "Start filling on", "2030-03-15")
  expect tab.texts(css(".toll"))[0].starts_with(
    "On day 5 (leaving Sat 9 Mar), the first with the largest release, the first 1,769 ML from the dam puts nothing"
  )
}

test "a day with no toll, or with no way in, is worded as that day's alone" {
  tab = open_with_forecast([2500])
  for name in ["Granite Gorge", "Red Gum Flats", "The Narrows", "Lignum Plains"] {
    for field in ["Seepage", "Loss"] { enter(tab, "{field} in {name}", "0") }
  }

  enter(tab, "Inlet share", "100")
  enter(tab, "Release on day 1", "4000")
  expect tab.has_text(css(".toll"), "largest release, even the smallest release gets into")

  paste(tab, [0])
  enter(tab, "Inlet threshold", "1000000")
  expect tab.has_text(css(".toll"), "largest release, no release can get into the wetland.")
}

test "the cases ride on the dated flows, and one that meets a flood says so" {
  tab = open_with_forecast(short_flood + [5001])
  expect tab.texts(css(".case dt"))[1] == "It delivers"
  expect tab.texts(css(".case small")).map(text => text.ends_with("which breaks a flow limit"))
    == [false, true, true]
  case = `[aria-label="A longer release"]`
  expect tab.attribute(css("{case} .existing"), "points")
    == "0,0 0,2000 1,2000 1,3000 2,3000 2,4600 3,4600 3,3000 4,3000 4,2000 5,2000 5,5001 6,5001 6,0"
  expect tab.attribute(css("{case} .downstream[x='2']"), "y") == "4600"
}
