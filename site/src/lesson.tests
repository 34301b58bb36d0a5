import test_tabs { css }
import ./steps { enter, headline, open_page }

with test_tabs

test "a gentle release costs more, and the same water spread thin misses the wetland" {
  tab = open_page()
  expect tab.texts(css(".toll strong")) == ["2,925 ML"]
  expect tab.texts(css(".case small"))
    == ["5,090 ML/day for 5 days", "3,644 ML/day for 15 days", "1,696 to 1,697 ML/day for 15 days"]
  expect tab.texts(css(".case dd"))
    == ["25,450 ML", "3,000 ML", "54,660 ML", "3,000 ML", "25,450 ML", "0 ML"]
  expect tab.texts(css(".case .danger")) == ["0 ML"]
}

test "a day's column is stacked from the existing flow up" {
  tab = open_page()
  case = `[aria-label="Long and gentle"]`
  for (part, y, height) in [
    ("downstream", 800, 2000), ("wetland", 2800, 200), ("lost", 3000, 1444),
  ] {
    last_day = css("{case} .{part}[x='14']")
    expect tab.attribute(last_day, "y") == "{y}" and tab.attribute(last_day, "height") == "{height}"
  }

  expect tab.attribute(css("{case} line"), "y1") == "2500"
  expect tab.count(css(".case svg[viewBox='0 0 15 5890']")) == 3
}

test "a longer release that's chosen is the one that's compared" {
  tab = open_page()
  tab.click("10 days: 40,070 ML")
  expect tab.texts(css(".case small"))[1] == "4,007 ML/day for 10 days"
}

test "nothing is held up as an example when nothing is workable" {
  tab = open_page()
  enter(tab, "Inlet threshold", "4500")
  expect tab.count(css(".case")) == 0 and tab.count(css(".flag")) == 0
}

test "each case can be tried" {
  tab = open_page()
  tab.click("Try it: Same water, spread thin")
  expect tab.texts(css(".problem")) == ["The wetland gets 0 ML, which is 3,000 ML short."]
  expect tab.count(css(".inlet.flowing")) == 0
  tab.click("Try it: Long and gentle")
  expect headline(tab) == "Release 3,644 ML/day for 15 days"
  tab.click("Try it: Short and high")
  expect headline(tab) == "Release 5,090 ML/day for 5 days"
}

test "a case that replaces a typed schedule still moves the focus to the answer" {
  tab = open_page()
  enter(tab, "Release on day 1", "5100")
  tab.click("Try it: Long and gentle")
  tab.click("Replace")
  expect headline(tab) == "Release 3,644 ML/day for 15 days" and tab.is_focused(css("#overview"))
}
