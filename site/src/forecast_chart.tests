import test_tabs { BrowserTab, css }
import ./helpers { enter, open_page, open_with_forecast, paste, short_flood }

with test_tabs

fn labels(tab: BrowserTab) -> List<Text> {
  List.filled_by(tab.count(css(".day")), at => tab.name_of(css(":nth-child({at + 1} of .day)")))
}

test "each date has its forecast, and the release that arrives on top of it" {
  tab = open_page()
  expect tab.count(css(".forecast-chart")) == 0
  paste(tab, short_flood)
  expect labels(tab) == [
    "Mon 11 Mar: 2,000 ML/day forecast, plus 1,918 ML/day of the release",
    "Tue 12 Mar: 3,000 ML/day forecast, plus 1,418 ML/day of the release",
    "Wed 13 Mar: 4,600 ML/day forecast, plus 148 ML/day of the release",
    "Thu 14 Mar: 3,000 ML/day forecast, plus 1,418 ML/day of the release",
    "Fri 15 Mar: 2,000 ML/day forecast",
  ]
  expect tab.texts(css(".day .tick")) == ["11 Mar", "12 Mar", "13 Mar", "14 Mar", "15 Mar"]
}

// The first day has 500 ML/day forecast and 3,500 arriving, and the threshold is 2,500.
test "the forecast, the release and the threshold are drawn to one scale" {
  tab = open_with_forecast([500])
  enter(tab, "Volume needed", "600")
  forecast = tab.bounding_box(css(".day .existing"))
  release = tab.bounding_box(css(".day .release"))
  line = tab.bounding_box(css(".forecast-chart .threshold"))
  expect (release.y + release.height - forecast.y).abs() < 0.5
  expect (release.height - 7.0 * forecast.height).abs() < 0.5
  expect (forecast.y - line.y - line.height - 4.0 * forecast.height).abs() < 0.5
  expect tab.texts(css(".forecast-chart .threshold")) == ["Threshold 2,500"]
}

test "the chart takes in a schedule that meets the forecast, and says when one doesn't" {
  tab = open_with_forecast([2100])
  enter(tab, "Start filling on", "2030-03-07")
  expect labels(tab)[3..] == [
    "Sun 10 Mar: 800 ML/day existing, plus 3,200 ML/day of the release",
    "Mon 11 Mar: 2,100 ML/day forecast, plus 1,900 ML/day of the release",
  ]
  expect not tab.is_visible("None of the release arrives on these dates.")
  for start in ["2030-03-06", "2030-03-12", "2199-12-31"] {
    enter(tab, "Start filling on", start)
    expect labels(tab) == ["Mon 11 Mar: 2,100 ML/day forecast"]
    expect tab.is_visible("None of the release arrives on these dates.")
  }
}

test "the forecast is charted when no release is needed" {
  tab = open_with_forecast([1_000_000, 0])
  expect labels(tab) == ["Mon 11 Mar: 1,000,000 ML/day forecast", "Tue 12 Mar: 0 ML/day forecast"]
}

test "the page fits a phone, a tablet and a laptop with a forecast" {
  tab = open_with_forecast(short_flood + [900] + short_flood[..2])
  for width in [360, 800, 1024, 1280] {
    tab.resize(width, 800)
    expect not tab.overflows_horizontally(css("html"))
  }
}
