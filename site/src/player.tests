import test_tabs { BrowserTab, css, wait }
import ./helpers { enter, open_page, open_with_forecast, short_flood }

with test_tabs

fn readout(tab: BrowserTab) -> List<Text> { tab.texts(css(".readout dd")) }

test "the slider shows each day's flows, and the wetland stays dry until the pulse arrives" {
  tab = open_page()
  expect readout(tab) == ["Mon 11 Mar", "800 ML/day", "4,000 ML/day", "600 ML"]
  expect tab.attribute(css(".pool"), "transform") == "scale(0.447)"
  tab.type("Day shown", "4")
  expect readout(tab) == ["Tue 5 Mar", "5,890 ML/day", "800 ML/day", "0 ML"]
  expect tab.attribute(css(".pool"), "transform") == "scale(0.000)"
  expect tab.count(css(".inlet.flowing")) == 0
}

test "playing fills the wetland, stops, and can start again" {
  tab = open_page()
  tab.set_frame_rate(10)
  tab.click("Play the release")
  wait(10s)
  expect readout(tab) == ["Sat 16 Mar", "800 ML/day", "800 ML/day", "3,000 ML"]
  expect tab.count(css(".brolga.here")) == 4
  tab.click("Play the release")
  expect readout(tab) == ["Thu 28 Feb", "800 ML/day", "800 ML/day", "0 ML"]
}

test "a pause holds the day, and so does taking the slider" {
  tab = open_page()
  tab.click("Play the release")
  wait(1s)
  tab.click("Pause")
  wait(2s)
  expect tab.value("Day shown") == "1"
  tab.click("Play the release")
  wait(1s)
  expect tab.value("Day shown") == "3"
  tab.type("Day shown", "7")
  wait(2s)
  expect tab.value("Day shown") == "7" and tab.is_visible("Play the release")
}

test "the day stays in range when the plan gets shorter" {
  tab = open_page()
  tab.type("Day shown", "15")
  enter(tab, "Volume needed", "100")
  expect readout(tab) == ["Tue 12 Mar", "800 ML/day", "800 ML/day", "100 ML"]
}

test "the readouts follow the dated flows, and the pool holds both kinds of water" {
  tab = open_with_forecast(short_flood)
  for (day, shown, pool) in [
    ("2", ["Sun 3 Mar", "5,277 ML/day", "800 ML/day", "0 ML"], "0.000"),
    ("4", ["Tue 5 Mar", "2,000 ML/day", "800 ML/day", "0 ML"], "0.000"),
    ("11", ["Tue 12 Mar", "800 ML/day", "4,418 ML/day", "1,334 ML"], "0.667"),
    ("12", ["Wed 13 Mar", "800 ML/day", "4,748 ML/day", "2,233 ML"], "0.863"),
    ("14", ["Fri 15 Mar", "800 ML/day", "2,000 ML/day", "3,000 ML"], "1.000"),
  ] {
    tab.type("Day shown", day)
    expect readout(tab) == shown.map(text => Text(text))
    expect tab.attribute(css(".pool"), "transform") == "scale({pool})"
  }
}

test "playing goes on until the river's own water has come, and doesn't hurry the release" {
  tab = open_with_forecast(short_flood)
  enter(tab, "Start filling on", "2029-03-11")
  tab.set_frame_rate(10)
  tab.click("Play the release")
  wait(2s)
  expect tab.value("Day shown") == "3"
  wait(20s)
  expect readout(tab) == ["Fri 15 Mar", "800 ML/day", "2,000 ML/day", "3,000 ML"]
}
