import test_tabs { css }
import ./helpers { enter, open_page, open_with_forecast, short_flood }

with test_tabs

// The highest limit, 8,000, is drawn 220 above the bed, which is at 360.
test "the peaks, the banks and the threshold are drawn to one scale" {
  tab = open_page()
  expect tab.texts(css(".peak-label")) == ["5,890", "5,597", "4,889", "4,587", "4,000"]
  expect tab.attribute(css(".peaks"), "points")
    == "90.0,198.0 270.0,206.1 450.0,225.6 630.0,233.9 810.0,250.0"
  expect tab.attribute(css(".bank-top"), "points")
    == "90.0,140.0 254.0,140.0 270.0,167.5 434.0,167.5 450.0,222.5 614.0,222.5 630.0,195.0 1000.0,195.0"
  expect tab.attribute(css(".scene .threshold"), "y1") == "291.25"
  expect tab.attribute(css(".flow-existing"), "points")
    == "90.0,360.0 90.0,338.0 1000.0,338.0 1000.0,360.0"
}

test "the river drops by the wetland's share as it passes the inlet" {
  tab = open_page()
  outline = tab.attribute(css(".pulse"), "points") else ""
  expect outline.ends_with("810.0,250.0 846.0,266.5 1000.0,266.5 1000.0,338.0")
  expect tab.count(css(".inlet.flowing")) == 1
}

test "only a stretch that's over its limit is marked" {
  tab = open_page()
  expect tab.count(css(".breach")) == 0
  enter(tab, "Flow limit in The Narrows", "900")
  expect tab.texts(css(".place span")) == ["limit 8,000", "limit 7,000", "over 900", "limit 6,000"]
  expect tab.attribute(css(".breach"), "x1") == "450"
}

// On day 10 the flood's 4,600 is two days above the inlet, and on day 12 it's there.
test "a rise is drawn on its way down, and the river drops by both kinds of inflow" {
  tab = open_with_forecast(short_flood)
  expect (tab.attribute(css(".flow-existing"), "points") else "").contains(" 690.0,233.5 ")
  tab.type("Day shown", "12")
  expect (tab.attribute(css(".flow-existing"), "points") else "").ends_with(
    "810.0,233.5 846.0,256.6 1000.0,256.6 1000.0,360.0"
  )
  expect (tab.attribute(css(".pulse"), "points") else "").contains(
    "810.0,229.4 846.0,254.2 1000.0,254.2 1000.0,256.6 846.0,256.6 810.0,233.5"
  )
}

test "a flood that's ahead of the release still fits in the picture" {
  tab = open_with_forecast([8800])
  enter(tab, "Start filling on", "2030-03-12")
  tab.type("Day shown", "9")
  expect (tab.attribute(css(".flow-existing"), "points") else "").contains(" 810.0,184.0 ")
}
