import test_tabs { css }
import ./helpers { enter, headline, open_on_device, open_page }

with test_tabs

test "each field changes the answer" {
  (field, text, answer) = each(
    ("Volume needed", "4000", "Release 4,986 to 4,988 ML/day for 7 days"),
    ("Inlet threshold", "2,000", "Release 4,909 ML/day for 4 days"),
    ("Inlet share", "62.5", "Release 4,656 ML/day for 4 days"),
    ("Existing flow", "1500", "Release 4,077 ML/day for 5 days"),
  )
  tab = open_page()
  enter(tab, field, text)
  expect headline(tab) == answer
}

test "an entry that makes no sense changes nothing" {
  (field, text) = each(
    ("Volume needed", ""),
    ("Volume needed", "0"),
    ("Volume needed", "12.5"),
    ("Existing flow", "-1"),
    ("Inlet share", "101"),
    ("Inlet threshold", "lots"),
    ("Start filling on", "0002-03-11"),
  )
  tab = open_page()
  before = tab.value(field)
  enter(tab, field, text)
  expect headline(tab) == "Release 5,090 ML/day for 5 days"
  tab.focus(if field == "Inlet share" { "Existing flow" } else { "Inlet share" })
  expect tab.value(field) == before
}

test "a field says what it takes while its text isn't valid" {
  tab = open_page()
  enter(tab, "Inlet share", "140")
  expect tab.is_visible("0 to 100, to one decimal place")
  enter(tab, "Inlet share", "14")
  expect not tab.is_visible("0 to 100, to one decimal place")
}

// A label of another size would move its box. Each box's text takes its size from its label.
test "the start's label and box are the size of the volume's, and line up with them" {
  tab = open_on_device(width: each(1400, 390))
  [volume, start] = tab.bounding_boxes(css(".fields label"))[..2] else panic("there are two")
  volume_box = tab.bounding_box(css(`.input:has([aria-label="Volume needed"])`))
  start_box = tab.bounding_box("Start filling on")
  expect start.y == volume.y and start_box.y == volume_box.y
  expect start_box.width == volume_box.width and start_box.height == volume_box.height
}
