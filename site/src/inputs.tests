import test_tabs
import ./helpers { enter, headline, open_page }

with test_tabs

test "each field changes the answer" {
  (field, text, answer) = each(
    ("Volume needed", "4000", "Release 4,986 to 4,988 ML/day for 7 days"),
    ("Inlet threshold", "2,000", "Release 4,909 ML/day for 4 days"),
    ("Inlet share", "62.5", "Release 4,656 ML/day for 4 days"),
    ("Existing flow", "1500", "Release 4,077 ML/day for 5 days"),
  )
  tab = open_page()
  enter(tab, field, text)
  expect headline(tab) == answer
}

test "an entry that makes no sense changes nothing" {
  (field, text) = each(
    ("Volume needed", ""),
    ("Volume needed", "0"),
    ("Volume needed", "12.5"),
    ("Existing flow", "-1"),
    ("Inlet share", "101"),
    ("Inlet threshold", "lots"),
    ("Start filling on", "0002-03-11"),
  )
  tab = open_page()
  before = tab.value(field)
  enter(tab, field, text)
  expect headline(tab) == "Release 5,090 ML/day for 5 days"
  tab.focus(if field == "Inlet share" { "Existing flow" } else { "Inlet share" })
  expect tab.value(field) == before
}

test "a field says what it takes while its text isn't valid" {
  tab = open_page()
  enter(tab, "Inlet share", "140")
  expect tab.is_visible("0 to 100, to one decimal place")
  enter(tab, "Inlet share", "14")
  expect not tab.is_visible("0 to 100, to one decimal place")
}
