// The figures in the page tests were worked out apart from this code, by trying releases forward.
import sim { always }
import test_tabs { css, open_tab }
import ./steps { enter, headline, open_page }

with test_tabs

test "the page opens on a worked answer whose water adds up" {
  tab = open_page()
  expect tab.texts(css(".answer .badge")) == ["Workable", "Least water"]
  expect headline(tab) == "Release 5,090 ML/day for 5 days"
  expect tab.texts(css(".dates strong")) == ["Fri 1 Mar", "Mon 11 Mar", "Fri 15 Mar"]
  expect tab.texts(css(".balance dd")) == ["25,450 ML", "9,450 ML", "3,000 ML", "13,000 ML"]
  expect tab.count(css(".alert")) == 0
}

test "the page fits a phone, a tablet and a laptop" {
  tab = open_page()
  for width in [360, 800, 1024, 1280] {
    tab.resize(width, 800)
    expect not tab.overflows_horizontally(css("html"))
  }
}

test "the page can draw any field at either end of its range" {
  set_time_limit(120s)
  (field, low, high) = each(
    ("Volume needed", "1", "1000000"),
    ("Inlet threshold", "0", "1000000"),
    ("Inlet share", "0.1", "100"),
    ("Existing flow", "0", "1000000"),
    ("Start filling on", "2000-01-01", "2199-12-31"),
    ("Delay in The Narrows", "0", "60"),
    ("Flow limit in The Narrows", "0", "1000000"),
    ("Seepage in The Narrows", "0", "1000000"),
    ("Loss in The Narrows", "0", "99.9"),
  )
  tab = open_page()
  for text in [low, high] {
    enter(tab, field, text)
    expect tab.value(field).starts_with(text) and tab.count(css("input:invalid")) == 0
    expect headline(tab).starts_with("Release") == (tab.count(css(".problem")) == 0)
  }
}

test "however the page is used, it never calls a schedule workable beside a broken limit" {
  set_time_limit(120s)
  tab = open_tab("/")
  always(
    () => tab.count(css(".breach")) == 0 or not tab.is_visible("Workable"),
    () => tab.run_random_steps(100),
  )
}
