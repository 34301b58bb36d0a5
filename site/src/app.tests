// The figures in the page tests were worked out apart from this code, by trying releases forward.
import test_tabs { css, open_tab }
import ./steps { enter, headline, open_page }

with test_tabs

test "the page opens on a worked answer whose water adds up" {
  tab = open_page()
  expect tab.texts(css(".answer .badge")) == ["Workable", "Least water"]
  expect headline(tab) == "Release 5,090 ML/day for 5 days"
  expect tab.texts(css(".dates strong")) == ["Fri 1 Mar", "Mon 11 Mar", "Fri 15 Mar"]
  expect tab.texts(css(".balance dd")) == ["25,450 ML", "9,450 ML", "3,000 ML", "13,000 ML"]
  expect tab.count(css(".alert")) == 0
}

test "the page fits a phone, a tablet and a laptop" {
  tab = open_page()
  for width in [360, 800, 1024, 1280] {
    tab.resize(width, 800)
    expect not tab.overflows_horizontally(css("html"))
  }
}
