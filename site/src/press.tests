// A press that ends an entry, which may move the button before the press is over.
import test_tabs { BrowserTab, css, open_blank_tab }
import ./steps { enter, releases }

with test_tabs

fn open_at(width: Int) -> BrowserTab {
  tab = open_blank_tab()
  tab.resize(width, 900)
  tab.visit("/")
  enter(tab, "Start filling on", "2030-03-11")
  tab
}

fn press(tab: BrowserTab, button: Str, is_tap: Bool) {
  if is_tap { tab.tap(button) } else { tab.click(button) }
}

test "at the foot of the page, one press of Download CSV takes a new volume and makes its file" {
  set_time_limit(120s)
  tab = open_at(1400)
  tab.focus("Drop the last day")
  tab.scroll_by(css(".details > small"), 0.0, 5000.0)
  tab.type("Volume needed", "1000")
  press(tab, "Download CSV", each(false, true))
  expect tab.downloads().size == 1
  expect tab.downloads()[0].text().lines()[1..].map(line => Text(line.split(',').list()[2]))
    == ["4729", "4729"]
}

test "one press takes a typed release, and then adds or drops a day" {
  set_time_limit(120s)
  (width, is_tap) = each((1400, false), (390, false), (390, true))
  tab = open_at(width)
  tab.type("Release on day 5", "4000")
  press(tab, "Add a day", is_tap)
  expect releases(tab) == [5090, 5090, 5090, 5090, 4000, 4000]
  expect tab.texts(css(".problem")) == ["The wetland gets 2,996 ML, which is 4 ML short."]

  for _ in 0..2 { tab.click("Undo") }
  tab.type("Release on day 5", "4000")
  press(tab, "Drop the last day", is_tap)
  expect releases(tab) == [5090, 5090, 5090, 5090]
  expect tab.texts(css(".problem")) == ["The wetland gets 2,400 ML, which is 600 ML short."]
}
