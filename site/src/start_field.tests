// Typing a date takes Chromium, whose field has the month first.
import test_tabs { BrowserTab, css }
import ./steps { download_column, open_page }

with test_tabs

const start = "Start filling on"

// The reload leaves nothing to undo.
fn open_afresh() -> BrowserTab {
  tab = open_page()
  tab.reload()
  tab
}

fn press_keys(tab: BrowserTab, digits: Str) {
  tab.focus(start)
  for digit in digits.chars { tab.press("{digit}") }
}

fn tab_out(tab: BrowserTab) {
  while tab.is_focused(start) { tab.press("tab") }
}

test "a refused date stops one press of Download CSV, and the next file has the old start" {
  set_time_limit(120s)
  tab = open_afresh()
  press_keys(tab, each("04312030", "02302030", "11201999"))
  tab.click("Download CSV")
  expect tab.downloads().is_empty() and tab.has_text(css("#no-file"), "“Start filling on”")
  expect tab.value(start) == "2030-03-11"
  expect download_column(tab, 1)[0] == "2030-03-01"
  tab.reload()
  expect tab.value(start) == "2030-03-11"
}

test "a valid date is one step to undo and to redo" {
  set_time_limit(120s)
  tab = open_afresh()
  press_keys(tab, "04252031")
  tab_out(tab)
  expect tab.texts(css(".dates strong"))[1] == "Fri 25 Apr 2031"
  tab.click("Undo")
  expect tab.value(start) == "2030-03-11" and tab.is_disabled("Undo")
  tab.click("Redo")
  expect tab.value(start) == "2031-04-25" and tab.is_disabled("Redo")
}

test "a valid date that's still being typed goes into the file" {
  set_time_limit(120s)
  tab = open_afresh()
  press_keys(tab, "04252031")
  if each(false, true) {
    tab.click("Download CSV")
  } else {
    tab.fire_event("Download CSV", "click")
  }

  expect tab.downloads().map(file => file.name) == ["release-2031-04-15.csv"]
  expect tab.downloads()[0].text().contains("1,2031-04-15,5090,")
}
