import test_tabs { BrowserTab, open_tab }
import ./steps { enter, headline, open_page }

with test_tabs

test "the river and a schedule of one's own are still there after a reload" {
  tab = open_page()
  enter(tab, "Inlet share", "62.5")
  enter(tab, "Release on day 1", "4000")
  tab.reload()
  expect tab.value("Inlet share") == "62.5" and tab.value("Start filling on") == "2030-03-11"
  expect headline(tab) == "4,000 to 4,656 ML/day for 4 days won't work"
}

test "Undo brings back a stretch, and Redo takes it away again" {
  tab = open_tab("/")
  tab.click("Remove The Narrows")
  tab.click("Undo")
  expect tab.value("Flow limit in The Narrows") == "5000" and tab.is_disabled("Undo")
  tab.click("Redo")
  expect not tab.is_visible("Remove The Narrows") and tab.is_disabled("Redo")
}

test "Undo takes back an entry that was still being typed" {
  tab = open_page()
  tab.type("Volume needed", "4000")
  tab.click("Undo")
  expect tab.value("Volume needed") == "3000" and tab.value("Start filling on") == "2030-03-11"
}

test "two tabs keep each other's entries, and neither can undo the other's" {
  first = open_page()
  second = open_tab("/")
  first.type("Volume needed", "4000")
  enter(second, "Existing flow", "1500")
  expect first.is_disabled("Undo")
  first.press("enter")
  for tab in [first, second] {
    expect tab.value("Volume needed") == "4000" and tab.value("Existing flow") == "1500"
  }
}

// Changes the save as another tab would, before this one has been told.
fn save_unheard(tab: BrowserTab, from: Str, to: Str) {
  text = tab.stored(:local, "scenario") else panic("the date was saved")
  expect text.contains(from)
  tab.store(:local, "scenario", text.replace(from, to), is_heard: false)
}

test "a tab that hasn't heard of a lower limit doesn't put the old one back" {
  tab = open_page()
  save_unheard(tab, `"limit":5000`, `"limit":4000`)
  enter(tab, "Volume needed", "3100")
  tab.reload()
  expect tab.value("Flow limit in The Narrows") == "4000" and tab.value("Volume needed") == "3100"
}

test "a save that can't be read gives way to the first example" {
  tab = open_page()
  text = tab.stored(:local, "scenario") else panic("the date was saved")
  tab.store(:local, "scenario", text.replace(`"need":3000`, `"need":-5`))
  tab.reload()
  expect tab.value("Volume needed") == "3000" and tab.value("Start filling on") != "2030-03-11"
}

test "the calculator still works when nothing can be saved" {
  tab = open_page()
  tab.set_storage_full(true)
  enter(tab, "Existing flow", "1500")
  expect headline(tab) == "Release 4,077 ML/day for 5 days"
}
