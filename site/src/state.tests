import test_tabs { BrowserTab, css, open_tab, role }
import ./helpers { enter, headline, open_page, open_with_schedule }

with test_tabs

test "the river and a schedule of one's own are still there after a reload" {
  tab = open_page()
  enter(tab, "Inlet share", "62.5")
  enter(tab, "Release on day 1", "4000")
  tab.reload()
  expect tab.value("Inlet share") == "62.5" and tab.value("Start filling on") == "2030-03-11"
  expect headline(tab) == "4,000 to 4,656 ML/day for 4 days won't work"
}

test "Undo brings back a stretch, and Redo takes it away again" {
  tab = open_tab("/")
  tab.click("Remove The Narrows")
  tab.click("Undo")
  expect tab.value("Flow limit in The Narrows") == "5000" and tab.is_disabled("Undo")
  tab.click("Redo")
  expect not tab.is_visible("Remove The Narrows") and tab.is_disabled("Redo")
}

test "Undo takes back an entry that was still being typed" {
  tab = open_page()
  tab.type("Volume needed", "4000")
  tab.click("Undo")
  expect tab.value("Volume needed") == "3000" and tab.value("Start filling on") == "2030-03-11"
}

test "two tabs keep each other's entries, and neither can undo the other's" {
  first = open_page()
  second = open_tab("/")
  first.type("Volume needed", "4000")
  enter(second, "Existing flow", "1500")
  expect first.is_disabled("Undo")
  first.press("enter")
  for tab in [first, second] {
    expect tab.value("Volume needed") == "4000" and tab.value("Existing flow") == "1500"
  }
}

// Changes the save as another tab would, before this one has been told.
fn save_unheard(tab: BrowserTab, from: Str, to: Str) {
  text = tab.stored(:local, "scenario") else panic("the date was saved")
  expect text.contains(from)
  tab.store(:local, "scenario", text.replace(from, to), is_heard: false)
}

test "a tab that hasn't heard of a lower limit doesn't put the old one back" {
  tab = open_page()
  save_unheard(tab, `"limit":5000`, `"limit":4000`)
  enter(tab, "Volume needed", "3100")
  tab.reload()
  expect tab.value("Flow limit in The Narrows") == "4000" and tab.value("Volume needed") == "3100"
}

type Edit = field | stretch | add | remove | reorder | length | release | example | undo | redo

fn make(tab: BrowserTab, kind: Edit) {
  match kind {
    :field => enter(tab, "Volume needed", "3100")
    :stretch => enter(tab, "Seepage in The Narrows", "70")
    :add => tab.click("Add a stretch")
    :remove => tab.click("Remove Lignum Plains")
    :reorder => {
      tab.focus("Move Lignum Plains")
      for key in ["space", "up", "space"] { tab.press(key) }
    }
    :length => tab.click("10 days: 40,070 ML")
    :release => enter(tab, "Release on day 2", "5100")
    :example => {
      for target in ["Examples", "A large lake, a month away"] { tab.click(target) }
      tab.press("escape")
    }
    :undo => tab.click("Undo")
    :redo => tab.click("Redo")
  }
}

// Opens a page that has a step to undo and one to redo.
fn open_midway() -> BrowserTab {
  tab = open_page()
  enter(tab, "Volume needed", "2000")
  tab.click("Undo")
  tab
}

test "no kind of edit loses a save that the tab hasn't heard of, and nor does undoing it" {
  set_time_limit(120s)
  kind = Edit.all[each(0..Edit.all.size)]
  tab = open_midway()

  // The other tab removes the first stretch, so the rest are no longer where this one saw them.
  gorge = `{"id":1,"name":"Granite Gorge","delay":2,"seepage":40,"loss":5.0,"limit":8000},`
  save_unheard(tab, gorge, "")
  make(tab, kind)
  expect not tab.is_visible("Remove Granite Gorge") and tab.is_visible("Remove Red Gum Flats")
  expect tab.value("Seepage in The Narrows") == (if kind == :stretch { "70" } else { "60" })
  while tab.is_enabled("Undo") { tab.click("Undo") }
  tab.reload()
  expect not tab.is_visible("Remove Granite Gorge") and tab.value("Volume needed") == "3000"
}

test "a release that's typed goes into the schedule as another tab left it" {
  (day, answer) =
    each((2, "4,000 to 5,200 ML/day for 3 days"), (5, "4,000 to 4,200 ML/day for 3 days"))
  tab = open_page()
  save_unheard(tab, `"least_water"`, `{"by_hand":[4000,4100,4200]}`)
  enter(tab, "Release on day {day}", "5200")
  expect headline(tab) == "{answer} won't work"
}

test "a length doesn't replace a schedule that another tab has just typed, without asking" {
  tab = open_page()
  save_unheard(tab, `"least_water"`, `{"by_hand":[4000,4100,4200]}`)
  tab.click("Longer")
  tab.click("Cancel")
  expect headline(tab) == "4,000 to 4,200 ML/day for 3 days won't work"
}

test "a typed schedule that's longer than the recommended one isn't replaced without asking" {
  tab = open_page()
  tab.click("Add a day")
  enter(tab, "Release on day 6", "4000")
  tab.click("Shorter")
  expect tab.is_visible("Replace your own schedule?")
  tab.click("Cancel")
  expect tab.count(css(".schedule tbody tr")) == 6
  for at, release in [5090, 5090, 5090, 5090, 5090, 4000] {
    expect tab.value("Release on day {at + 1}") == "{release}"
  }

  expect tab.texts(css(".balance .wetland dd")) == ["3,298 ML"]
}

// This is "Same water, spread thin" over 7 days, which is the first example's 25,450 ML.
const thinned: List<Int> = [3636, 3636, 3636, 3636, 3636, 3635, 3635]

// Most of these are easily taken for a schedule that the page worked out.
test "whatever schedule was typed, everything that would replace it asks first" {
  set_time_limit(120s)
  releases = each(
    List.filled(2, 5090),
    List.filled(5, 5090),
    List.filled(6, 4729),
    List.filled(40, 0),
    thinned.reversed(),
    [3637] + thinned[1..],
    thinned[..6] + [3634],
    thinned + [0],
  )
  tab = open_with_schedule(releases)
  save = tab.stored(:local, "scenario")
  for target in [
    "Shorter", "Longer", "Use least water", "10 days: 40,070 ML", "Try it: Short and high",
    "Try it: Long and gentle", "Try it: Same water, spread thin", "The same swamp in a wet spring",
  ] {
    if not tab.is_visible(target) { tab.click("Examples") }
    tab.click(target)
    expect tab.has_text(role(:dialog), "Replace your")
    tab.click("Cancel")
    expect tab.stored(:local, "scenario") == save
  }
}

test "a typed schedule is asked about even when no other would work" {
  tab = open_with_schedule(thinned)
  enter(tab, "Inlet threshold", "4500")
  tab.click("Longer")
  expect tab.is_visible("Replace your own schedule?")
}

test "the lesson's own thin schedule gives way without a question" {
  tab = open_page()
  for target in ["7 days: 31,296 ML", "Try it: Same water, spread thin"] { tab.click(target) }
  for at, release in thinned { expect tab.value("Release on day {at + 1}") == "{release}" }
  tab.click("Shorter")
  expect headline(tab) == "Release 4,729 ML/day for 6 days"
}

test "a save that can't be read gives way to the first example, and the page says so" {
  tab = open_page()
  text = tab.stored(:local, "scenario") else panic("the date was saved")
  tab.store(:local, "scenario", text.replace(`"need":3000`, `"need":-5`))
  tab.reload()
  expect tab.value("Volume needed") == "3000" and tab.value("Start filling on") != "2030-03-11"
  expect tab.texts(css(".alert"))
    == ["Your saved entries couldn't be read, so this is an example river, and not yours."]
  enter(tab, "Volume needed", "4000")
  expect tab.count(css(".alert")) == 0
}

test "a save in which two stretches share an id can't be read" {
  tab = open_page()
  text = tab.stored(:local, "scenario") else panic("the date was saved")
  tab.store(:local, "scenario", text.replace(`"id":3`, `"id":1`))
  tab.reload()
  expect tab.texts(css(".alert"))
    == ["Your saved entries couldn't be read, so this is an example river, and not yours."]
  enter(tab, "Flow limit in The Narrows", "4500")
  expect tab.value("Flow limit in Granite Gorge") == "8000"
  expect tab.value("Flow limit in The Narrows") == "4500"
}

test "every example's save still opens, as stretches are removed, added and moved" {
  set_time_limit(120s)
  tab = open_page()
  for target in ["Examples", Example.all[each(0..Example.all.size)].title] { tab.click(target) }
  remove = css(`.stretches li:nth-child(2) [aria-label^="Remove"]`)
  for target in [remove, "Add a stretch", "Add a stretch"] { tab.click(target) }
  tab.focus("Move Stretch {tab.count(css(".stretch"))}")
  for key in ["space", "up", "up", "space"] { tab.press(key) }
  stretches = tab.count(css(".stretch"))
  tab.reload()
  expect tab.count(css(".stretch")) == stretches and tab.value("Start filling on") == "2030-03-11"
}

test "the calculator still works when nothing can be saved" {
  tab = open_page()
  tab.set_storage_full(true)
  enter(tab, "Existing flow", "1500")
  expect headline(tab) == "Release 4,077 ML/day for 5 days"
  enter(tab, "Volume needed", "4000")
  expect tab.value("Existing flow") == "1500"
  tab.click("Undo")
  expect headline(tab) == "Release 4,077 ML/day for 5 days"
}
