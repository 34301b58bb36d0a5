// A press that ends an entry, which may move the button before the press is over.
import test_tabs { BrowserTab, css }
import ./helpers { column_of, lines_of, open_on_device, releases }

with test_tabs

fn press(tab: BrowserTab, button: Str, is_tap: Bool) {
  if tab.is_enabled(button) {
    return if is_tap { tab.tap(button) } else { tab.click(button) }
  }

  // Those steps refuse a button that's disabled, though the entry may be about to enable it.
  tab.hover(button)
  if is_tap {
    (target, page) = (tab.bounding_box(button), tab.bounding_box(css("main")))
    tab.finger_down(css("main"), target.x - page.x + 20.0, target.y - page.y + 10.0)
    tab.finger_up()
  } else {
    tab.pointer_down()
    tab.pointer_up()
  }
}

test "at the foot of the page, one press of Download CSV takes a new volume and makes its file" {
  set_time_limit(120s)
  tab = open_on_device(width: 1400, height: 900)
  tab.focus("Drop the last day")
  tab.scroll_by(css(".details > small"), 0.0, 5000.0)
  tab.type("Volume needed", "1000")
  press(tab, "Download CSV", each(false, true))
  expect tab.downloads().size == 1
  expect column_of(lines_of(tab.downloads()[0]), :release) == ["4729", "4729"]
}

test "one press takes a typed release, and then adds or drops a day" {
  set_time_limit(120s)
  (width, is_tap) = each((1400, false), (390, false), (390, true))
  tab = open_on_device(width: width, height: 900)
  tab.type("Release on day 5", "4000")
  press(tab, "Add a day", is_tap)
  expect releases(tab) == [5090, 5090, 5090, 5090, 4000, 4000]
  expect tab.texts(css(".problem")) == ["The wetland gets 2,996 ML, which is 4 ML short."]

  for _ in 0..2 { tab.click("Undo") }
  tab.type("Release on day 5", "4000")
  press(tab, "Drop the last day", is_tap)
  expect releases(tab) == [5090, 5090, 5090, 5090]
  expect tab.texts(css(".problem")) == ["The wetland gets 2,400 ML, which is 600 ML short."]
}

// Returns the save, the new files, and how many questions are being asked.
fn outcome(tab: BrowserTab, files_before: Int) -> (Text?, List<Text>, Int) {
  files = tab.downloads()[files_before..].map(file => file.text())
  (tab.stored(:local, "scenario"), files, tab.count(css("dialog[open]")))
}

// Each of these moves the buttons below the answer. The last enables Download CSV as well.
test "whatever the button, pressing it mid-entry does what Enter and then a press does" {
  set_time_limit(240s)
  (choice, field, text) = each(
    (`"least_water"`, "Volume needed", "1000"),
    (`"least_water"`, "Release step", "500"),
    (`{"by_hand":[5090,5090,5090,5090,4000]}`, "Release on day 5", "5090"),
  )
  (width, is_tap) = each((1400, false), (390, true))
  tab = open_on_device(width: width, height: 900)
  save = tab.stored(:local, "scenario")?.replace(`"least_water"`, choice)
  for button in [
    "Longer",
    "Add a stretch",
    "Remove Lignum Plains",
    "Try it: Long and gentle",
    css("button.column:nth-of-type(9)"),
    "Download CSV",
    "Add a day",
    "Drop the last day",
  ] {
    var outcomes = List<(Text?, List<Text>, Int)>()
    for has_entered in [true, false] {
      tab.store(:local, "scenario", save)
      files_before = tab.downloads().size
      tab.type(field, text)
      if has_entered { tab.press("enter") }
      press(tab, button, is_tap)
      outcomes.push(outcome(tab, files_before))
      tab.press("escape")
    }

    expect outcomes[1] == outcomes[0]
  }
}

test "a press that ends an entry can still be called off by moving away" {
  set_time_limit(120s)
  tab = open_on_device(width: 1400, height: 900)
  tab.type("Release on day 5", "4000")
  tab.hover("Add a day")
  tab.pointer_down()
  tab.point_at(css(".schedule h2"), 5.0, 5.0)
  tab.pointer_up()
  expect releases(tab) == [5090, 5090, 5090, 5090, 4000]
}
