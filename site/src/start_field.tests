// Typing a date takes Chromium, whose field has the month first.
import sim { always }
import test_tabs { BrowserTab, css, wait }
import ./helpers { download_column, headline, open_page }

with test_tabs

const start = "Start filling on"

// The reload leaves nothing to undo.
fn open_afresh() -> BrowserTab {
  tab = open_page()
  tab.reload()
  tab
}

table key_for(sign: Char) -> Text {
  '<'  => "left"
  'x'  => "backspace"
  '^'  => "up"
  '>'  => "right"
  else => "{sign}"
}

fn press_keys(tab: BrowserTab, signs: Str) {
  tab.focus(start)
  for sign in signs.chars { tab.press(key_for(sign)) }
}

fn tab_out(tab: BrowserTab) {
  while tab.is_focused(start) { tab.press("tab") }
}

test "a refused date stops one press of Download CSV, and the next file has the old start" {
  set_time_limit(120s)
  tab = open_afresh()
  press_keys(tab, each("04312030", "02302030", "11201999"))
  tab.click("Download CSV")
  expect tab.downloads().is_empty() and tab.has_text(css("#no-file"), "“Start filling on”")
  expect tab.value(start) == "2030-03-11"
  expect download_column(tab, :leaves)[0] == "2030-03-01"
  tab.reload()
  expect tab.value(start) == "2030-03-11"
}

test "a valid date is one step to undo and to redo" {
  set_time_limit(120s)
  tab = open_afresh()
  press_keys(tab, "04252031")
  tab_out(tab)
  expect tab.texts(css(".dates strong"))[1] == "Fri 25 Apr 2031"
  tab.click("Undo")
  expect tab.value(start) == "2030-03-11" and tab.is_disabled("Undo")
  tab.click("Redo")
  expect tab.value(start) == "2031-04-25" and tab.is_disabled("Redo")
}

test "a valid date that's still being typed goes into the file" {
  set_time_limit(120s)
  tab = open_afresh()
  press_keys(tab, "04252031")
  if each(false, true) {
    tab.click("Download CSV")
  } else {
    tab.fire_event("Download CSV", "click")
  }

  expect tab.downloads().map(file => file.name) == ["release-2031-04-15.csv"]
  expect tab.downloads()[0].text().contains("1,2031-04-15,5090,")
}

test "one click takes a date that's still being typed and does its own job, as two steps to undo" {
  set_time_limit(120s)
  tab = open_afresh()
  press_keys(tab, "04252031")
  tab.click("Longer")
  expect headline(tab) == "Release 4,729 ML/day for 6 days"
  expect tab.texts(css(".dates strong"))[1] == "Fri 25 Apr 2031"
  tab.click("Undo")
  expect headline(tab) == "Release 5,090 ML/day for 5 days" and tab.value(start) == "2031-04-25"
  tab.click("Undo")
  expect tab.value(start) == "2030-03-11"
}

type Exit = tab | shift_tab | click_field | click_text | tap_field | enter_and_tab | reload

fn leave(tab: BrowserTab, exit: Exit) {
  if exit == :enter_and_tab { tab.press("enter") }
  match exit {
    :tab | :enter_and_tab => tab_out(tab)
    :shift_tab => while tab.is_focused(start) { tab.press("shift+tab") }
    :click_field => tab.click("Existing flow")
    :click_text => tab.click(css("h1"))
    :tap_field => tab.tap("Existing flow")
    :reload => tab.reload()
  }
}

// Most of these pass through dates that are valid.
test "however a refused date is typed and left, nothing changes, even for a moment" {
  set_time_limit(120s)
  exit = Exit.all[each(0..Exit.all.size)]
  tab = open_afresh()
  save = tab.stored(:local, "scenario")
  for signs in ["04312030", "02302030", "11201999", "0425203", "^>^x", "x"] {
    always(
      () => tab.stored(:local, "scenario") == save,
      () => {
        press_keys(tab, signs)
        leave(tab, exit)
      },
    )

    expect tab.value(start) == "2030-03-11" and tab.is_disabled("Undo")
    expect tab.texts(css(".dates strong"))[1] == "Mon 11 Mar 2030"
    expect tab.count(css("input:invalid")) == 0
    if exit != :reload { expect tab.has_text(css("#notices"), "Start filling on: ") }
  }
}

test "however a valid date is typed and left, it's the only one that's saved" {
  set_time_limit(120s)
  (signs, date) =
    each(("04252031", "2031-04-25"), ("^^>^", "2030-05-12"), ("0431<15", "2030-04-15"))
  tab = open_afresh()
  save = tab.stored(:local, "scenario") else panic("the date was saved")
  for exit in Exit.all.filter(it => it != :reload) {
    always(() => tab.stored(:local, "scenario") == save, () => press_keys(tab, signs))
    leave(tab, exit)
    expect tab.stored(:local, "scenario") == save.replace("2030-03-11", date)
    tab.click("Undo")
    expect tab.value(start) == "2030-03-11" and tab.is_disabled("Undo")
  }
}

// A browser tells the field that it has been left, though it keeps the page's focus.
test "a look at another window doesn't enter a date that's half typed" {
  tab = open_afresh()
  press_keys(tab, "043")
  for event in ["blur", "focusout"] { tab.fire_event(start, event) }
  expect tab.value(start) == "2030-04-03"
  tab.press("1")
  tab_out(tab)
  expect tab.value(start) == "2030-03-11" and tab.is_disabled("Undo")
}

test "a date from the calendar takes effect at once, even after some keys" {
  set_time_limit(120s)
  (signs, chosen) = each(("", "Tue 12 Mar 2030"), ("0320", "Thu 21 Mar 2030"))
  tab = open_afresh()
  press_keys(tab, signs)
  if each(false, true) {
    tab.press("space")
  } else {
    field = tab.bounding_box(start)
    tab.point_at(start, field.width - 20.0, field.height / 2.0)
    tab.pointer_down()
    tab.pointer_up()
  }

  wait(1s)
  for key in ["right", "enter"] { tab.press(key) }
  expect tab.is_focused(start) and tab.texts(css(".dates strong"))[1] == chosen
}

test "passing through the field doesn't put back a start that another tab has changed" {
  tab = open_afresh()
  press_keys(tab, ">")
  save = tab.stored(:local, "scenario") else panic("the date was saved")
  tab.store(:local, "scenario", save.replace("2030-03-11", "2030-06-01"))
  tab_out(tab)
  expect tab.value(start) == "2030-06-01" and tab.is_disabled("Undo")
}
