// A press of Download CSV that cuts off an entry, whether or not that's valid.
import test_tabs { BrowserTab, css }
import ./helpers {
  controls_of, download_column, enter, forecast_box, open_on_device, open_page, paste_text,
}

with test_tabs

fn expect_no_file(tab: BrowserTab, field: Str) {
  expect tab.downloads().is_empty()
  expect tab.texts(css(".schedule [role=alert]"))
    == ["No file was made, because what you entered for “{field}” wasn't valid."]
}

test "a limit that isn't valid gets no file, until it's corrected" {
  tab = open_page()
  tab.type("Flow limit in The Narrows", "4 500")
  if each(false, true) { tab.press("enter") }
  tab.click("Download CSV")
  expect_no_file(tab, "Flow limit in The Narrows")

  tab.type("Flow limit in The Narrows", "4,500")
  expect download_column(tab, :release) == ["4473", "4473", "4473", "4473", "4468", "4468", "4468"]
  expect not tab.screen().contains("No file was made")
}

test "a release that isn't valid gets no file, until it's put back" {
  tab = open_page()
  tab.type("Release on day 2", "5100 ML")
  tab.click("Download CSV")
  expect_no_file(tab, "Release on day 2")

  expect tab.value("Release on day 2") == "5090"
  expect download_column(tab, :release) == ["5090", "5090", "5090", "5090", "5090"]
}

test "no field that's blank or out of range gets a file, and each is named" {
  set_time_limit(120s)
  (has_entered, is_blank) = (each(false, true), each(false, true))
  tab = open_page()

  // A name is left out, since any text will do for one, and it isn't in the file.
  fields =
    controls_of(tab, "input:not([type=range])").filter(name => not name.starts_with("Name of "))
  expect fields.size == tab.count(css("input:not([type=range], [maxlength])"))
  for field in fields {
    out_of_range = if field == "Start filling on" { "0203-03-11" } else { "1000001" }
    tab.type(field, if is_blank { "" } else { out_of_range })
    if has_entered { tab.press("enter") }
    tab.click("Download CSV")
    expect_no_file(tab, field)
  }

  expect download_column(tab, :release) == ["5090", "5090", "5090", "5090", "5090"]
}

type Press = click | double_click | tap | focus_and_click | click_alone

// The last two are how software presses a button, as for someone who controls the page by voice.
fn press_download(tab: BrowserTab, press: Press) {
  if press == :focus_and_click { tab.focus("Download CSV") }
  match press {
    :click => tab.click("Download CSV")
    :double_click => tab.double_click("Download CSV")
    :tap => tab.tap("Download CSV")
    :focus_and_click | :click_alone => tab.fire_event("Download CSV", "click")
  }
}

test "however Download CSV is pressed, text that isn't valid stops that press and no other" {
  set_time_limit(120s)
  press = Press.all[each(0..Press.all.size)]
  tab = open_on_device(has_touch: true)
  for has_entered in [false, true] {
    for field in ["Flow limit in The Narrows", "Release on day 2"] {
      before = tab.value(field)
      tab.type(field, "4 500")
      if has_entered { tab.press("enter") }
      press_download(tab, press)
      expect_no_file(tab, field)

      // The page puts the field back only once it has been left.
      if press == :click_alone { enter(tab, field, before) }
      expect tab.value(field) == before
    }
  }

  press_download(tab, press)
  expect not tab.downloads().is_empty() and not tab.screen().contains("No file was made")
}

test "however Download CSV is pressed, a valid entry that's still being typed is in the file" {
  set_time_limit(120s)
  press = Press.all[each(0..Press.all.size)]
  tab = open_on_device(has_touch: true)
  is_correction = each(false, true)
  if is_correction { enter(tab, "Release on day 2", "5 100") }
  tab.type("Release on day 2", "5100")
  press_download(tab, press)

  // A field stays marked as not valid until it's entered or left, and a click alone does neither.
  if is_correction and press == :click_alone { return expect_no_file(tab, "Release on day 2") }
  expect not tab.downloads().is_empty()
  for file in tab.downloads() { expect file.text().contains(",5100,1893,602,2605,") }
}

test "however Download CSV is pressed, a forecast that's still in its box is used or refused" {
  set_time_limit(120s)
  press = Press.all[each(0..Press.all.size)]
  tab = open_on_device(width: each(1280, 390), has_touch: true)
  tab.type(forecast_box, "2030-03-11, 1400 ML")
  press_download(tab, press)
  expect tab.downloads().is_empty() and tab.has_text(css("#no-file"), "Line 1 needs a flow")

  tab.type(forecast_box, "2030-03-11, 1400")
  press_download(tab, press)
  expect not tab.downloads().is_empty()
  for file in tab.downloads() { expect file.text().contains(",4223,1623,600,2000,") }
}

test "a refused field stops one press, and a refused forecast stops the next" {
  set_time_limit(120s)
  tab = open_page()
  paste_text(tab, "soon")
  tab.type("Volume needed", "lots")
  tab.click("Download CSV")
  expect_no_file(tab, "Volume needed")
  expect tab.value("Volume needed") == "3000"

  tab.click("Download CSV")
  expect tab.downloads().is_empty()
  expect tab.texts(css("#no-file")) == [
    "No file was made, because what you entered for “Forecast at the inlet” wasn't valid. Line 1 needs a date, then a tab or a comma, and then a flow.",
  ]

  tab.type(forecast_box, "")
  expect download_column(tab, :release) == ["5090", "5090", "5090", "5090", "5090"]
}

test "a field that was left, and so put back, doesn't stop a later press" {
  (left_for, is_by_key) = (each("Existing flow", "Download CSV"), each(false, true))
  tab = open_page()
  tab.type("Release on day 1", "5100 ML")
  tab.focus(left_for)
  expect tab.value("Release on day 1") == "5090"
  if is_by_key { tab.press_in("Download CSV", "enter") } else { tab.click("Download CSV") }
  expect tab.downloads().size == 1
}

test "nor does it stop a press by software, once the focus has been elsewhere" {
  tab = open_page()
  tab.type("Release on day 1", "5100 ML")
  tab.focus("Existing flow")
  press_download(tab, :focus_and_click)
  expect tab.downloads().size == 1
}

test "on a phone, the field's own notice neither takes the press nor hides the reason" {
  tab = open_on_device(width: 390, has_touch: true)
  tab.type("Flow limit in The Narrows", "4 500")
  press_download(tab, each(Press.click, Press.tap))
  expect_no_file(tab, "Flow limit in The Narrows")
  reason = tab.bounding_box(css("#no-file"))
  expect 0.0 <= reason.y and reason.y + reason.height <= tab.bounding_box(css("#notices")).y
}
