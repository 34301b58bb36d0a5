import test_tabs { BrowserTab, css }
import ./helpers {
  badges, download_column, enter, headline, notes, open_page, paste, releases, spring_rise,
}

with test_tabs

const step = "Release step"

fn open_with_step(text: Str) -> BrowserTab {
  tab = open_page()
  enter(tab, step, text)
  tab
}

test "all that's shown, and the file, are for the rounded releases" {
  tab = open_with_step("100")
  expect headline(tab) == "Release 5,100 ML/day for 5 days"
  expect badges(tab) == ["Workable", "Least water for an even schedule"]
  expect tab.has_text(css(".dates"), "the wetland has 3,010 ML by the end of Fri 15 Mar 2030.")
  expect tab.texts(css(".balance dd")) == ["25,500 ML", "9,465 ML", "3,010 ML", "13,025 ML"]
  expect tab.texts(css(".peak-label"))[2] == "4,898"
  expect tab.texts(css(".figure small"))[0] == "3,010 ML over 5 days"
  expect download_column(tab, :release) == ["5100", "5100", "5100", "5100", "5100"]
  expect download_column(tab, :wetland) == ["602", "602", "602", "602", "602"]
}

test "the step starts at 1, and is undone, redone and saved" {
  tab = open_with_step("100")
  tab.click("Undo")
  expect tab.value(step) == "1" and headline(tab) == "Release 5,090 ML/day for 5 days"
  tab.click("Redo")
  tab.reload()
  expect tab.value(step) == "100" and headline(tab) == "Release 5,100 ML/day for 5 days"
}

test "a save from before there were steps opens with a step of 1" {
  tab = open_with_step("100")
  save = tab.stored(:local, "scenario") else panic("the step was saved")
  tab.store(:local, "scenario", save.replace(`,"step":100`, ""))
  tab.reload()
  expect tab.value(step) == "1" and tab.value("Start filling on") == "2030-03-11"
  expect headline(tab) == "Release 5,090 ML/day for 5 days" and tab.count(css(".alert")) == 0
}

test "lengths are compared by their rounded totals" {
  tab = open_with_step("100")
  tab.click("Longer")
  expect headline(tab) == "Release 4,800 ML/day for 6 days"
  expect tab.texts(css(".balance .wetland dd")) == ["3,114 ML"]
  expect badges(tab) == ["Workable", "3,300 ML more than it needs to use"]
  expect tab.is_visible("6 days: 28,800 ML")
  enter(tab, step, "10")
  tab.click("Use least water")
  expect headline(tab) == "Release 5,090 ML/day for 5 days"
}

// Five days would take 5,500 ML/day, and The Narrows has room for 5,220.
test "a longer schedule is recommended if rounding up takes the shorter over a limit" {
  tab = open_with_step("500")
  expect headline(tab) == "Release 5,000 ML/day for 6 days"
  tab.click("Shorter")
  expect headline(tab) == "5,500 ML/day for 5 days won't work"
}

test "each day of a forecast is rounded up by itself" {
  tab = open_with_step("50")
  paste(tab, spring_rise)
  expect releases(tab) == [5100, 5100, 4950, 4250, 3250]
  expect download_column(tab, :wetland) == ["602", "602", "601", "607", "611"]
  expect tab.texts(css(".balance dd")) == ["22,650 ML", "8,586 ML", "3,023 ML", "11,041 ML"]
}

test "starts that tie once they're rounded go to the earliest" {
  tab = open_page()
  enter(tab, "Volume needed", "400")
  paste(tab, [2300, 2400, 2350])
  tab.click("Find the best start")
  expect tab.value("Start filling on") == "2030-03-12" and releases(tab) == [2053]
  enter(tab, step, "500")
  tab.click("Find the best start")
  expect tab.value("Start filling on") == "2030-03-11" and releases(tab) == [2500]
  expect tab.has_text(css(".dates"), "the wetland has 483 ML")
}

test "a typed schedule keeps its releases, and is workable only while they're on the step" {
  tab = open_with_step("100")
  enter(tab, "Release on day 2", "5090")
  enter(tab, "Release on day 4", "5150")
  expect releases(tab) == [5100, 5090, 5100, 5150, 5100]
  expect badges(tab) == ["Not workable", "Your own schedule"]
  expect tab.texts(css(".problem")) == ["Day 2's release isn't a multiple of 100 ML."]
  expect tab.is_disabled("Download CSV")
  expect notes(tab) == ["", "", "", "", ""]

  enter(tab, step, "10")
  expect download_column(tab, :release) == ["5100", "5090", "5100", "5150", "5100"]
  expect tab.texts(css(".balance .wetland dd")) == ["3,022 ML"]

  enter(tab, step, "100")
  enter(tab, "Release on day 2", "5000")
  expect tab.texts(css(".problem")).last() == "Day 4's release isn't a multiple of 100 ML."
  enter(tab, "Release on day 4", "5200")
  expect badges(tab)[0] == "Workable"
  expect tab.texts(css(".balance .wetland dd")) == ["3,011 ML"]
}

test "a step that isn't valid is refused, and stops the press that cuts it off" {
  tab = open_with_step("100")
  for text in ["0", "1001", "2.5", ""] {
    enter(tab, step, text)
    expect tab.is_visible("A whole number, 1 to 1,000")
    tab.focus("Existing flow")
    tab.type(step, text)
    tab.click("Download CSV")
    expect tab.downloads().is_empty() and tab.has_text(css("#no-file"), "“Release step”")
    expect tab.value(step) == "100" and headline(tab) == "Release 5,100 ML/day for 5 days"
  }
}

test "a step that's still being typed goes into the file, or rules a typed schedule out" {
  tab = open_page()
  tab.type(step, "100")
  expect download_column(tab, :release) == ["5100", "5100", "5100", "5100", "5100"]
  enter(tab, "Release on day 2", "5200")
  tab.type(step, "1,000")
  tab.click("Download CSV")
  expect tab.downloads().size == 1
  expect tab.texts(css(".problem")) == ["Day 1's release isn't a multiple of 1,000 ML."]
}

test "an example asks before it sets the step back to 1" {
  tab = open_with_step("100")
  for (reply, left) in [("Cancel", "100"), ("Replace", "1")] {
    for target in ["Examples", "A swamp below a narrow stretch", reply] { tab.click(target) }
    expect tab.value(step) == left
  }
}

test "the lesson's cases are on the step too, and the thin one still gives way without a question" {
  tab = open_with_step("100")
  expect tab.texts(css(".case small"))
    == ["5,100 ML/day for 5 days", "3,700 ML/day for 15 days", "1,700 ML/day for 15 days"]
  for target in ["Longer", "Try it: Same water, spread thin"] { tab.click(target) }
  expect releases(tab) == [4300, 4300, 4300, 4200, 4200, 4200]
  expect tab.count(css(".problem")) == 1
  tab.click("Shorter")
  expect headline(tab) == "Release 5,100 ML/day for 5 days"
}

test "on a river with no toll, the lesson says that rounding is what a length costs" {
  tab = open_page()
  for name in ["Granite Gorge", "Red Gum Flats", "The Narrows", "Lignum Plains"] {
    for field in ["Seepage", "Loss"] { enter(tab, "{field} in {name}", "0") }
  }

  enter(tab, "Inlet share", "100")
  enter(tab, "Existing flow", "2500")
  expect tab.has_text(css(".toll"), "makes little difference.")
  enter(tab, step, "1000")
  expect tab.has_text(css(".toll"), "makes little difference, apart from rounding up to the step.")
}
