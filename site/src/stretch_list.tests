import test_tabs { css }
import ./helpers { enter, headline, open_page }

with test_tabs

test "a longer delay opens the dam earlier, and the wetland fills on the same days" {
  tab = open_page()
  enter(tab, "Delay in Red Gum Flats", "5")
  expect tab.texts(css(".dates strong"))
    == ["Wed 27 Feb 2030", "Mon 11 Mar 2030", "Fri 15 Mar 2030"]
}

test "a stretch's limit and losses change the answer" {
  (field, text, answer) = each(
    ("Flow limit in The Narrows", "5342", "Release 5,632 ML/day for 4 days"),
    ("Flow limit in The Narrows", "5341", "Release 5,090 ML/day for 5 days"),
    ("Seepage in Granite Gorge", "140", "Release 5,190 ML/day for 5 days"),
    ("Loss in Granite Gorge", "0", "Release 4,837 ML/day for 5 days"),
  )
  tab = open_page()
  enter(tab, field, text)
  expect headline(tab) == answer
}

test "the stretch that's in the way is marked, and named" {
  tab = open_page()
  expect tab.count(css(".stretch .badge")) == 0
  enter(tab, "Name of The Narrows", "The Choke")
  enter(tab, "Flow limit in The Choke", "900")
  expect tab.count(css(".stretch .badge")) == 1
  expect tab.count(css(`[aria-label="Name of The Choke"] + .badge`)) == 1
  enter(tab, "Loss in The Choke", "100")
  expect tab.texts(css(".problem")) == ["The Choke loses all the water that's released."]
}

test "stretches can be added up to twelve, and start with only a delay" {
  tab = open_page()
  for _ in 4..12 { tab.click("Add a stretch") }
  expect tab.is_disabled("Add a stretch") and tab.value("Delay in Stretch 12") == "1"
  expect headline(tab) == "Release 5,090 ML/day for 5 days"
}

test "all but the last stretch can be removed" {
  tab = open_page()
  for name in ["The Narrows", "Granite Gorge", "Red Gum Flats"] { tab.click("Remove {name}") }
  expect tab.is_disabled("Remove Lignum Plains")
  expect headline(tab) == "Release 4,923 ML/day for 3 days"
}

test "a narrow stretch that's moved upstream meets a larger pulse" {
  tab = open_page()
  tab.focus("Move The Narrows")
  for key in ["space", "up", "space"] { tab.press(key) }
  expect headline(tab) == "Release 4,278 ML/day for 8 days"
}
