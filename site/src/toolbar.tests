import test_tabs
import ./helpers { enter, headline, open_page }

with test_tabs

test "an example replaces the river but not the date, and Undo brings one's own back" {
  (title, answer) = each(
    ("A swamp below a narrow stretch", "Release 5,090 ML/day for 5 days"),
    ("The same swamp in a wet spring", "Release 2,920 ML/day for 5 days"),
    ("A large lake, a month away", "Release 9,601 to 9,604 ML/day for 24 days"),
    ("A billabong that's out of reach", "No schedule of up to 180 days fits this river"),
  )
  tab = open_page()
  enter(tab, "Release on day 1", "5100")
  tab.click("Examples")
  tab.click(title)
  tab.click("Replace")
  expect headline(tab) == answer and tab.value("Start filling on") == "2030-03-11"
  tab.click("Undo")
  expect headline(tab) == "Release 5,090 to 5,100 ML/day for 5 days"
}

test "picking an example isn't enough to lose one's own river" {
  tab = open_page()
  enter(tab, "Name of The Narrows", "Barmah Choke")
  tab.click("Examples")
  tab.click("A large lake, a month away")
  tab.reload()
  expect tab.is_visible("Name of Barmah Choke")
}

test "one example gives way to another without a question, whatever its date and length" {
  tab = open_page()
  tab.click("Longer")
  for title in ["A large lake, a month away", "The same swamp in a wet spring"] {
    tab.click("Examples")
    tab.click(title)
  }

  expect headline(tab) == "Release 2,920 ML/day for 5 days"
}
