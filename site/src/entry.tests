import test_tabs { BrowserTab, css }
import ./steps { download_column, open_page }

with test_tabs

fn expect_no_file(tab: BrowserTab, field: Str) {
  expect tab.downloads().is_empty()
  expect tab.texts(css(".schedule [role=alert]"))
    == ["No file was made, because what you entered for “{field}” wasn't valid."]
}

test "a limit that isn't valid gets no file, until it's corrected" {
  tab = open_page()
  tab.type("Flow limit in The Narrows", "4 500")
  if each(false, true) { tab.press("enter") }
  tab.click("Download CSV")
  expect_no_file(tab, "Flow limit in The Narrows")

  tab.type("Flow limit in The Narrows", "4,500")
  expect download_column(tab, 2) == ["4473", "4473", "4473", "4473", "4468", "4468", "4468"]
  expect not tab.screen().contains("No file was made")
}

test "a release that isn't valid gets no file, until it's put back" {
  tab = open_page()
  tab.type("Release on day 2", "5100 ML")
  tab.click("Download CSV")
  expect_no_file(tab, "Release on day 2")

  expect tab.value("Release on day 2") == "5090"
  expect download_column(tab, 2) == ["5090", "5090", "5090", "5090", "5090"]
}
