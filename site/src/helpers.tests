// What the page tests share: ways to open the page, to fill it in and to read it back.
import test_tabs { BrowserTab, TestFile, css, open_blank_tab, open_tab }
import time { Date }

// Opens the first example, to start filling on Monday 11 March 2030.
pub fn open_page() -> BrowserTab {
  tab = open_tab("/")
  enter(tab, "Start filling on", "2030-03-11")
  tab
}

// Opens it in the same way on a device of the test's choosing.
pub fn open_on_device(width: Int = 1280, height: Int = 800, has_touch: Bool = false) -> BrowserTab {
  tab = open_blank_tab()
  tab.resize(width, height)
  if has_touch { tab.add_touch_screen() }
  tab.visit("/")
  enter(tab, "Start filling on", "2030-03-11")
  tab
}

pub fn enter(tab: BrowserTab, field: Str, text: Str) {
  tab.type(field, text)
  tab.press("enter")
}

// Types a schedule over the one that's shown, which mustn't be longer.
pub fn enter_schedule(tab: BrowserTab, typed: [Int]) {
  for at, release in typed {
    field = "Release on day {at + 1}"
    if not tab.is_visible(field) { tab.click("Add a day") }
    enter(tab, field, "{release}")
  }
}

// Opens the page on a schedule that was typed in earlier, which is quicker than typing a long one.
pub fn open_with_schedule(typed: [Int]) -> BrowserTab {
  tab = open_page()
  text = tab.stored(:local, "scenario") else panic("the date was saved")
  choice = `{"by_hand":[` + typed.map(release => "{release}").join(",") + "]}"
  tab.store(:local, "scenario", text.replace(`"least_water"`, choice))
  tab
}

pub fn headline(tab: BrowserTab) -> Text { tab.texts(css(".answer h2")).join("") }

pub fn badges(tab: BrowserTab) -> List<Text> { tab.texts(css(".answer .badge")) }

// Returns the notes on the table's current page.
pub fn notes(tab: BrowserTab) -> List<Text> { tab.texts(css(".schedule td:nth-last-child(2)")) }

// Names the controls that match a selector. It finds them by going round the page with Tab, so that
// one added later is found too.
pub fn controls_of(tab: BrowserTab, selector: Str) -> List<Text> {
  focused = css("{selector}:focus")
  var names = List<Text>()
  tab.focus("Examples")
  loop {
    // Tabbing through a date's parts would take Chromium, which is much slower.
    if tab.is_focused("Start filling on") { tab.focus("Inlet threshold") } else { tab.press("tab") }
    if tab.count(focused) == 1 { names.push(tab.name_of(focused)) }
    if tab.is_focused("Examples") { return names }
  }
}

// The file's columns, in order.
pub type Column =
  | day
  | leaves
  | release
  | lost
  | wetland
  | downstream
  | arrives
  | at_inlet
  | note
  | existing

// Presses Download CSV, which has to make one file.
pub fn download_lines(tab: BrowserTab) -> List<Text> {
  before = tab.downloads().size
  tab.click("Download CSV")
  files = tab.downloads()
  expect files.size == before + 1
  lines_of(files[before])
}

pub fn lines_of(file: TestFile) -> List<Text> {
  file.text().replace(`"`, "").lines().map(line => Text(line))
}

// Returns one of a file's columns, without the heading.
pub fn column_of(lines: [Text], column: Column) -> List<Text> {
  lines[1..].map(line => Text(line.split(',').list()[Int(column)]))
}

pub fn download_column(tab: BrowserTab, column: Column) -> List<Text> {
  column_of(download_lines(tab), column)
}

// A test's clock starts on Monday 1 March 2027.
pub fn in_days(days: Int) -> Date {
  Date { year: 2027, month: 3, day: 1 }.plus_days(days) else panic("that's near today")
}

// The first example's water takes 10 days, so a start that's any sooner is late.
pub fn open_to_fill_in(days: Int) -> BrowserTab {
  tab = open_tab("/")
  enter(tab, "Start filling on", "{in_days(days)}")
  tab
}

pub const late_warning = "The dam would have had to open already. If it did, type in what it really released, because a new forecast or figure can change past days here. If it didn't, start filling on a later date."
pub const forecast_box = "Forecast at the inlet"
pub const march_11 = Date { year: 2030, month: 3, day: 11 }
pub const spring_rise: List<Int> = [800, 800, 900, 1400, 2100, 2400, 2300, 2000, 1600, 1200]
pub const short_flood: List<Int> = [2000, 3000, 4600, 3000, 2000]

// Writes a forecast as a spreadsheet would copy it.
pub fn lines_from(first: Date, flows: [Int]) -> Text {
  List.filled_by(flows.size, at => "{first.plus_days(at) else first}\t{flows[at]}").join("\n")
}

// Puts text in the forecast's box, and leaves it.
pub fn paste_text(tab: BrowserTab, text: Str) {
  tab.type(forecast_box, "")
  tab.paste(forecast_box, text)
  tab.focus("Existing flow")
}

pub fn paste(tab: BrowserTab, flows: [Int]) { paste_text(tab, lines_from(march_11, flows)) }

pub fn open_with_forecast(flows: [Int]) -> BrowserTab {
  tab = open_page()
  paste(tab, flows)
  tab
}

// Returns the releases on the table's current page, which has to begin with `first_day`.
pub fn releases(tab: BrowserTab, first_day: Int = 1) -> List<Int> {
  List.filled_by(tab.count(css(".schedule tbody tr")), at => {
    tab.value("Release on day {first_day + at}").to_int() else panic("a release is a number")
  })
}
