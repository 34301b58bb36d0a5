// The daily forecast of the flow at the inlet, and the text that it's pasted as.
import json { Json }
import time { Date }
import unicode
import ./fill_date { FillDate, first_year, last_year }
import ./river { Flow }

pub const max_lines = 90

pub type Flows = List<Flow> where 1 <= it.size <= max_lines

// `flows` has the river's flow with no release, for consecutive dates from `first`. Each is a
// FillDate, since it may become the start.
pub data Forecast { first: FillDate, flows: Flows }
  where first.day_number() + flows.size - 1 <= fill_date.latest.day_number()

pub Forecast is Json

pub fn Forecast.date_at(self, at: Size) -> FillDate {
  require at < @flows.size
  claim time.epoch_day(result) == time.epoch_day(@first) + at

  @first.plus_days(at) else panic("a FillDate is far from any limit")
}

pub fn Forecast.has_ended(self, today: Date) -> Bool {
  claim result == every at in 0..@flows.size { time.epoch_day(@first) + at < time.epoch_day(today) }

  @date_at(@flows.size - 1) < today
}

pub table Fault | reason: Str {
  no_separator  | "needs a date, then a tab or a comma, and then a flow"
  bad_date      | "needs a real date from {first_year} to {last_year}, like 2030-03-11 or 11/3/2030"
  many_flows    | "needs just one flow, in quotes if it has a comma"
  bad_flow      | "needs a flow that's a whole number from 0 to 1,000,000"
  out_of_order  | "needs the date that follows the one before it"
  too_many      | "is past the 90 days that a forecast can have"
}

// `number` counts from 1, and counts blank lines too, so that the line can be found.
pub data BadLine { number: Int, fault: Fault }

// Returns none if there's nothing but blank lines, and fails at the first line that's bad.
pub fn read_forecast(text: Str) -> Forecast? {
  var first: FillDate? = none, flows = List<Flow>()
  for at, padded in text.lines() {
    line = unicode.trim(padded)
    if line.is_empty() { continue }

    number = at + 1
    if flows.size == max_lines { fail BadLine { number, fault: :too_many } }
    (date_text, rest) = cut_line(line) else fail BadLine { number, fault: :no_separator }
    date = read_date(date_text) else fail BadLine { number, fault: :bad_date }
    if has_many_columns(rest) { fail BadLine { number, fault: :many_flows } }
    flow = read_flow(unicode.trim(rest[1..])) else fail BadLine { number, fault: :bad_flow }
    if first is none { first = date }
    if first?.plus_days(flows.size) != date { fail BadLine { number, fault: :out_of_order } }
    flows.push(flow)
  }

  Forecast { first: try first, flows }
}

// A date has no tab or comma in it, so the first of either ends it, and begins the rest.
fn cut_line(line: Str) -> (Str, Str)? {
  end = try line.bytes.find_where(byte => byte is '\t' | ',')
  (unicode.trim(line[..end]), line[end..])
}

// With no space after the date's comma, a line is a CSV file's, where every comma that's outside
// quotes begins a column.
fn has_many_columns(rest: Str) -> Bool {
  columns = rest.strip_prefix(",") else return false
  is_spaced = columns != unicode.trim(columns)
  not is_spaced
    and columns.split('"').list().chunks(2).any(outside_first => outside_first[0].has(','))
}

fn read_date(text: Str) -> FillDate? {
  [day, month, year] = text.split('/').list() else return FillDate.of(try Date.parse(text))
  FillDate.of(try Date.of(try read_digits(year), try read_digits(month), try read_digits(day)))
}

// A comma is only taken for a thousands mark where it can't be a decimal one, as in "1,40" or
// "0,400". A CSV file puts quotes round a number that has one.
fn read_flow(text: Str) -> Flow? {
  bare = text.strip_prefix(`"`)?.strip_suffix(`"`) else text
  flow = try Flow.of(try read_digits(bare.replace(",", "")))
  if bare.has(',') and bare != flow.with_commas() { return none }
  flow
}

fn read_digits(text: Str) -> Int? { text.bytes.parse_digits(10) }

pub fn write_forecast(forecast: Forecast?) -> Text {
  dated = forecast else return ""
  List.filled_by(dated.flows.size, at => "{dated.date_at(at)}, {dated.flows[at]}").join("\n")
}
