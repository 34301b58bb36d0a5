import ./helpers { march_11 }

test "a line has either kind of date, a tab or a comma, and a flow that may have commas" {
  expect read_forecast("11/3/2030, 1,400\n2030-03-12\t2100")
    == Forecast { first: march_11, flows: [1400, 2100] }
  expect read_forecast("11/03/2030,0\r\n 12/3/2030 \t 1,000,000\t\r\n2030-03-13,\"1,400\"")
    == Forecast { first: march_11, flows: [0, 1_000_000, 1400] }
}

test "blank lines are ignored, but count in the number of a bad one" {
  expect read_forecast(each("", "\n \t\n")) is none
  expect read_forecast("\n2030-03-11,1\n\t\n2030-03-12,2\n\n")?.flows == [1, 2]
  expect read_forecast("\n2030-03-11,1\n\t\n2030-03-12,x\nworse") fails BadLine {
    number: 4,
    fault: :bad_flow,
  }
}

fn bad_line_in(text: Str) -> BadLine? {
  _ = read_forecast(text) catch bad { return bad }
  none
}

test "each kind of bad line is refused" {
  (line, fault) = each(
    ("2030-03-12 2100", Fault.no_separator),
    ("2030-03-12", Fault.no_separator),
    ("Date, Flow", Fault.bad_date),
    ("30/2/2030, 2100", Fault.bad_date),
    ("12/3/30, 2100", Fault.bad_date),
    ("2030/03/12, 2100", Fault.bad_date),
    ("2030-03-12, 2100 ML", Fault.bad_flow),
    ("2030-03-12, -5", Fault.bad_flow),
    ("2030-03-12, 2100.5", Fault.bad_flow),
    ("2030-03-12,", Fault.bad_flow),
    ("2030-03-12, 1000001", Fault.bad_flow),
    ("2030-03-12, 99999999999999999999", Fault.bad_flow),
    ("2030-03-12, 1,40", Fault.bad_flow),
    ("2030-03-12, 0,400", Fault.bad_flow),
    ("2030-03-12, 2100,900", Fault.bad_flow),
    ("2030-03-12\t21\t00", Fault.bad_flow),
    (`2030-03-12,"1,40"`, Fault.bad_flow),
    ("2030-03-12,1,40", Fault.many_flows),
    ("2030-03-12,800, 950", Fault.many_flows),
    (`2030-03-12,"1,400",950`, Fault.many_flows),
    (`2030-03-12,"800","950"`, Fault.many_flows),
    ("2030-03-13, 2100", Fault.out_of_order),
    ("2030-03-11, 2100", Fault.out_of_order),
    ("2030-03-10, 2100", Fault.out_of_order),
    ("3/12/2030, 2100", Fault.out_of_order),
  )
  expect bad_line_in("11/3/2030, 1,400\n{line}") == BadLine { number: 2, fault }
}

test "dates run over a leap day and a new year, and stay within 2000 to 2199" {
  expect read_forecast("28/2/2032,1\n29/2/2032,2\n1/3/2032,3")?.flows == [1, 2, 3]
  expect read_forecast("31/12/2030,1\n1/1/2031,2")?.flows == [1, 2]
  expect read_forecast("1/1/2000,1")?.flows == [1] and read_forecast("31/12/2199,1")?.flows == [1]
  expect bad_line_in("31/12/1999,1") == BadLine { number: 1, fault: :bad_date }
  expect bad_line_in("31/12/2199,1\n1/1/2200,1") == BadLine { number: 2, fault: :bad_date }
  expect Fault.bad_date.reason
    == "needs a real date from 2000 to 2199, like 2030-03-11 or 11/3/2030"
}

test "there may be 90 lines, and not 91" {
  text = write_forecast(Forecast { first: march_11, flows: List.filled(90, 800) })
  expect read_forecast("\n{text}\n\n")?.flows.size == 90
  expect bad_line_in("{text}\n2030-06-09, 800") == BadLine { number: 91, fault: :too_many }
}

test "whatever the box shows reads back as the same forecast" (forecast: Forecast?) {
  expect read_forecast(write_forecast(forecast)) == forecast
}

// Most real flows have three digits, which is also what follows a thousands mark.
type Reading = Int where 0 <= it <= 1200
type Readings = List<Reading> where 1 <= it.size <= 3

test "a spreadsheet's row gives its one flow, and is refused if it has more" (row: Readings) {
  for separator in [",", ", ", "\t"] {
    for is_quoted in [false, true] {
      cells = row.map(flow => if is_quoted { "\"{flow.with_commas()}\"" } else { "{flow}" })
      line = "2030-03-11{separator}{cells.join(separator)}"
      if row.size == 1 {
        expect read_forecast(line)?.flows == [Flow(row[0])]
      } else {
        expect bad_line_in(line)?.number == 1
      }
    }
  }
}
