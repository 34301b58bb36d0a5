// The dates that a start or a line of the forecast may have.
import time { Date }

pub const first_year = 2000
pub const last_year = 2199

// A date field reports a year such as 0002 while it's being typed, which this rules out. Stet
// can't put a constant in the message.
pub type FillDate = Date where first_year <= it.year <= last_year, "Enter a date from 2000 to 2199."

pub const earliest = Date { year: first_year, month: 1, day: 1 }
pub const latest = Date { year: last_year, month: 12, day: 31 }
