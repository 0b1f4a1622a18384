// Short ways to write the values that the tests share.
import time
import ./names { Name }
import ./offers { Terms, Voyage }
import ./sailing { Call, Table }

pub fn name(typed: Str) -> Name { Name.read(typed) else panic("a test's names are valid") }

// Day 1 is 2040-01-01.
pub fn day(number: Int) -> time.Date {
  time.Date { year: 2040, month: 1, day: 1 }.plus_days(number - 1) else panic("a test's days exist")
}

pub fn call(port: Str, number: Int) -> Call { Call { port: name(port), day: day(number) } }

pub fn voyage(from: Str, load_day: Int, to: Str, discharge_day: Int) -> Voyage {
  Voyage { load: call(from, load_day), discharge: call(to, discharge_day) }
}

pub fn noon(number: Int) -> Moment { day(number).start_of_day() + 12h }

// The deadline is noon on day 1.
pub fn terms(of: Voyage) -> Terms {
  Terms { customer: "Acme", voyage: of, rate: none, deadline: noon(1) }
}

// Going from a to c is quicker by way of b, and there's no route from d to b or c.
pub const sailing_days = "from,to,days\na,b,2\nb,c,3\na,c,9\na,d,1\n"

pub fn sailing_table() -> Table { Table.parse(sailing_days) }
