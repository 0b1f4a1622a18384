// The table of sailing days, and whether it lets a ship get from one port call to another.
import csv
import json { Json }
import time
import ./names { Name }

// A ship's being at a port on a day, in UTC.
pub data Call { port: Name, day: time.Date }
pub Call is Json

pub Call is Shown {
  fn text(self) -> Text { "{@port} {@day}" }
}

pub type Table { routes: Map<(Name, Name), Size> }

pub data BadTable { reason: Text }
pub data UnknownPort { port: Name }

data Row { from: Name, to: Name, days: Size }
Row is csv.Csv

// Reads CSV with the columns from, to and days. A row also serves for the way back, and staying in
// one of its ports takes no days, unless another row says otherwise.
pub fn Table.parse(text: Str) -> Table {
  rows = csv.decode<Row>(text, ',', csv.RecordOptions { trim_cells: true }) catch e {
    fail BadTable { reason: "{e}" }
  }

  var routes = Map<(Name, Name), Size>()
  for row in rows {
    if routes.get_or_insert((row.from, row.to), row.days) != row.days {
      fail BadTable { reason: "two rows disagree on the days from {row.from} to {row.to}" }
    }
  }

  for row in rows {
    _ = routes.get_or_insert((row.to, row.from), row.days)
    _ = routes.get_or_insert((row.from, row.from), 0)
    _ = routes.get_or_insert((row.to, row.to), 0)
  }

  Table { routes }
}

pub fn Table.empty() -> Table { Table { routes: Map() } }

pub fn Table.days(self, from: Name, to: Name) -> Size? { @routes.get((from, to)) }

pub fn Table.has_port(self, port: Name) -> Bool { @days(port, port) is not none }

pub fn Table.check_ports(self, calls: [Call]) {
  for call in calls {
    if not @has_port(call.port) { fail UnknownPort { port: call.port } }
  }
}

// The soonest that a ship can be at a port, or none if she can't sail there.
pub fn Table.arrival(self, from: Call, port: Name) -> Call? {
  Call { port, day: try from.day.plus_days(try @days(from.port, port)) }
}

// The last day that a ship can leave a port and make a call, or none if no day would do.
pub fn Table.last_departure(self, port: Name, to: Call) -> time.Date? {
  days = try @days(port, to.port)
  to.day.plus_days(-days)
}

// A route that isn't in the table can't be sailed, since a promise mustn't rest on a guess.
pub fn Table.allows(self, from: Call, to: Call) -> Bool {
  claim result == @arrives_in_time(from, to)

  @days(from.port, to.port) is some(days) and days <= time.days_between(from.day, to.day)
}

pub spec fn Table.arrives_in_time(self, from: Call, to: Call) -> Bool {
  @routes.get((from.port, to.port)) is some(days)
    and from.day.day_number() + days <= to.day.day_number()
}
