// Ways for a test to read and change the desk's files behind the program's back.
import server/scenarios { checkpoint, read_file, write_file }
import ./commands { given, output }

pub const aurora_file = "desk/ships/aurora.json"

pub fn copy_of(file: Str) -> Text { read_file(file) else panic("the test has made this file") }

pub fn copy_of_aurora() -> Text { copy_of(aurora_file) }

pub fn edit_cargo(cargo: Str, from: Str, to: Str) {
  file = "desk/cargoes/{cargo}.json"
  write_file(file, copy_of(file).replace(from, to))
}

// Puts an offer on file whose deadline was never checked against her sailing day, and returns it.
pub fn offer_on_file(cargo: Str, arguments: Str, deadline: Moment) -> Text {
  soon = Moment.from_ms(checkpoint().at) + 1h
  given("offer {cargo} {arguments} --reply-by {soon}")
  change_deadline_on_file(cargo, soon, deadline)
  output("history {cargo}")
}

pub fn change_deadline_on_file(cargo: Str, from: Moment, to: Moment) {
  edit_cargo(cargo, "{from}", "{to}")
}
