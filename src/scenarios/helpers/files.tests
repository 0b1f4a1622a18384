// Ways for a test to read and change the desk's files behind the program's back.
import server/scenarios { checkpoint, read_file, write_file }
import ./commands { given, output }

pub const aurora_file = "desk/ships/aurora.json"

pub fn copy_of(file: Str) -> Text { read_file(file) else panic("the test has made this file") }

pub fn copy_of_aurora() -> Text { copy_of(aurora_file) }

pub fn edit_cargo(cargo: Str, from: Str, to: Str) {
  file = "desk/cargoes/{cargo}.json"
  write_file(file, copy_of(file).replace(from, to))
}

// Puts an offer on file whose deadline was never checked against her sailing day, and returns it.
pub fn offer_on_file(cargo: Str, arguments: Str, deadline: Moment) -> Text {
  soon = Moment.from_ms(checkpoint().at) + 1h
  given("offer {cargo} {arguments} --reply-by {soon}")
  change_deadline_on_file(cargo, soon, deadline)
  output("history {cargo}")
}

pub fn change_deadline_on_file(cargo: Str, from: Moment, to: Moment) {
  edit_cargo(cargo, "{from}", "{to}")
}

// Writes a ship's file as an earlier release did, without the fields that have been added since.
// `position` is a port and a day, such as "bonny 2040-03-10".
pub fn write_old_ship(ship: Str, position: Str, cargoes: [Text], is_late: Bool = false) {
  listed = cargoes.map(cargo => "\"{cargo}\"").join(", ")
  lateness = if is_late { `, "is_late": true` } else { "" }
  write_file(
    "desk/ships/{ship}.json",
    """
      \{"name": "{ship}", "position": {call_json(position)}, "cargoes": [{listed}]{lateness}}
      """,
  )
}

// A cargo's only offer, which is open unless it has `agreed_at`. Its calls are written as a
// position is, and its times are in UTC, as in "2040-02-20T17:00:00".
pub data OldOffer {
  ship: Text = "aurora",
  customer: Text = "Acme",
  rate: Text? = none,
  load: Text,
  discharge: Text,
  deadline: Text = "2040-02-20T17:00:00",
  agreed_at: Text? = none,
}

// Writes a cargo's file as an earlier release did.
pub fn write_old_cargo(cargo: Str, offer: OldOffer) {
  rate = if offer.rate is some(freight) { "\"rate\": \"{freight}\", " } else { "" }
  status = if offer.agreed_at is some(at) { "\{\"agreed\": \"{at}.000Z\"}" } else { "\"open\"" }
  write_file(
    "desk/cargoes/{cargo}.json",
    """
      \{"name": "{cargo}", "offers": [\{"id": "{cargo}/1", "ship": "{offer.ship}",
      "terms": \{"customer": "{offer.customer}",
      "voyage": \{"load": {call_json(offer.load)}, "discharge": {call_json(offer.discharge)}},
      {rate}"deadline": "{offer.deadline}.000Z"}, "status": {status}}]}
      """,
  )
}

fn call_json(call: Str) -> Text {
  (port, some(date)) = call.cut_last(' ') else panic("a call has a port and a day")
  "\{\"port\": \"{port}\", \"day\": \"{date}\"}"
}
