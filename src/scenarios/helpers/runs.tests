// The steps of a random run, and what the model expects the desk to show after them.
import random
import server/scenarios { move_clock, run_command, write_file }
import /src/model { Deal, Model, Trip }
import /src/samples { day, noon }
import ./commands { given, output }
import ./files { change_deadline_on_file }

pub const ships: List<Text> = ["aurora", "borea"]
pub const ports: List<Text> = ["a", "b", "c"]

// A desk that's given random commands, beside the model that says what to expect of each. In a run
// with `has_old_offers`, offers come to be on file whose deadlines were never checked.
pub data Run { rng: random.Rng, expected: Model = Model {}, has_old_offers: Bool = false }

// Takes that many steps on each of that many days.
pub fn Run.play(edit self, days: Int, steps: Int, step: fn(edit Run)) {
  for _ in 0..days {
    for _ in 0..steps { step(edit self) }
    @pass_a_day()
  }
}

// With old offers, the latest offer is first kept open on file until its loading day. Without them,
// no ship may ever miss a promise unless she's shown as late, however her offers are answered.
fn Run.pass_a_day(edit self) {
  expect_positions_needed(@expected)
  if @has_old_offers and @expected.deals.find_last_where(deal => deal.state is :open) is some(at) {
    edit deal = @expected.deals[at]
    change_deadline_on_file("c{deal.cargo}", noon(deal.due), noon(deal.trip.load))
    deal.due = deal.trip.load
  }

  move_clock(24h)
  @expected.pass_a_day()
  if not @has_old_offers { expect @expected.missed_from_today().is_empty() }
}

// The cargo has the ship's number.
pub fn Run.agree_first_voyage(edit self, ship: Int, trip: Trip) {
  given("offer c{ship} {ships[ship]} --to Acme {trip_options(trip, 1)}")
  given("accept c{ship}/1")
  expect @expected.offer(ship, ship, trip, 1) and @expected.accept(ship)
}

// Like each of the random steps below, this gives one command to both the model and the desk, and
// expects them to agree.
pub fn Run.random_trade(edit self) {
  (cargo, ship, from, to) = (@rng.below(20), @rng.below(2), @rng.below(3), @rng.below(3))
  load = @expected.today + @rng.below(30)
  trip = Trip {
    from,
    load,
    to,
    discharge: load + max(1, @expected.days[from][to] - 1 + @rng.below(4)),
  }

  last_day = min(load, @expected.today + @rng.below(8))
  terms = trip_options(trip, last_day)
  if @expected.deals.is_empty() or @rng.below(2) == 0 {
    customer = "Firm{@rng.below(100)}"
    rate: Text? = if @rng.below(2) == 0 { "WS{@rng.below(100)}" } else { none }
    rate_option = if rate is some(given) { "--rate {given}" } else { "" }
    return expect_taken(
      "offer c{cargo} {ships[ship]} --to {customer} {terms} {rate_option}",
      @expected.offer(cargo, ship, trip, last_day, customer, rate),
    )
  }

  // Recent offers are the likeliest to be open.
  at = @expected.deals.size - 1 - @rng.below(min(6, @expected.deals.size))
  deal = @expected.deals[at]
  id = "c{deal.cargo}/{deal.number}"
  (command, is_taken) = match @rng.below(11) {
    0..=2 => ("counter {id} {terms}", @expected.counter(at, Deal { ..deal, trip, due: last_day }))
    3..=5 => ("substitute {id} {ships[ship]}", @expected.substitute(at, ship))
    6 => ("accept {id}", @expected.accept(at))
    7 => ("decline {id}", @expected.decline(at))
    else => return @random_partial_counter(at)
  }

  expect_taken(command, is_taken)
}

// A counteroffer that may give or leave out each term.
fn Run.random_partial_counter(edit self, at: Int) {
  var deal = copy @expected.deals[at]
  var command = "counter c{deal.cargo}/{deal.number}"
  if @rng.below(2) == 0 {
    (deal.trip.from, deal.trip.load) = (@rng.below(3), deal.trip.load - 4 + @rng.below(6))
    command.add(" --load {ports[deal.trip.from]} {day(deal.trip.load)}")
  }

  if @rng.below(2) == 0 {
    (deal.trip.to, deal.trip.discharge) = (@rng.below(3), deal.trip.discharge - 1 + @rng.below(6))
    command.add(" --discharge {ports[deal.trip.to]} {day(deal.trip.discharge)}")
  }

  if @rng.below(2) == 0 {
    deal.due += @rng.below(6) - 2
    command.add(" --reply-by {noon(deal.due)}")
  }

  if @rng.below(2) == 0 {
    rate = "WS{@rng.below(100)}"
    command.add(" --rate {rate}")
    deal.rate = rate
  }

  if deal.is_live() and @expected.has_bad_dates(deal) { return expect_mistake(command) }
  expect_taken(command, @expected.counter(at, deal))
}

// An offer that loads where its ship is next free, and soon after.
pub fn Run.random_follow_on(edit self) {
  (cargo, ship) = (@rng.below(20), @rng.below(2))
  (port, free, _) = @expected.outlook(ship)
  load = max(free, @expected.today) + @rng.below(4)
  trip = Trip { from: port, load, to: port, discharge: load + 1 }
  last_day = max(@expected.today, load - @rng.below(10))
  expect_taken(
    "offer c{cargo} {ships[ship]} --to Acme {trip_options(trip, last_day)}",
    @expected.offer(cargo, ship, trip, last_day),
  )
}

// An acceptance of the latest open offer.
pub fn Run.random_acceptance(edit self) {
  at = @expected.deals.find_last_where(deal => deal.state is :open) else return @random_trade()
  deal = @expected.deals[at]
  expect_taken("accept c{deal.cargo}/{deal.number}", @expected.accept(at))
}

// Accepts one of the deals that load soonest, or moves it if it's agreed.
pub fn Run.random_fixture(edit self) {
  upcoming = @expected.deals
    .filter(deal => deal.is_live() and deal.trip.load >= @expected.today)
    .sorted_by(deal => deal.trip.load)
  deal = @rng.choice(upcoming.first_items(2)) else return @random_trade()
  at = @expected.deals.find(deal) else panic("it was chosen from among them")
  id = "c{deal.cargo}/{deal.number}"
  if deal.state is :open { return expect_taken("accept {id}", @expected.accept(at)) }

  other = 1 - deal.ship
  expect_taken("substitute {id} {ships[other]}", @expected.substitute(at, other))
}

// A postponement or a cancellation, mostly of an agreed voyage.
pub fn Run.random_release(edit self) {
  takes_any = @rng.below(5) == 0
  choices = @expected.deals.filter(deal => takes_any or deal.state is :agreed)
  deal = @rng.choice(choices) else return @random_fixture()
  at = @expected.deals.find(deal) else panic("it was chosen from among them")
  id = "c{deal.cargo}/{deal.number}"
  if @rng.below(6) == 0 { return expect_taken("cancel {id}", @expected.cancel(at)) }

  days = @rng.below(6)
  (load, discharge) = (deal.trip.load + days, deal.trip.discharge + days - @rng.below(2))
  command = "postpone {id} {day(load)} {day(discharge)}"
  if deal.state is :agreed and not (deal.trip.load < load < discharge) {
    return expect_mistake(command)
  }

  expect_taken(command, @expected.postpone(at, Trip { ..deal.trip, load, discharge }))
}

// A cancellation as not loaded, mostly of a voyage that's under way.
pub fn Run.random_no_show(edit self) {
  takes_any = @rng.below(4) == 0
  choices = @expected.deals.filter(deal => takes_any or @expected.is_under_way(deal))
  deal = @rng.choice(choices) else return @random_acceptance()
  at = @expected.deals.find(deal) else panic("it was chosen from among them")
  is_taken = @expected.cancel(at, not_loaded: true)
  expect_taken("cancel c{deal.cargo}/{deal.number} --not-loaded", is_taken)
}

// A position that's often in the past.
pub fn Run.random_position(edit self) {
  (ship, port, free) = (@rng.below(2), @rng.below(3), @expected.today - 10 + @rng.below(15))
  is_taken = @expected.report_position(ship, port, free)
  expect_taken("position {ships[ship]} {ports[port]} {day(free)}", is_taken)
}

// A delay that may be from a past day.
pub fn Run.random_delay(edit self) {
  (ship, port, free) = (@rng.below(2), @rng.below(3), @expected.today - 8 + @rng.below(25))
  is_taken = @expected.report_delay(ship, port, free)
  expect_taken("delay {ships[ship]} {ports[port]} {day(free)}", is_taken)
}

// A table in which one passage is quicker, slower or the same.
pub fn Run.random_table(edit self) {
  (from, to, days) = (@rng.below(3), @rng.below(3), @rng.below(13))
  var proposed = copy @expected.days, text = "from,to,days\n"
  proposed[from][to] = days
  for a, row in proposed {
    for b, passage in row { text.add("{ports[a]},{ports[b]},{passage}\n") }
  }

  write_file("new.csv", text)
  is_taken = @expected.change_passage(from, to, days)
  expect_taken("sailing-days new.csv", is_taken)
  if is_taken { expect @expected.missed_from_today().is_empty() }
}

pub fn expect_taken(command: Str, is_taken: Bool) {
  expect run_command(command).exit_code == exit_code_for(is_taken)
}

fn expect_mistake(command: Str) { expect run_command(command).exit_code == 2 }

pub fn exit_code_for(is_taken: Bool) -> Int {
  if is_taken { 0 } else { 1 }
}

pub fn trip_options(trip: Trip, last_day: Int) -> Text {
  load = "--load {ports[trip.from]} {day(trip.load)}"
  "{load} --discharge {ports[trip.to]} {day(trip.discharge)} --reply-by {noon(last_day)}"
}

// Every offer is on file with the model's ship, terms and outcome, and no other is.
pub fn expect_histories(expected: Model) {
  for cargo, deals in expected.deals.group_by(deal => deal.cargo) {
    expect untimed(output("history c{cargo}")) == deals.map(history_line).join("\n")
  }
}

// The schedules are the model's, no two promises clash, and only a late ship would miss one.
pub fn expect_schedules(expected: Model) {
  expect untimed(output("schedule")) == "{schedule_text(expected, 0)}\n{schedule_text(expected, 1)}"
  expect expected.missed_from_today().is_empty()
  expect expected.deals.all(deal => not deal.is_live() or deal.has_begun or expected.fits(deal))
}

// A late ship's schedule says only that she's late.
pub fn expect_positions_needed(expected: Model) {
  for ship, name in ships {
    expect output("schedule {name}").starts_with("{name}: needs a new position")
      == (expected.needs_position[ship] and not expected.is_late[ship])
  }
}

// How `schedule` lists a ship, apart from the times of acceptances.
fn schedule_text(expected: Model, ship: Int) -> Text {
  (port, free, upcoming) = expected.outlook(ship)
  var state = if expected.needs_position[ship] { "needs a new position, last free" } else { "free" }
  if expected.is_late[ship] { state = "running late, free" }

  var lines: List<Text> = ["{ships[ship]}: {state} at {ports[port]} {day(free)}"]
  for deal in expected.deals {
    if deal.ship == ship and expected.is_under_way(deal) { lines.push(history_line(deal)) }
  }

  for place, days in expected.marks(ship) {
    mark = if days > 0 { ", {days.with_noun("day", "days")} late" } else { "" }
    lines.push("{history_line(upcoming[place])}{mark}")
  }

  lines.join("\n  ")
}

// How `history` lists a deal, apart from the time of its acceptance.
pub fn history_line(deal: Deal) -> Text {
  trip = deal.trip
  voyage = "{ports[trip.from]} {day(trip.load)} to {ports[trip.to]} {day(trip.discharge)}"
  rate = if deal.rate is some(given) { " at {given}" } else { "" }
  agreed = if deal.is_in_place_of_last {
    "agreed in place of c{deal.cargo}/{deal.number - 1}"
  } else {
    "agreed"
  }

  replaced = "replaced by c{deal.cargo}/{deal.number + 1}"
  outcome = match deal.state {
    :open => "open until {day(deal.due)}T12:00:00Z"
    :agreed => agreed
    :expired => "expired at {day(deal.due)}T12:00:00Z"
    :declined => "declined"
    :replaced => replaced
    :canceled => "{agreed}, canceled"
    :postponed => "{agreed}, {replaced}"
  }

  "c{deal.cargo}/{deal.number}: {ships[deal.ship]} for {deal.customer}{rate}, {voyage}, {outcome}"
}

// Leaves out the time of each acceptance.
pub fn untimed(listing: Str) -> Text {
  (before, some(rest)) = listing.cut_text("agreed at ") else return listing
  "{before}agreed{untimed(rest["2040-01-01T10:00:00Z".size..])}"
}
