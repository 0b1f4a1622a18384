// Random runs of commands, whose answers are compared with those of model.tests.
import random
import server/scenarios { move_clock, run_command, write_file }
import /src/model { Deal, Model, Trip }
import /src/samples { day, noon }
import ./helpers/commands { given, output }
import ./helpers/desks { with_desk }
import ./helpers/files { change_deadline_on_file, copy_of }

const ships: List<Text> = ["aurora", "borea"]

const ports: List<Text> = ["a", "b", "c"]

fn trip_options(trip: Trip, last_day: Int) -> Text {
  load = "--load {ports[trip.from]} {day(trip.load)}"
  "{load} --discharge {ports[trip.to]} {day(trip.discharge)} --reply-by {noon(last_day)}"
}

fn exit_code_for(is_taken: Bool) -> Int {
  if is_taken { 0 } else { 1 }
}

// Makes a random request of the model. Returns the same as a command, and its exit code.
fn random_trade(edit expected: Model, edit rng: random.Rng) -> (Text, Int) {
  (cargo, ship, from, to) = (rng.below(20), rng.below(2), rng.below(3), rng.below(3))
  load = expected.today + rng.below(30)
  trip = Trip {
    from,
    load,
    to,
    discharge: load + max(1, expected.days[from][to] - 1 + rng.below(4)),
  }

  last_day = min(load, expected.today + rng.below(8))
  terms = trip_options(trip, last_day)
  if expected.deals.is_empty() or rng.below(2) == 0 {
    customer = "Firm{rng.below(100)}"
    rate: Text? = if rng.below(2) == 0 { "WS{rng.below(100)}" } else { none }
    rate_option = if rate is some(given) { "--rate {given}" } else { "" }
    return (
      "offer c{cargo} {ships[ship]} --to {customer} {terms} {rate_option}",
      exit_code_for(expected.offer(cargo, ship, trip, last_day, customer, rate)),
    )
  }

  // Recent offers are the likeliest to be open.
  at = expected.deals.size - 1 - rng.below(min(6, expected.deals.size))
  deal = expected.deals[at]
  id = "c{deal.cargo}/{deal.number}"
  (command, is_taken) = match rng.below(11) {
    0..=2 => ("counter {id} {terms}", expected.counter(at, Deal { ..deal, trip, due: last_day }))
    3..=5 => ("substitute {id} {ships[ship]}", expected.substitute(at, ship))
    6 => ("accept {id}", expected.accept(at))
    7 => ("decline {id}", expected.decline(at))
    else => return random_partial_counter(edit expected, at, edit rng)
  }

  (command, exit_code_for(is_taken))
}

// Like `random_trade`, for a counteroffer that may give or leave out each term.
fn random_partial_counter(edit expected: Model, at: Int, edit rng: random.Rng) -> (Text, Int) {
  var deal = copy expected.deals[at]
  var command = "counter c{deal.cargo}/{deal.number}"
  if rng.below(2) == 0 {
    (deal.trip.from, deal.trip.load) = (rng.below(3), deal.trip.load - 4 + rng.below(6))
    command.add(" --load {ports[deal.trip.from]} {day(deal.trip.load)}")
  }

  if rng.below(2) == 0 {
    (deal.trip.to, deal.trip.discharge) = (rng.below(3), deal.trip.discharge - 1 + rng.below(6))
    command.add(" --discharge {ports[deal.trip.to]} {day(deal.trip.discharge)}")
  }

  if rng.below(2) == 0 {
    deal.due += rng.below(6) - 2
    command.add(" --reply-by {noon(deal.due)}")
  }

  if rng.below(2) == 0 {
    rate = "WS{rng.below(100)}"
    command.add(" --rate {rate}")
    deal.rate = rate
  }

  is_mistaken = deal.is_live() and expected.has_bad_dates(deal)
  is_taken = expected.counter(at, deal)
  (command, if is_mistaken { 2 } else { exit_code_for(is_taken) })
}

// How `history` lists a deal, apart from the time of its acceptance.
fn history_line(deal: Deal) -> Text {
  trip = deal.trip
  voyage = "{ports[trip.from]} {day(trip.load)} to {ports[trip.to]} {day(trip.discharge)}"
  rate = if deal.rate is some(given) { " at {given}" } else { "" }
  agreed = if deal.is_in_place_of_last {
    "agreed in place of c{deal.cargo}/{deal.number - 1}"
  } else {
    "agreed"
  }

  replaced = "replaced by c{deal.cargo}/{deal.number + 1}"
  outcome = match deal.state {
    :open => "open until {day(deal.due)}T12:00:00Z"
    :agreed => agreed
    :expired => "expired at {day(deal.due)}T12:00:00Z"
    :declined => "declined"
    :replaced => replaced
    :canceled => "{agreed}, canceled"
    :postponed => "{agreed}, {replaced}"
  }

  "c{deal.cargo}/{deal.number}: {ships[deal.ship]} for {deal.customer}{rate}, {voyage}, {outcome}"
}

// Every offer is on file with the model's ship, terms and outcome, and no other is.
fn expect_histories(expected: Model) {
  for cargo, deals in expected.deals.group_by(deal => deal.cargo) {
    expect untimed(output("history c{cargo}")) == deals.map(history_line).join("\n")
  }
}

// Leaves out the time of each acceptance.
fn untimed(listing: Str) -> Text {
  (before, some(rest)) = listing.cut_text("agreed at ") else return listing
  "{before}agreed{untimed(rest["2040-01-01T10:00:00Z".size..])}"
}

fn expect_positions_needed(expected: Model) {
  for ship, name in ships {
    expect output("schedule {name}").starts_with("{name}: needs a new position")
      == expected.needs_position[ship]
  }
}

// Passes a day. In a month with `has_old_offers`, the latest offer is first kept open on file until
// its loading day. In any other, no ship may ever be late, however her offers are answered.
fn pass_a_day(edit expected: Model, has_old_offers: Bool) {
  expect_positions_needed(expected)
  if has_old_offers and expected.deals.find_last_where(deal => deal.state is :open) is some(at) {
    edit deal = expected.deals[at]
    change_deadline_on_file("c{deal.cargo}", noon(deal.due), noon(deal.trip.load))
    deal.due = deal.trip.load
  }

  move_clock(24h)
  expected.pass_a_day()
  if not has_old_offers { expect expected.missed_from_today().is_empty() }
}

test "a month of trading matches the model" with scenarios {
  with_desk(() => {
    var rng = random.new(each(0..20)), expected = Model {}
    has_old_offers = each(false, true)
    for _ in 0..30 {
      for _ in 0..10 {
        missed = expected.missed_from_today()
        (command, exit_code) = random_trade(edit expected, edit rng)
        expect run_command(command).exit_code == exit_code
        expect missed.has_all(expected.missed_from_today())
        expect expected.can_keep_every_promise(0) and expected.can_keep_every_promise(1)
      }

      pass_a_day(edit expected, has_old_offers)
    }

    expect expected.deals.size >= 10
    expect_histories(expected)
  })
}

// Random months seldom have two ships far apart, one of which has long been due to sail.
test "whichever of two promises is moved, and whenever, no ship is left late" with scenarios {
  with_desk(() => {
    var expected = Model {}
    given("position borea c 2040-01-01")
    expect expected.report_position(1, 2, 1)

    for cargo, (port, load) in [(each(1, 2), 10), (each(1, 2), 14)] {
      trip = Trip { from: port, load, to: port, discharge: load + 1 }
      given("offer c{cargo} aurora --to Acme {trip_options(trip, 1)}")
      expect expected.offer(cargo, 0, trip, 1)
      change_deadline_on_file("c{cargo}", noon(1), noon(load))
      expected.deals[cargo].due = load
      if each(true, false) {
        given("accept c{cargo}/1")
        expect expected.accept(cargo)
      }
    }

    for _ in 0..each(0, 1, 4, 5, 7, 8, 9, 10) {
      move_clock(24h)
      expected.pass_a_day()
    }

    missed = expected.missed_from_today()
    moved = each(0, 1)
    expect run_command("substitute c{moved}/1 borea").exit_code
      == exit_code_for(expected.substitute(moved, 1))
    expect missed.has_all(expected.missed_from_today())
    expect_positions_needed(expected)
  })
}

// Like `random_trade`, for a position that's often in the past.
fn random_position(edit expected: Model, edit rng: random.Rng) -> (Text, Int) {
  (ship, port, free) = (rng.below(2), rng.below(3), expected.today - 10 + rng.below(15))
  is_taken = expected.report_position(ship, port, free)
  ("position {ships[ship]} {ports[port]} {day(free)}", exit_code_for(is_taken))
}

// Like `random_trade`, for a table in which one passage is quicker, slower or the same.
fn random_table(edit expected: Model, edit rng: random.Rng) -> (Text, Int) {
  (from, to, days) = (rng.below(3), rng.below(3), rng.below(13))
  var proposed = copy expected.days, text = "from,to,days\n"
  proposed[from][to] = days
  for a, row in proposed {
    for b, passage in row { text.add("{ports[a]},{ports[b]},{passage}\n") }
  }

  write_file("new.csv", text)
  ("sailing-days new.csv", exit_code_for(expected.change_passage(from, to, days)))
}

test "a month of new tables and positions, among trades, matches the model" with scenarios {
  with_desk(() => {
    var rng = random.new(each(0..20)), expected = Model {}
    has_old_offers = each(false, true)
    for _ in 0..30 {
      for _ in 0..7 {
        missed = expected.missed_from_today()
        (command, exit_code) = match rng.below(4) {
          0 => random_position(edit expected, edit rng)
          1 => random_table(edit expected, edit rng)
          else => random_trade(edit expected, edit rng)
        }

        expect run_command(command).exit_code == exit_code
        expect missed.has_all(expected.missed_from_today())
        if exit_code == 0 and command.starts_with("sailing-days") {
          expect expected.missed_from_today().is_empty()
        }
      }

      pass_a_day(edit expected, has_old_offers)
    }

    expect_histories(expected)
  })
}

// A copy of a ship's file, and the model as it was then.
data Backup { ship: Int, file: Text, desk: Model }

// Tries an offer with the backup in place of her file, and then undoes both. It has to name a
// promise that the backup hides, or else be judged by all her promises, from the backup's position.
fn try_offer_from(backup: Backup, expected: Model, edit rng: random.Rng) {
  ship = backup.ship
  path = "desk/ships/{ships[ship]}.json"
  current = copy_of(path)
  write_file(path, backup.file)

  var restored = Model { ..expected, needs_position: backup.desk.needs_position }
  restored.positions[ship] = backup.desk.positions[ship]
  (port, load) = (rng.below(3), expected.today + rng.below(12))
  trip = Trip { from: port, load, to: port, discharge: load + 1 }
  ran = run_command("offer trial {ships[ship]} --to Acme {trip_options(trip, expected.today)}")
  hidden = expected.deals.filter(deal => {
    deal.ship == ship
      and deal.is_live()
      and deal.trip.discharge >= expected.today
      and not backup.file.contains("\"c{deal.cargo}\"")
  })

  if hidden.is_empty() {
    expect ran.exit_code == exit_code_for(restored.offer(-1, ship, trip, expected.today))
  } else {
    expect ran.exit_code == 4
    expect hidden.any(deal => untimed(ran.stderr).contains(history_line(deal)))
  }

  if ran.exit_code == 0 { given("decline {ran.stdout.cut(':').0}") }
  write_file(path, current)
}

test "whichever old copy of her file is put back, an offer is judged by all her promises or stops"
    with scenarios {
  with_desk(() => {
    var rng = random.new(each(0..20)), expected = Model {}, backups = List<Backup>()
    for _ in 0..30 {
      for _ in 0..3 {
        ship = rng.below(2)
        file = copy_of("desk/ships/{ships[ship]}.json")
        backups.push(Backup { ship, file, desk: expected })
        (command, exit_code) = match rng.below(6) {
          0 => random_position(edit expected, edit rng)
          1 => random_follow_on(edit expected, edit rng)
          2 | 3 => random_acceptance(edit expected, edit rng)
          else => random_trade(edit expected, edit rng)
        }

        expect run_command(command).exit_code == exit_code
        try_offer_from(backups[rng.below(backups.size)], expected, edit rng)
      }

      move_clock(24h)
      expected.pass_a_day()
    }
  })
}

// Like `random_trade`, for one of the deals that load soonest: accepts it, or moves it if it's
// agreed.
fn random_fixture(edit expected: Model, edit rng: random.Rng) -> (Text, Int) {
  upcoming = expected.deals
    .filter(deal => deal.is_live() and deal.trip.load >= expected.today)
    .sorted_by(deal => deal.trip.load)
  deal = rng.choice(upcoming.first_items(2)) else return random_trade(edit expected, edit rng)
  at = expected.deals.find(deal) else panic("it was chosen from among them")
  id = "c{deal.cargo}/{deal.number}"
  if deal.state is :open { return ("accept {id}", exit_code_for(expected.accept(at))) }

  other = 1 - deal.ship
  ("substitute {id} {ships[other]}", exit_code_for(expected.substitute(at, other)))
}

// Other random months seldom move a voyage that its ship has left for.
test "a month of moving agreed voyages, among trades and positions, matches the model"
    with scenarios {
  with_desk(() => {
    var rng = random.new(each(0..20)), expected = Model {}
    for _ in 0..30 {
      for _ in 0..5 {
        (command, exit_code) = match rng.below(5) {
          0 => random_position(edit expected, edit rng)
          1 | 2 => random_fixture(edit expected, edit rng)
          else => random_trade(edit expected, edit rng)
        }

        expect run_command(command).exit_code == exit_code
      }

      pass_a_day(edit expected, has_old_offers: false)
    }
  })
}

// Like `random_trade`, for a delay that may be from a past day.
fn random_delay(edit expected: Model, edit rng: random.Rng) -> (Text, Int) {
  (ship, port, free) = (rng.below(2), rng.below(3), expected.today - 8 + rng.below(25))
  is_taken = expected.report_delay(ship, port, free)
  ("delay {ships[ship]} {ports[port]} {day(free)}", exit_code_for(is_taken))
}

// Like `random_trade`, for a postponement or a cancellation, mostly of an agreed voyage.
fn random_release(edit expected: Model, edit rng: random.Rng) -> (Text, Int) {
  takes_any = rng.below(5) == 0
  choices = expected.deals.filter(deal => takes_any or deal.state is :agreed)
  deal = rng.choice(choices) else return random_fixture(edit expected, edit rng)
  at = expected.deals.find(deal) else panic("it was chosen from among them")
  id = "c{deal.cargo}/{deal.number}"
  if rng.below(6) == 0 { return ("cancel {id}", exit_code_for(expected.cancel(at))) }

  days = rng.below(6)
  (load, discharge) = (deal.trip.load + days, deal.trip.discharge + days - rng.below(2))
  command = "postpone {id} {day(load)} {day(discharge)}"
  if deal.state is :agreed and not (deal.trip.load < load < discharge) { return (command, 2) }
  (command, exit_code_for(expected.postpone(at, Trip { ..deal.trip, load, discharge })))
}

// Like `random_trade`, for a cancellation as not loaded, mostly of a voyage that's under way.
fn random_no_show(edit expected: Model, edit rng: random.Rng) -> (Text, Int) {
  takes_any = rng.below(4) == 0
  choices = expected.deals.filter(deal => takes_any or expected.is_under_way(deal))
  deal = rng.choice(choices) else return random_acceptance(edit expected, edit rng)
  at = expected.deals.find(deal) else panic("it was chosen from among them")
  is_taken = expected.cancel(at, not_loaded: true)
  ("cancel c{deal.cargo}/{deal.number} --not-loaded", exit_code_for(is_taken))
}

// Like `random_trade`, for an offer that loads where its ship is next free, and soon after.
fn random_follow_on(edit expected: Model, edit rng: random.Rng) -> (Text, Int) {
  (cargo, ship) = (rng.below(20), rng.below(2))
  (port, free, _) = expected.outlook(ship)
  load = max(free, expected.today) + rng.below(4)
  trip = Trip { from: port, load, to: port, discharge: load + 1 }
  last_day = max(expected.today, load - rng.below(10))
  (
    "offer c{cargo} {ships[ship]} --to Acme {trip_options(trip, last_day)}",
    exit_code_for(expected.offer(cargo, ship, trip, last_day)),
  )
}

// How `schedule` lists a ship, apart from the times of acceptances.
fn schedule_text(expected: Model, ship: Int) -> Text {
  (port, free, upcoming) = expected.outlook(ship)
  var state = if expected.needs_position[ship] { "needs a new position, last free" } else { "free" }
  if expected.is_late[ship] { state = "running late, free" }

  var lines: List<Text> = ["{ships[ship]}: {state} at {ports[port]} {day(free)}"]
  for deal in expected.deals {
    if deal.ship == ship and expected.is_under_way(deal) { lines.push(history_line(deal)) }
  }

  for place, days in expected.marks(ship) {
    mark = if days > 0 { ", {days.with_noun("day", "days")} late" } else { "" }
    lines.push("{history_line(upcoming[place])}{mark}")
  }

  lines.join("\n  ")
}

// The schedules are the model's, no two promises clash, and only a late ship would miss one.
fn expect_schedules(expected: Model) {
  expect untimed(output("schedule")) == "{schedule_text(expected, 0)}\n{schedule_text(expected, 1)}"
  expect expected.missed_from_today().is_empty()
  expect expected.deals.all(deal => not deal.is_live() or deal.has_begun or expected.fits(deal))
}

test "a month of delays, postponements and cancellations matches the model" with scenarios {
  with_desk(() => {
    var rng = random.new(each(0..30)), expected = Model {}
    for _ in 0..30 {
      // The first day's trades give the ships something to be late for.
      is_first_day = expected.today == 1
      for _ in 0..if is_first_day { 60 } else { 6 } {
        (command, exit_code) = match rng.below(if is_first_day { 4 } else { 12 }) {
          0..=2 => random_trade(edit expected, edit rng)
          3 => random_acceptance(edit expected, edit rng)
          4 => random_fixture(edit expected, edit rng)
          5 => random_position(edit expected, edit rng)
          6 => random_table(edit expected, edit rng)
          7 | 8 => random_delay(edit expected, edit rng)
          else => random_release(edit expected, edit rng)
        }

        expect run_command(command).exit_code == exit_code
        expect_schedules(expected)
      }

      move_clock(24h)
      expected.pass_a_day()
    }

    expect_histories(expected)
  })
}

// Random months seldom cancel a voyage that other promises rest on, so each of these starts at sea.
test "cancellations of a voyage that wasn't loaded match the model, whatever came since"
    with scenarios {
  with_desk(() => {
    var rng = random.new(each(0..60)), expected = Model {}
    trip = Trip { from: 0, load: 1, to: 1 + rng.below(2), discharge: 10 }
    for ship, name in ships {
      given("offer c{ship} {name} --to Acme {trip_options(trip, 1)}")
      given("accept c{ship}/1")
      expect expected.offer(ship, ship, trip, 1) and expected.accept(ship)
    }

    first_cancellation = 2 + rng.below(10)
    for _ in 0..15 {
      for _ in 0..8 {
        (command, exit_code) = match rng.below(
          if expected.today < first_cancellation { 14 } else { 18 }
        ) {
          0..=4 => random_trade(edit expected, edit rng)
          5..=7 => random_follow_on(edit expected, edit rng)
          8 => random_acceptance(edit expected, edit rng)
          9 => random_position(edit expected, edit rng)
          10 | 11 => random_table(edit expected, edit rng)
          12 => random_delay(edit expected, edit rng)
          13 => random_release(edit expected, edit rng)
          else => random_no_show(edit expected, edit rng)
        }

        expect run_command(command).exit_code == exit_code
        expect_schedules(expected)
      }

      move_clock(24h)
      expected.pass_a_day()
    }

    expect_histories(expected)
  })
}

// Like `random_trade`, for an acceptance of the latest open offer.
fn random_acceptance(edit expected: Model, edit rng: random.Rng) -> (Text, Int) {
  at = expected.deals.find_last_where(deal => deal.state is :open)
    else return random_trade(edit expected, edit rng)
  deal = expected.deals[at]
  ("accept c{deal.cargo}/{deal.number}", exit_code_for(expected.accept(at)))
}

// Random months seldom change one voyage's passage and its ship's position in turn.
test "tables and positions for a ship at sea match the model, in any order" with scenarios {
  with_desk(() => {
    var rng = random.new(each(0..20)), expected = Model {}
    trip = Trip { from: 0, load: 1, to: 1, discharge: 6 }
    given("offer c0 aurora --to Acme {trip_options(trip, 1)}")
    given("accept c0/1")
    expect expected.offer(0, 0, trip, 1) and expected.accept(0)

    for _ in 0..=trip.discharge {
      for _ in 0..10 {
        (command, exit_code) = if rng.below(3) == 0 {
          (port, free) = (rng.below(3), trip.discharge - 1 + rng.below(12))
          is_taken = expected.report_position(0, port, free)
          ("position aurora {ports[port]} {day(free)}", exit_code_for(is_taken))
        } else {
          random_table(edit expected, edit rng)
        }

        expect run_command(command).exit_code == exit_code
      }

      move_clock(24h)
      expected.pass_a_day()
    }
  })
}
