// Random runs of commands, whose answers are compared with those of model.tests.
import random
import server/scenarios { move_clock, run_command, write_file }
import /src/model { Deal, Model, Trip }
import /src/samples { day, noon }
import ./helpers/commands { given, output }
import ./helpers/desks { with_desk }
import ./helpers/files { change_deadline_on_file, copy_of }

const ships: List<Text> = ["aurora", "borea"]

const ports: List<Text> = ["a", "b", "c"]

// A desk that's given random commands, beside the model that says what to expect of each. In a run
// with `has_old_offers`, offers come to be on file whose deadlines were never checked.
data Run { rng: random.Rng, expected: Model = Model {}, has_old_offers: Bool = false }

// Takes that many steps on each of that many days.
fn Run.play(edit self, days: Int, steps: Int, step: fn(edit Run)) {
  for _ in 0..days {
    for _ in 0..steps { step(edit self) }
    @pass_a_day()
  }
}

// With old offers, the latest offer is first kept open on file until its loading day. Without them,
// no ship may ever miss a promise unless she's shown as late, however her offers are answered.
fn Run.pass_a_day(edit self) {
  expect_positions_needed(@expected)
  if @has_old_offers and @expected.deals.find_last_where(deal => deal.state is :open) is some(at) {
    edit deal = @expected.deals[at]
    change_deadline_on_file("c{deal.cargo}", noon(deal.due), noon(deal.trip.load))
    deal.due = deal.trip.load
  }

  move_clock(24h)
  @expected.pass_a_day()
  if not @has_old_offers { expect @expected.missed_from_today().is_empty() }
}

// The cargo has the ship's number.
fn Run.agree_first_voyage(edit self, ship: Int, trip: Trip) {
  given("offer c{ship} {ships[ship]} --to Acme {trip_options(trip, 1)}")
  given("accept c{ship}/1")
  expect @expected.offer(ship, ship, trip, 1) and @expected.accept(ship)
}

// Like each of the random steps below, this gives one command to both the model and the desk, and
// expects them to agree.
fn Run.random_trade(edit self) {
  (cargo, ship, from, to) = (@rng.below(20), @rng.below(2), @rng.below(3), @rng.below(3))
  load = @expected.today + @rng.below(30)
  trip = Trip {
    from,
    load,
    to,
    discharge: load + max(1, @expected.days[from][to] - 1 + @rng.below(4)),
  }

  last_day = min(load, @expected.today + @rng.below(8))
  terms = trip_options(trip, last_day)
  if @expected.deals.is_empty() or @rng.below(2) == 0 {
    customer = "Firm{@rng.below(100)}"
    rate: Text? = if @rng.below(2) == 0 { "WS{@rng.below(100)}" } else { none }
    rate_option = if rate is some(given) { "--rate {given}" } else { "" }
    return expect_taken(
      "offer c{cargo} {ships[ship]} --to {customer} {terms} {rate_option}",
      @expected.offer(cargo, ship, trip, last_day, customer, rate),
    )
  }

  // Recent offers are the likeliest to be open.
  at = @expected.deals.size - 1 - @rng.below(min(6, @expected.deals.size))
  deal = @expected.deals[at]
  id = "c{deal.cargo}/{deal.number}"
  (command, is_taken) = match @rng.below(11) {
    0..=2 => ("counter {id} {terms}", @expected.counter(at, Deal { ..deal, trip, due: last_day }))
    3..=5 => ("substitute {id} {ships[ship]}", @expected.substitute(at, ship))
    6 => ("accept {id}", @expected.accept(at))
    7 => ("decline {id}", @expected.decline(at))
    else => return @random_partial_counter(at)
  }

  expect_taken(command, is_taken)
}

// A counteroffer that may give or leave out each term.
fn Run.random_partial_counter(edit self, at: Int) {
  var deal = copy @expected.deals[at]
  var command = "counter c{deal.cargo}/{deal.number}"
  if @rng.below(2) == 0 {
    (deal.trip.from, deal.trip.load) = (@rng.below(3), deal.trip.load - 4 + @rng.below(6))
    command.add(" --load {ports[deal.trip.from]} {day(deal.trip.load)}")
  }

  if @rng.below(2) == 0 {
    (deal.trip.to, deal.trip.discharge) = (@rng.below(3), deal.trip.discharge - 1 + @rng.below(6))
    command.add(" --discharge {ports[deal.trip.to]} {day(deal.trip.discharge)}")
  }

  if @rng.below(2) == 0 {
    deal.due += @rng.below(6) - 2
    command.add(" --reply-by {noon(deal.due)}")
  }

  if @rng.below(2) == 0 {
    rate = "WS{@rng.below(100)}"
    command.add(" --rate {rate}")
    deal.rate = rate
  }

  if deal.is_live() and @expected.has_bad_dates(deal) { return expect_mistake(command) }
  expect_taken(command, @expected.counter(at, deal))
}

// An offer that loads where its ship is next free, and soon after.
fn Run.random_follow_on(edit self) {
  (cargo, ship) = (@rng.below(20), @rng.below(2))
  (port, free, _) = @expected.outlook(ship)
  load = max(free, @expected.today) + @rng.below(4)
  trip = Trip { from: port, load, to: port, discharge: load + 1 }
  last_day = max(@expected.today, load - @rng.below(10))
  expect_taken(
    "offer c{cargo} {ships[ship]} --to Acme {trip_options(trip, last_day)}",
    @expected.offer(cargo, ship, trip, last_day),
  )
}

// An acceptance of the latest open offer.
fn Run.random_acceptance(edit self) {
  at = @expected.deals.find_last_where(deal => deal.state is :open) else return @random_trade()
  deal = @expected.deals[at]
  expect_taken("accept c{deal.cargo}/{deal.number}", @expected.accept(at))
}

// Accepts one of the deals that load soonest, or moves it if it's agreed.
fn Run.random_fixture(edit self) {
  upcoming = @expected.deals
    .filter(deal => deal.is_live() and deal.trip.load >= @expected.today)
    .sorted_by(deal => deal.trip.load)
  deal = @rng.choice(upcoming.first_items(2)) else return @random_trade()
  at = @expected.deals.find(deal) else panic("it was chosen from among them")
  id = "c{deal.cargo}/{deal.number}"
  if deal.state is :open { return expect_taken("accept {id}", @expected.accept(at)) }

  other = 1 - deal.ship
  expect_taken("substitute {id} {ships[other]}", @expected.substitute(at, other))
}

// A postponement or a cancellation, mostly of an agreed voyage.
fn Run.random_release(edit self) {
  takes_any = @rng.below(5) == 0
  choices = @expected.deals.filter(deal => takes_any or deal.state is :agreed)
  deal = @rng.choice(choices) else return @random_fixture()
  at = @expected.deals.find(deal) else panic("it was chosen from among them")
  id = "c{deal.cargo}/{deal.number}"
  if @rng.below(6) == 0 { return expect_taken("cancel {id}", @expected.cancel(at)) }

  days = @rng.below(6)
  (load, discharge) = (deal.trip.load + days, deal.trip.discharge + days - @rng.below(2))
  command = "postpone {id} {day(load)} {day(discharge)}"
  if deal.state is :agreed and not (deal.trip.load < load < discharge) {
    return expect_mistake(command)
  }

  expect_taken(command, @expected.postpone(at, Trip { ..deal.trip, load, discharge }))
}

// A cancellation as not loaded, mostly of a voyage that's under way.
fn Run.random_no_show(edit self) {
  takes_any = @rng.below(4) == 0
  choices = @expected.deals.filter(deal => takes_any or @expected.is_under_way(deal))
  deal = @rng.choice(choices) else return @random_acceptance()
  at = @expected.deals.find(deal) else panic("it was chosen from among them")
  is_taken = @expected.cancel(at, not_loaded: true)
  expect_taken("cancel c{deal.cargo}/{deal.number} --not-loaded", is_taken)
}

// A position that's often in the past.
fn Run.random_position(edit self) {
  (ship, port, free) = (@rng.below(2), @rng.below(3), @expected.today - 10 + @rng.below(15))
  is_taken = @expected.report_position(ship, port, free)
  expect_taken("position {ships[ship]} {ports[port]} {day(free)}", is_taken)
}

// A delay that may be from a past day.
fn Run.random_delay(edit self) {
  (ship, port, free) = (@rng.below(2), @rng.below(3), @expected.today - 8 + @rng.below(25))
  is_taken = @expected.report_delay(ship, port, free)
  expect_taken("delay {ships[ship]} {ports[port]} {day(free)}", is_taken)
}

// A table in which one passage is quicker, slower or the same.
fn Run.random_table(edit self) {
  (from, to, days) = (@rng.below(3), @rng.below(3), @rng.below(13))
  var proposed = copy @expected.days, text = "from,to,days\n"
  proposed[from][to] = days
  for a, row in proposed {
    for b, passage in row { text.add("{ports[a]},{ports[b]},{passage}\n") }
  }

  write_file("new.csv", text)
  is_taken = @expected.change_passage(from, to, days)
  expect_taken("sailing-days new.csv", is_taken)
  if is_taken { expect @expected.missed_from_today().is_empty() }
}

fn expect_taken(command: Str, is_taken: Bool) {
  expect run_command(command).exit_code == exit_code_for(is_taken)
}

fn expect_mistake(command: Str) { expect run_command(command).exit_code == 2 }

fn exit_code_for(is_taken: Bool) -> Int {
  if is_taken { 0 } else { 1 }
}

fn trip_options(trip: Trip, last_day: Int) -> Text {
  load = "--load {ports[trip.from]} {day(trip.load)}"
  "{load} --discharge {ports[trip.to]} {day(trip.discharge)} --reply-by {noon(last_day)}"
}

// Every offer is on file with the model's ship, terms and outcome, and no other is.
fn expect_histories(expected: Model) {
  for cargo, deals in expected.deals.group_by(deal => deal.cargo) {
    expect untimed(output("history c{cargo}")) == deals.map(history_line).join("\n")
  }
}

// The schedules are the model's, no two promises clash, and only a late ship would miss one.
fn expect_schedules(expected: Model) {
  expect untimed(output("schedule")) == "{schedule_text(expected, 0)}\n{schedule_text(expected, 1)}"
  expect expected.missed_from_today().is_empty()
  expect expected.deals.all(deal => not deal.is_live() or deal.has_begun or expected.fits(deal))
}

// A late ship's schedule says only that she's late.
fn expect_positions_needed(expected: Model) {
  for ship, name in ships {
    expect output("schedule {name}").starts_with("{name}: needs a new position")
      == (expected.needs_position[ship] and not expected.is_late[ship])
  }
}

// How `schedule` lists a ship, apart from the times of acceptances.
fn schedule_text(expected: Model, ship: Int) -> Text {
  (port, free, upcoming) = expected.outlook(ship)
  var state = if expected.needs_position[ship] { "needs a new position, last free" } else { "free" }
  if expected.is_late[ship] { state = "running late, free" }

  var lines: List<Text> = ["{ships[ship]}: {state} at {ports[port]} {day(free)}"]
  for deal in expected.deals {
    if deal.ship == ship and expected.is_under_way(deal) { lines.push(history_line(deal)) }
  }

  for place, days in expected.marks(ship) {
    mark = if days > 0 { ", {days.with_noun("day", "days")} late" } else { "" }
    lines.push("{history_line(upcoming[place])}{mark}")
  }

  lines.join("\n  ")
}

// How `history` lists a deal, apart from the time of its acceptance.
fn history_line(deal: Deal) -> Text {
  trip = deal.trip
  voyage = "{ports[trip.from]} {day(trip.load)} to {ports[trip.to]} {day(trip.discharge)}"
  rate = if deal.rate is some(given) { " at {given}" } else { "" }
  agreed = if deal.is_in_place_of_last {
    "agreed in place of c{deal.cargo}/{deal.number - 1}"
  } else {
    "agreed"
  }

  replaced = "replaced by c{deal.cargo}/{deal.number + 1}"
  outcome = match deal.state {
    :open => "open until {day(deal.due)}T12:00:00Z"
    :agreed => agreed
    :expired => "expired at {day(deal.due)}T12:00:00Z"
    :declined => "declined"
    :replaced => replaced
    :canceled => "{agreed}, canceled"
    :postponed => "{agreed}, {replaced}"
  }

  "c{deal.cargo}/{deal.number}: {ships[deal.ship]} for {deal.customer}{rate}, {voyage}, {outcome}"
}

// Leaves out the time of each acceptance.
fn untimed(listing: Str) -> Text {
  (before, some(rest)) = listing.cut_text("agreed at ") else return listing
  "{before}agreed{untimed(rest["2040-01-01T10:00:00Z".size..])}"
}

test "a month of trading matches the model" with scenarios {
  with_desk(() => {
    var month = Run { rng: random.new(each(0..20)), has_old_offers: each(false, true) }
    month.play(days: 30, steps: 10, run => {
      missed = run.expected.missed_from_today()
      run.random_trade()
      expect missed.has_all(run.expected.missed_from_today())
      expect run.expected.can_keep_every_promise(0) and run.expected.can_keep_every_promise(1)
    })

    expect month.expected.deals.size >= 10
    expect_histories(month.expected)
  })
}

test "a month of new tables and positions, among trades, matches the model" with scenarios {
  with_desk(() => {
    var month = Run { rng: random.new(each(0..20)), has_old_offers: each(false, true) }
    month.play(days: 30, steps: 7, run => {
      missed = run.expected.missed_from_today()
      match run.rng.below(4) {
        0 => run.random_position()
        1 => run.random_table()
        else => run.random_trade()
      }

      expect missed.has_all(run.expected.missed_from_today())
    })

    expect_histories(month.expected)
  })
}

// Other random months seldom move a voyage that its ship has left for.
test "a month of moving agreed voyages, among trades and positions, matches the model"
    with scenarios {
  with_desk(() => {
    var month = Run { rng: random.new(each(0..20)) }
    month.play(days: 30, steps: 5, run => match run.rng.below(5) {
      0 => run.random_position()
      1 | 2 => run.random_fixture()
      else => run.random_trade()
    })
  })
}

test "a month of delays, postponements and cancellations matches the model" with scenarios {
  with_desk(() => {
    var month = Run { rng: random.new(each(0..30)) }

    // The first day's trades give the ships something to be late for.
    month.play(days: 1, steps: 60, run => {
      if run.rng.below(4) < 3 { run.random_trade() } else { run.random_acceptance() }
      expect_schedules(run.expected)
    })

    month.play(days: 29, steps: 6, run => {
      match run.rng.below(12) {
        0..=2 => run.random_trade()
        3 => run.random_acceptance()
        4 => run.random_fixture()
        5 => run.random_position()
        6 => run.random_table()
        7 | 8 => run.random_delay()
        else => run.random_release()
      }

      expect_schedules(run.expected)
    })

    expect_histories(month.expected)
  })
}

// Random months seldom cancel a voyage that other promises rest on, so each of these starts at sea.
test "cancellations of a voyage that wasn't loaded match the model, whatever came since"
    with scenarios {
  with_desk(() => {
    var at_sea = Run { rng: random.new(each(0..60)) }
    trip = Trip { from: 0, load: 1, to: 1 + at_sea.rng.below(2), discharge: 10 }
    for ship in 0..2 { at_sea.agree_first_voyage(ship, trip) }

    first_cancellation = 2 + at_sea.rng.below(10)
    at_sea.play(days: 15, steps: 8, run => {
      choices = if run.expected.today < first_cancellation { 14 } else { 18 }
      match run.rng.below(choices) {
        0..=4 => run.random_trade()
        5..=7 => run.random_follow_on()
        8 => run.random_acceptance()
        9 => run.random_position()
        10 | 11 => run.random_table()
        12 => run.random_delay()
        13 => run.random_release()
        else => run.random_no_show()
      }

      expect_schedules(run.expected)
    })

    expect_histories(at_sea.expected)
  })
}

// Random months seldom change one voyage's passage and its ship's position in turn.
test "tables and positions for a ship at sea match the model, in any order" with scenarios {
  with_desk(() => {
    var at_sea = Run { rng: random.new(each(0..20)) }
    trip = Trip { from: 0, load: 1, to: 1, discharge: 6 }
    at_sea.agree_first_voyage(0, trip)
    at_sea.play(days: trip.discharge + 1, steps: 10, run => {
      if run.rng.below(3) == 0 {
        (port, free) = (run.rng.below(3), trip.discharge - 1 + run.rng.below(12))
        is_taken = run.expected.report_position(0, port, free)
        expect_taken("position aurora {ports[port]} {day(free)}", is_taken)
      } else {
        run.random_table()
      }
    })
  })
}

// A copy of a ship's file, and the model as it was then.
data Backup { ship: Int, file: Text, desk: Model }

// Tries an offer with the backup in place of her file, and then undoes both. It has to name a
// promise that the backup hides, or else be judged by all her promises, from the backup's position.
fn try_offer_from(backup: Backup, expected: Model, edit rng: random.Rng) {
  ship = backup.ship
  path = "desk/ships/{ships[ship]}.json"
  current = copy_of(path)
  write_file(path, backup.file)

  var restored = Model { ..expected, needs_position: backup.desk.needs_position }
  restored.positions[ship] = backup.desk.positions[ship]
  (port, load) = (rng.below(3), expected.today + rng.below(12))
  trip = Trip { from: port, load, to: port, discharge: load + 1 }
  ran = run_command("offer trial {ships[ship]} --to Acme {trip_options(trip, expected.today)}")
  hidden = expected.deals.filter(deal => {
    deal.ship == ship
      and deal.is_live()
      and deal.trip.discharge >= expected.today
      and not backup.file.contains("\"c{deal.cargo}\"")
  })

  if hidden.is_empty() {
    expect ran.exit_code == exit_code_for(restored.offer(-1, ship, trip, expected.today))
  } else {
    expect ran.exit_code == 4
    expect hidden.any(deal => untimed(ran.stderr).contains(history_line(deal)))
  }

  if ran.exit_code == 0 { given("decline {ran.stdout.cut(':').0}") }
  write_file(path, current)
}

test "whichever old copy of her file is put back, an offer is judged by all her promises or stops"
    with scenarios {
  with_desk(() => {
    var month = Run { rng: random.new(each(0..20)) }, backups = List<Backup>()
    month.play(days: 30, steps: 3, run => {
      ship = run.rng.below(2)
      file = copy_of("desk/ships/{ships[ship]}.json")
      backups.push(Backup { ship, file, desk: run.expected })
      match run.rng.below(6) {
        0 => run.random_position()
        1 => run.random_follow_on()
        2 | 3 => run.random_acceptance()
        else => run.random_trade()
      }

      backup = backups[run.rng.below(backups.size)]
      try_offer_from(backup, run.expected, edit run.rng)
    })
  })
}

// Random months seldom have two ships far apart, one of which has long been due to sail.
test "whichever of two promises is moved, and whenever, no ship is left late" with scenarios {
  with_desk(() => {
    var expected = Model {}
    given("position borea c 2040-01-01")
    expect expected.report_position(1, 2, 1)

    for cargo, (port, load) in [(each(1, 2), 10), (each(1, 2), 14)] {
      trip = Trip { from: port, load, to: port, discharge: load + 1 }
      given("offer c{cargo} aurora --to Acme {trip_options(trip, 1)}")
      expect expected.offer(cargo, 0, trip, 1)
      change_deadline_on_file("c{cargo}", noon(1), noon(load))
      expected.deals[cargo].due = load
      if each(true, false) {
        given("accept c{cargo}/1")
        expect expected.accept(cargo)
      }
    }

    for _ in 0..each(0, 1, 4, 5, 7, 8, 9, 10) {
      move_clock(24h)
      expected.pass_a_day()
    }

    missed = expected.missed_from_today()
    moved = each(0, 1)
    expect_taken("substitute c{moved}/1 borea", expected.substitute(moved, 1))
    expect missed.has_all(expected.missed_from_today())
    expect_positions_needed(expected)
  })
}
