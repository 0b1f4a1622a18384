// Random runs of commands, whose answers are compared with those of model.tests.
import random
import server/scenarios { move_clock, run_command, write_file }
import /src/model { Model, Trip }
import /src/samples { day, noon }
import ./helpers/commands { given }
import ./helpers/desks { with_desk }
import ./helpers/files { change_deadline_on_file, copy_of }
import ./helpers/runs {
  Run, exit_code_for, expect_histories, expect_positions_needed, expect_schedules, expect_taken,
  history_line, ports, ships, trip_options, untimed,
}

test "a month of trading matches the model" with scenarios {
  with_desk(() => {
    var month = Run { rng: random.new(each(0..20)), has_old_offers: each(false, true) }
    month.play(days: 30, steps: 10, run => {
      missed = run.expected.missed_from_today()
      run.random_trade()
      expect missed.has_all(run.expected.missed_from_today())
      expect run.expected.can_keep_every_promise(0) and run.expected.can_keep_every_promise(1)
    })

    expect month.expected.deals.size >= 10
    expect_histories(month.expected)
  })
}

test "a month of new tables and positions, among trades, matches the model" with scenarios {
  with_desk(() => {
    var month = Run { rng: random.new(each(0..20)), has_old_offers: each(false, true) }
    month.play(days: 30, steps: 7, run => {
      missed = run.expected.missed_from_today()
      match run.rng.below(4) {
        0 => run.random_position()
        1 => run.random_table()
        else => run.random_trade()
      }

      expect missed.has_all(run.expected.missed_from_today())
    })

    expect_histories(month.expected)
  })
}

// Other random months seldom move a voyage that its ship has left for.
test "a month of moving agreed voyages, among trades and positions, matches the model"
    with scenarios {
  with_desk(() => {
    var month = Run { rng: random.new(each(0..20)) }
    month.play(days: 30, steps: 5, run => match run.rng.below(5) {
      0 => run.random_position()
      1 | 2 => run.random_fixture()
      else => run.random_trade()
    })
  })
}

test "a month of delays, postponements and cancellations matches the model" with scenarios {
  with_desk(() => {
    var month = Run { rng: random.new(each(0..30)) }

    // The first day's trades give the ships something to be late for.
    month.play(days: 1, steps: 60, run => {
      if run.rng.below(4) < 3 { run.random_trade() } else { run.random_acceptance() }
      expect_schedules(run.expected)
    })

    month.play(days: 29, steps: 6, run => {
      match run.rng.below(12) {
        0..=2 => run.random_trade()
        3 => run.random_acceptance()
        4 => run.random_fixture()
        5 => run.random_position()
        6 => run.random_table()
        7 | 8 => run.random_delay()
        else => run.random_release()
      }

      expect_schedules(run.expected)
    })

    expect_histories(month.expected)
  })
}

// Random months seldom cancel a voyage that other promises rest on, so each of these starts at sea.
test "cancellations of a voyage that wasn't loaded match the model, whatever came since"
    with scenarios {
  with_desk(() => {
    var at_sea = Run { rng: random.new(each(0..60)) }
    trip = Trip { from: 0, load: 1, to: 1 + at_sea.rng.below(2), discharge: 10 }
    for ship in 0..2 { at_sea.agree_first_voyage(ship, trip) }

    first_cancellation = 2 + at_sea.rng.below(10)
    at_sea.play(days: 15, steps: 8, run => {
      choices = if run.expected.today < first_cancellation { 14 } else { 18 }
      match run.rng.below(choices) {
        0..=4 => run.random_trade()
        5..=7 => run.random_follow_on()
        8 => run.random_acceptance()
        9 => run.random_position()
        10 | 11 => run.random_table()
        12 => run.random_delay()
        13 => run.random_release()
        else => run.random_no_show()
      }

      expect_schedules(run.expected)
    })

    expect_histories(at_sea.expected)
  })
}

// Random months seldom change one voyage's passage and its ship's position in turn.
test "tables and positions for a ship at sea match the model, in any order" with scenarios {
  with_desk(() => {
    var at_sea = Run { rng: random.new(each(0..20)) }
    trip = Trip { from: 0, load: 1, to: 1, discharge: 6 }
    at_sea.agree_first_voyage(0, trip)
    at_sea.play(days: trip.discharge + 1, steps: 10, run => {
      if run.rng.below(3) == 0 {
        (port, free) = (run.rng.below(3), trip.discharge - 1 + run.rng.below(12))
        is_taken = run.expected.report_position(0, port, free)
        expect_taken("position aurora {ports[port]} {day(free)}", is_taken)
      } else {
        run.random_table()
      }
    })
  })
}

// A copy of a ship's file, and the model as it was then.
data Backup { ship: Int, file: Text, desk: Model }

// Tries an offer with the backup in place of her file, and then undoes both. It has to name a
// promise that the backup hides, or else be judged by all her promises, from the backup's position.
fn try_offer_from(backup: Backup, expected: Model, edit rng: random.Rng) {
  ship = backup.ship
  path = "desk/ships/{ships[ship]}.json"
  current = copy_of(path)
  write_file(path, backup.file)

  var restored = Model { ..expected, needs_position: backup.desk.needs_position }
  restored.positions[ship] = backup.desk.positions[ship]
  (port, load) = (rng.below(3), expected.today + rng.below(12))
  trip = Trip { from: port, load, to: port, discharge: load + 1 }
  ran = run_command("offer trial {ships[ship]} --to Acme {trip_options(trip, expected.today)}")
  hidden = expected.deals.filter(deal => {
    deal.ship == ship
      and deal.is_live()
      and deal.trip.discharge >= expected.today
      and not backup.file.contains("\"c{deal.cargo}\"")
  })

  if hidden.is_empty() {
    expect ran.exit_code == exit_code_for(restored.offer(-1, ship, trip, expected.today))
  } else {
    expect ran.exit_code == 4
    expect hidden.any(deal => untimed(ran.stderr).contains(history_line(deal)))
  }

  if ran.exit_code == 0 { given("decline {ran.stdout.cut(':').0}") }
  write_file(path, current)
}

test "whichever old copy of her file is put back, an offer is judged by all her promises or stops"
    with scenarios {
  with_desk(() => {
    var month = Run { rng: random.new(each(0..20)) }, backups = List<Backup>()
    month.play(days: 30, steps: 3, run => {
      ship = run.rng.below(2)
      file = copy_of("desk/ships/{ships[ship]}.json")
      backups.push(Backup { ship, file, desk: run.expected })
      match run.rng.below(6) {
        0 => run.random_position()
        1 => run.random_follow_on()
        2 | 3 => run.random_acceptance()
        else => run.random_trade()
      }

      backup = backups[run.rng.below(backups.size)]
      try_offer_from(backup, run.expected, edit run.rng)
    })
  })
}

// Random months seldom have two ships far apart, one of which has long been due to sail.
test "whichever of two promises is moved, and whenever, no ship is left late" with scenarios {
  with_desk(() => {
    var expected = Model {}
    given("position borea c 2040-01-01")
    expect expected.report_position(1, 2, 1)

    for cargo, (port, load) in [(each(1, 2), 10), (each(1, 2), 14)] {
      trip = Trip { from: port, load, to: port, discharge: load + 1 }
      given("offer c{cargo} aurora --to Acme {trip_options(trip, 1)}")
      expect expected.offer(cargo, 0, trip, 1)
      change_deadline_on_file("c{cargo}", noon(1), noon(load))
      expected.deals[cargo].due = load
      if each(true, false) {
        given("accept c{cargo}/1")
        expect expected.accept(cargo)
      }
    }

    for _ in 0..each(0, 1, 4, 5, 7, 8, 9, 10) {
      move_clock(24h)
      expected.pass_a_day()
    }

    missed = expected.missed_from_today()
    moved = each(0, 1)
    expect_taken("substitute c{moved}/1 borea", expected.substitute(moved, 1))
    expect missed.has_all(expected.missed_from_today())
    expect_positions_needed(expected)
  })
}
