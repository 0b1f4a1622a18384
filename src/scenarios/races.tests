// Commands that run at the same time.
import sim
import server/scenarios { check_concurrent, move_clock, run_command, write_file }
import /src/samples { day, noon, sailing_days }
import ./helpers/commands { agree_crude, check_race, given, output }
import ./helpers/desks {
  Trade, with_desk, with_late_ship_under_way, with_offer_after_agreed_voyage, with_old_copy,
  with_ship_on_her_way, with_two_offers, with_voyage_under_way,
}
import ./helpers/terms {
  at_a, cancel_unloaded, crude, crude_expired, diesel, due, jet_terms, setbacks, slower_to_b,
}

test "of two traders who add the same ship, one wins" with scenarios {
  with_desk(
    () => check_concurrent("add-ship ceres a 2040-01-01", "add-ship ceres b 2040-01-02", reads: [
      "schedule",
    ])
  )
}

test "offers that race for a ship or a cargo take turns" with scenarios {
  rival = each("offer diesel aurora {diesel}", "offer crude borea {crude}", "schedule")
  with_desk(() => check_concurrent("offer crude aurora {crude}", rival, reads: ["schedule"]))
}

test "two trades at once act as if one came after the other" with scenarios {
  first = each(Trade.all)
  second = each(Trade.all)
  with_two_offers(() => check_concurrent(first.arguments, second.arguments, reads: ["schedule"]))
}

test "exactly one wins, wherever in an acceptance the deadline falls" with scenarios {
  with_desk(() => {
    given("offer crude aurora {crude}")
    operation = each(1..=100)
    rival = each("expire", "offer diesel aurora {diesel.replace("T12", "T18")}")
    (acceptance, other) = sim.pause_at_file_operation(
      operation,
      1s,
      () => run_command("accept crude/1"),
      _ => {
        move_clock(2h)
        run_command(rival)
      },
    )

    // The first pause is before the acceptance has its locks, and the last is after it has ended.
    is_accepted = acceptance.exit_code == 0
    if operation == 1 { expect not is_accepted }
    if operation == 100 { expect other is none }

    // A late acceptance that has the lock first records the expiry, and leaves `expire` none to
    // list.
    rival_won = other is some(ran) and not ran.stdout.is_empty()
    expect not (is_accepted and rival_won)
    if rival != "expire" { expect is_accepted or rival_won }
    expect output("history crude")
      == if is_accepted { acceptance.stdout.trim_end() } else { crude_expired }
  })
}

test "a substitution takes turns with an offer that relies on the voyage it moves" with scenarios {
  with_offer_after_agreed_voyage((_, _) => {
    given("decline jet/1")
    voyage = "--load c 2040-01-11 --discharge b 2040-01-14"
    check_race(
      "substitute crude/1 borea",
      "offer jet aurora --to Acme {voyage} --reply-by 2040-01-10T12:00:00Z",
    )
  })
}

test "moving a voyage that she has sailed for takes turns with her offer or position"
    with scenarios {
  with_ship_on_her_way(() => {
    rival = each(
      "offer diesel aurora {at_a}",
      "offer jet aurora {jet_terms} --reply-by {noon(20)}",
      "position aurora {each("a", "c")} 2040-01-01",
    )
    check_race("substitute crude/1 borea", rival)
  })
}

test "a substitution takes turns with a new position for either ship" with scenarios {
  with_offer_after_agreed_voyage((_, _) => {
    given("position aurora c 2040-01-01")
    check_race("substitute crude/1 borea", "position {each("aurora", "borea")} a 2040-01-01")
  })
}

test "an offer takes turns with a new table or position" with scenarios {
  with_desk(() => {
    write_file("slower.csv", "from,to,days\na,b,3\n")
    change = each("sailing-days slower.csv", "position aurora b 2040-01-09")
    check_race(change, "offer crude aurora {crude}")
  })
}

test "a new table and a new position take turns, where either alone would fit" with scenarios {
  with_desk(() => {
    given("offer crude aurora {crude}")
    write_file("slower.csv", "{sailing_days}b,a,3\n")
    check_race("sailing-days slower.csv", "position aurora b 2040-01-08")
  })
}

test "a new table takes turns with a late ship's next delay" with scenarios {
  with_late_ship_under_way((_, _) => {
    write_file("slower.csv", slower_to_b)
    check_race("sailing-days slower.csv", "delay aurora a 2040-01-25")
  })
}

test "a delay, a cancellation or a postponement takes turns with another command" with scenarios {
  rivals: List<Text> = [
    "offer jet aurora --to Bolt --load b {day(12)} --discharge c {day(15)} {due}",
    "substitute crude/1 borea",
  ]
  (command, rival) = (each(setbacks), each(setbacks + rivals))
  with_desk(() => {
    _ = agree_crude()
    check_concurrent(command, rival, reads: ["schedule"])
  })
}

test "canceling a voyage that wasn't loaded takes turns with a command that rests on it"
    with scenarios {
  with_voyage_under_way(_ => {
    write_file("slower.csv", sailing_days.replace("a,b,2", "a,b,3"))
    rival = each(
      "offer jet aurora {jet_terms} --reply-by {noon(27)}",
      "offer crude borea {jet_terms} --reply-by {noon(21)}",
      "position aurora b {day(12)}",
      "sailing-days slower.csv",
    )
    check_race(cancel_unloaded, rival)
  })
}

test "an offer on a ship whose file is an old copy takes turns with what ends her hidden promise"
    with scenarios {
  with_old_copy(_ => {
    check_race("offer diesel aurora {crude}", each("decline crude/1", "substitute crude/1 borea"))
  })
}
