// A kill, a power cut or a failing disk in the middle of a command.
import tasks
import server/scenarios { check_all_or_nothing, move_clock, power_loss, run_command, write_file }
import /src/samples { day, sailing_days }
import ./helpers/commands { agree_crude, given, output }
import ./helpers/desks {
  Trade, with_desk, with_late_ship_under_way, with_ship_on_her_way, with_two_offers,
  with_voyage_under_way,
}
import ./helpers/refusals { failure, needs_position }
import ./helpers/terms {
  at_a, cancel_unloaded, crude, crude_expired, diesel, setbacks, slower_to_b,
}

test "a desk is made completely or not at all" with scenarios {
  with_desk(() => check_all_or_nothing("--desk new init days.csv", reads: ["--desk new schedule"]))
}

test "an offer is made completely or not at all" with scenarios {
  with_desk(() => check_all_or_nothing("offer crude aurora {crude}", reads: ["schedule"]))
}

test "a kill, a power cut or a bad disk leaves all of a trade or none" with scenarios {
  command = each(Trade.all).arguments
  with_two_offers(() => check_all_or_nothing(command, reads: ["schedule", "history crude"]))
}

test "a kill, a power cut or a bad disk leaves all of a new table, position or ship, or none"
    with scenarios {
  with_desk(() => {
    given("offer crude aurora {crude}")
    write_file("quicker.csv", "{sailing_days}b,a,1\n")
    command = each(
      "sailing-days quicker.csv",
      "position aurora b 2040-01-08",
      "add-ship ceres a 2040-01-01",
    )

    // No command prints the table, so the files themselves are compared.
    check_all_or_nothing(command)
  })
}

test "a kill, a power cut or a bad disk leaves all of a delay, cancellation or postponement, or none"
    with scenarios {
  with_desk(() => {
    _ = agree_crude()
    check_all_or_nothing(each(setbacks), reads: ["schedule", "history crude"])
  })
}

test "an expiry that was interrupted is made durable before anyone is told of it" with scenarios {
  with_desk(() => {
    given("offer crude aurora {crude}")
    move_clock(2h)
    _ = simulate(() => run_command("expire"))
    expect output("history crude") == crude_expired

    power_loss()
    move_clock(-1h)
    expect run_command("accept crude/1").exit_code == 1
  })
}

test "whatever fails among three traders, a ship is promised once, and no success is lost"
    with scenarios {
  with_desk(() => {
    given("offer crude aurora {crude}")
    commands = [
      "substitute crude/1 borea",
      "offer diesel borea {diesel}",
      "offer jet aurora {diesel}",
    ]
    results = simulate(() => tasks.map(commands, command => run_command(command)))
    power_loss()

    fleet = output("schedule")
    expect fleet.count("crude/1") == 1
    expect fleet.count("aurora for") <= 1 and fleet.count("borea for") <= 1
    for ran in results {
      if ran.exit_code == 0 { expect fleet.contains(ran.stdout.trim_end()) }
    }
  })
}

test "whatever fails, a voyage that she has sailed for never moves with her free to be offered"
    with scenarios {
  with_ship_on_her_way(() => {
    ran = simulate(() => run_command("substitute crude/1 borea"))
    power_loss()

    fleet = output("schedule")
    expect fleet.count("crude/1") == 1
    is_moved = fleet.contains("crude/1: borea")
    if ran.exit_code == 0 { expect is_moved }
    if is_moved {
      expect run_command("offer diesel aurora {at_a}") == failure(1, needs_position)
    }

    given("substitute crude/1 borea")
    expect run_command("offer diesel aurora {at_a}") == failure(1, needs_position)
  })
}

test "whatever fails, she's never free to be offered once a voyage that she sailed for is put off"
    with scenarios {
  with_ship_on_her_way(() => {
    agreed = output("history crude")
    later = "crude/2: aurora for Acme, c {day(20)} to c {day(21)}, agreed in place of crude/1"
    (command, changed) = each(
      ("cancel crude/1", "{agreed}, canceled"),
      ("postpone crude/1 2040-01-20 2040-01-21", "{agreed}, replaced by crude/2\n{later}"),
    )
    ran = simulate(() => run_command(command))
    power_loss()

    history = output("history crude")
    if ran.exit_code == 0 or history != agreed {
      expect history == changed
      expect run_command("offer diesel aurora {at_a}") == failure(1, needs_position)
    }
  })
}

test "whatever fails, a voyage that wasn't loaded stands, or is canceled and she needs a position"
    with scenarios {
  with_voyage_under_way(agreed => {
    ran = simulate(() => run_command(cancel_unloaded))
    power_loss()

    history = output("history crude")
    if ran.exit_code != 0 and history == agreed {
      expect output("schedule aurora").ends_with("free at b {day(12)}\n  {agreed}")
      expect output(cancel_unloaded) == "{agreed}, canceled"
    } else {
      expect history == "{agreed}, canceled"
    }

    expect output("schedule aurora") == "aurora: needs a new position, last free at a {day(1)}"
  })
}

test "whatever fails, a slower table doesn't take back a voyage that a late ship has begun"
    with scenarios {
  with_late_ship_under_way((_, _) => {
    schedule = output("schedule aurora")
    write_file("slower.csv", slower_to_b)
    _ = simulate(() => run_command("sailing-days slower.csv"))
    power_loss()
    expect output("schedule aurora") == schedule
    given("sailing-days slower.csv")
    expect output("schedule aurora") == schedule
  })
}
