// Canceling an agreed voyage, up to its loading day and then as not loaded.
import server/scenarios { CommandResult, move_clock, run_command, write_file }
import /src/samples { day, noon, sailing_days }
import ./helpers/commands { agree_crude, changing_nothing, given, output }
import ./helpers/desks {
  with_cargo_that_never_turned_up, with_crude_held_back, with_desk, with_late_ship_under_way,
  with_offer_after_agreed_voyage, with_ship_on_her_way, with_voyage_under_way,
  with_voyages_held_back,
}
import ./helpers/refusals {
  failure, loading_day_passed, must_leave, no_longer_open, not_agreed, stranded,
}
import ./helpers/terms { cancel_unloaded, crude, diesel, jet_loading, jet_terms, postpone_crude }

test "a canceled voyage frees the ship and the cargo, and stays in the history" with scenarios {
  with_desk(() => {
    canceled = "{agree_crude()}, canceled"
    move_clock(1h)
    expect output("cancel crude/1") == canceled
    expect output("schedule aurora") == "aurora: free at a 2040-01-01"
    for command in ["accept crude/1", "decline crude/1", "substitute crude/1 borea"] {
      expect run_command(command) == no_longer_open(canceled)
    }

    repeated = CommandResult { stdout: "{canceled}\n" }
    expect changing_nothing("cancel crude/1") == repeated
    given("offer diesel aurora {diesel}")
    given("offer crude borea {crude}")
    second = output("accept crude/2")
    expect changing_nothing("cancel crude/1") == repeated
    expect output("history crude") == "{canceled}\n{second}"
  })
}

test "only an agreed voyage can be canceled or postponed" with scenarios {
  with_desk(() => {
    command = each("cancel crude/1", cancel_unloaded, postpone_crude)
    expect changing_nothing(command) == failure(1, "there's no offer crude/1")
    given("offer crude aurora {crude}")
    given(each("history crude", "decline crude/1", "counter crude/1 --rate WS90"))
    move_clock(each(0h, 2h))
    offer = output("history crude")
    expect changing_nothing(command) == not_agreed(offer.lines()[0])
  })
}

test "a voyage can be canceled or postponed until its loading day is over" with scenarios {
  with_desk(() => {
    command = each("cancel crude/1", postpone_crude)
    agreed = agree_crude()
    move_clock(24h * 9)
    if each(true, false) {
      given(command)
      expect output("schedule aurora").starts_with("aurora: free at a 2040-01-01")
    } else {
      move_clock(14h)
      expect changing_nothing(command) == loading_day_passed(agreed)
    }
  })
}

test "a cancellation can't leave her with an offer that she can't reach" with scenarios {
  with_offer_after_agreed_voyage((_, offer) => {
    expect changing_nothing(each("cancel crude/1", cancel_unloaded))
      == stranded(offer, "from a 2040-01-08 to c 2040-01-11 is 3 days, and sailing takes 9")
  })
}

test "a cancellation can't leave her with an offer that she can't wait for" with scenarios {
  with_ship_on_her_way(() => {
    offer = output("offer jet aurora {jet_terms} --reply-by {noon(22)}")
    expect changing_nothing(each("cancel crude/1", cancel_unloaded))
      == must_leave("aurora", "a by {day(21)}", jet_loading, [offer])
  })
}

test "a voyage whose cargo never turned up is canceled, and the cargo is offered again"
    with scenarios {
  with_cargo_that_never_turned_up(() => {
    agreed = "agreed at 2026-12-09T09:00:00Z"
    first = "crude/1: aurora for Acme at WS 85, bonny 2026-12-30 to houston 2040-01-20, {agreed}"
    expect changing_nothing("cancel crude/1") == loading_day_passed(first)
    expect output("cancel crude/1 --not-loaded") == "{first}, canceled"
    expect output("cancel crude/1") == "{first}, canceled"
    expect output("position Aurora Bonny 2039-12-01") == "aurora: free at bonny 2039-12-01"

    deadline = "2039-11-20T17:00:00Z"
    voyage = "--load Bonny 2039-12-05 --discharge Houston 2039-12-27"
    second =
      "crude/2: aurora for Dale, bonny 2039-12-05 to houston 2039-12-27, open until {deadline}"
    expect output("offer crude Aurora --to Dale {voyage} --reply-by {deadline}") == second
    expect output("history crude") == "{first}, canceled\n{second}"

    fuel = "fuel/1: borea for Cole, houston 2026-11-02 to rotterdam 2026-11-20"
    expect run_command("cancel fuel/1 --not-loaded")
      == failure(1, "the voyage is over\n  {fuel}, agreed at 2026-10-20T09:00:00Z")
    expect output("cancel diesel/1 --not-loaded")
      == "diesel/1: borea for Bolt, rotterdam 2040-04-20 to bonny 2040-05-08, {agreed}, canceled"
  })
}

test "a voyage that has begun is canceled only as not loaded, and until its discharge day is over"
    with scenarios {
  with_voyage_under_way(agreed => {
    // The discharge day ends 38 hours from now.
    wait = each(0h, 38h - 1m, 38h)
    move_clock(wait)
    for command in ["cancel crude/1", postpone_crude, "substitute crude/1 borea"] {
      expect changing_nothing(command) == loading_day_passed(agreed)
    }

    if wait == 38h {
      expect changing_nothing(cancel_unloaded) == failure(1, "the voyage is over\n  {agreed}")
    } else {
      expect output(cancel_unloaded) == "{agreed}, canceled"
      move_clock(each(0h, 48h))
      expect changing_nothing(each("cancel crude/1", cancel_unloaded))
        == CommandResult { stdout: "{agreed}, canceled\n" }
    }
  })
}

test "a voyage that wasn't loaded no longer holds up a position, a delay or a table"
    with scenarios {
  with_voyage_under_way(_ => {
    write_file("slower.csv", sailing_days.replace("a,b,2", "a,b,3"))
    command =
      each("position aurora a {day(11)}", "delay aurora a {day(11)}", "sailing-days slower.csv")
    expect changing_nothing(command).exit_code == 1
    given(cancel_unloaded)
    given(command)
  })
}

test "a voyage that wasn't loaded can't be canceled from under another promise" with scenarios {
  with_voyage_under_way(_ => {
    // From b, where crude ends, c is 3 days away. From a, where she was free on day 1, it's 9.
    (load, is_agreed) = each((19, false), (30, false), (15, true))
    voyage = "--load c {day(load)} --discharge b {day(load + 3)}"
    var promise = output("offer jet aurora --to Bolt {voyage} --reply-by {noon(load - 3)}")
    if is_agreed {
      promise = output("accept jet/1")
      write_file("slower.csv", sailing_days.replace("a,c,9", "a,c,15"))
      given("sailing-days slower.csv")
    }

    expect changing_nothing(cancel_unloaded) == match load {
      19 => stranded(promise, "from a {day(11)} to c {day(19)} is 8 days, and sailing takes 9")
      15 => stranded(promise, "from a {day(1)} to c {day(15)} is 14 days, and sailing takes 15")
      else => must_leave("aurora", "a by {day(21)}", jet_loading, [promise])
    }

    // This is the way past the refusal that leaves the promise standing.
    given("position aurora b {day(12)}")
    given(cancel_unloaded)
    expect output("delay aurora a {day(11)}")
      .starts_with("aurora: running late, free at a {day(11)}")
  })
}

test "promises that she can still keep don't hold that cancellation up" with scenarios {
  with_voyage_under_way(_ => {
    voyage = "--load c {day(20)} --discharge b {day(23)}"
    var promise = output("offer jet aurora --to Bolt {voyage} --reply-by {noon(11)}")
    if each(true, false) { promise = output("accept jet/1") }
    given(cancel_unloaded)
    expect output("schedule aurora")
      == "aurora: needs a new position, last free at a {day(1)}\n  {promise}"
  })
}

test "a late ship's voyage that wasn't loaded is canceled, whatever is left on her" with scenarios {
  with_late_ship_under_way((_, offer) => {
    // A new table records in her file that crude has begun.
    if each(true, false) { given("sailing-days days.csv") }
    given(cancel_unloaded)
    expect output("schedule aurora")
      == "aurora: running late, free at a {day(8)}\n  {offer}, 1 day late"
    expect output("delay aurora d {day(11)}")
      == "aurora: running late, free at d {day(11)}\n  {offer}, out of reach"
  })
}

test "after its loading day, a held-back voyage is canceled only as not loaded" with scenarios {
  with_crude_held_back("rotterdam 2026-12-17", "bonny 2026-12-30", "houston 2027-01-19", agreed => {
    // The second of these is after its discharge day.
    move_clock(24h * each(0, 12))
    expect changing_nothing("cancel crude/1") == loading_day_passed(agreed)
    if each(true, false) {
      expect output(cancel_unloaded) == "{agreed}, canceled"
      expect output("cancel crude/1") == "{agreed}, canceled"
    } else {
      given("postpone crude/1 2026-12-31 2027-01-20")
    }
  })
}

test "a voyage that's held back is never over, and one that then begins can be canceled as not loaded"
    with scenarios {
  with_voyages_held_back((first, second) => {
    is_over = each(false, true)
    if is_over { move_clock(24h * 5) }
    expect output(cancel_unloaded) == "{first}, canceled"

    command = "cancel jet/1 --not-loaded"
    if is_over {
      expect changing_nothing(command) == failure(1, "the voyage is over\n  {second}")
    } else {
      expect output(command) == "{second}, canceled"
      expect output("schedule aurora") == "aurora: running late, free at a {day(11)}"
    }
  })
}
