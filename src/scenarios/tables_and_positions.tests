// Replacing the table of sailing days, and reporting where a ship is next free.
import time
import server/scenarios { move_clock, remove_file, run_command, write_file }
import /src/samples { noon, sailing_days }
import ./helpers/commands { agree_crude, changing_nothing, given, output }
import ./helpers/desks {
  with_atlantic_desk, with_cargo_that_never_turned_up, with_desk, with_voyage_under_way,
}
import ./helpers/files { offer_on_file }
import ./helpers/refusals { failure, stranded }
import ./helpers/terms { atlantic_table, crude, diesel, due_today, to_houston }

test "a new position can't strand a promise, or cut a voyage short" with scenarios {
  with_desk(() => {
    _ = agree_crude()
    in_the_way = "firm: crude/1 stands in the way"
    given("position aurora b 2040-01-08")
    expect run_command("position aurora b 2040-01-09").stderr.starts_with(in_the_way)
    expect output("schedule aurora").starts_with("aurora: free at b 2040-01-08\n")

    move_clock(24h * 10)
    expect run_command("position aurora b 2040-01-11").stderr.starts_with(in_the_way)
    expect run_command("position aurora a 2040-01-13").stderr.starts_with(in_the_way)
    given("position aurora b 2040-01-15")
  })
}

test "a new table is taken only if every promise can still be kept" with scenarios {
  with_desk(() => {
    given("offer crude aurora {crude}")
    write_file("quicker.csv", "{sailing_days}b,a,1\n")
    given("sailing-days quicker.csv")
    given("offer diesel aurora {diesel}")
    expect run_command("sailing-days days.csv").stderr
      .starts_with("firm: diesel/1 stands in the way")
    expect run_command("sailing-days missing.csv")
      == failure(2, "the table can't be used: missing.csv: no such file or folder")
  })
}

test "a table is refused if an idle ship, setting out today, would miss an offer" with scenarios {
  with_atlantic_desk(() => {
    given("add-ship Aurora Rotterdam 2026-12-29")
    offer = output("offer crude Aurora --load Bonny 2027-01-22 {to_houston} {due_today}")
    days = each(15, 20, 25)
    write_file("slower.csv", atlantic_table(days))
    expect changing_nothing("sailing-days slower.csv") == stranded(
      offer,
      "from rotterdam 2027-01-08 to bonny 2027-01-22 is 14 days, and sailing takes {days}",
    )

    // Arriving on the loading day is in time.
    given("sailing-days days.csv")
  })
}

test "lying idle at a past position brings a ship no nearer to an offer" with scenarios {
  with_atlantic_desk(() => {
    given("add-ship Borea Bonny 2027-01-08")
    offer = output("offer crude Borea --load Bonny 2027-01-23 {to_houston} {due_today}")
    command = each("position", "add-ship")
    if command == "add-ship" { remove_file("desk/ships/borea.json") }

    since = each("2027-01-08", "2027-01-07", "2027-01-03")
    expect changing_nothing("{command} Borea Houston {since}") == stranded(
      offer,
      "from houston 2027-01-08 to bonny 2027-01-23 is 15 days, and sailing takes 20",
    )

    given("{command} Borea Rotterdam 2027-01-03")
    expect output("schedule") == "borea: free at rotterdam 2027-01-03\n  {offer}"
  })
}

test "an offer that has slipped out of reach blocks any table until its ship is reported"
    with scenarios {
  with_atlantic_desk(() => {
    given("add-ship Aurora Rotterdam 2027-01-08")
    given("add-ship Borea Bonny 2027-01-08")
    next_week = time.Date { year: 2027, month: 1, day: 15 }.start_of_day() + 12h
    offer = offer_on_file("crude", "Aurora --load Bonny 2027-01-22 {to_houston}", next_week)
    move_clock(24h)
    refusal = stranded(
      offer,
      "from rotterdam 2027-01-09 to bonny 2027-01-22 is 13 days, and sailing takes 14",
    )
    expect run_command("sailing-days days.csv") == refusal
    expect run_command("position Aurora Rotterdam 2027-01-08") == refusal
    given("position Borea Houston 2027-01-09")

    given("position Aurora Bonny 2027-01-22")
    given("sailing-days days.csv")
  })
}

test "a ship is taken to have left for an agreed voyage and what follows, but not what precedes"
    with scenarios {
  with_desk(() => {
    offer = "aurora --to Acme --load c"
    first = offer_on_file("crude", "{offer} 2040-01-10 --discharge c 2040-01-11", noon(10))
    _ = offer_on_file("jet", "{offer} 2040-01-11 --discharge b 2040-01-14", noon(10))
    move_clock(24h * 7)
    change = each("sailing-days days.csv", "position aurora a 2040-01-01")
    if each(true, false) {
      given("accept crude/1")
      given(change)
    } else {
      given("accept jet/1")
      expect run_command(change)
        == stranded(first, "from a 2040-01-08 to c 2040-01-10 is 2 days, and sailing takes 9")
    }
  })
}

test "years of lying idle don't count toward a passage" with scenarios {
  with_atlantic_desk(() => {
    write_file("too-slow.csv", atlantic_table(9000))
    write_file("slower.csv", atlantic_table(15, 24))
    terms = "bonny 2040-03-15 to houston 2040-04-08, open until 2040-02-20T17:00:00Z"
    expect output("add-ship Aurora Rotterdam 2000-01-01") == "aurora: free at rotterdam 2000-01-01"
    voyage = "--load Bonny 2040-03-15 --discharge Houston 2040-04-08"
    expect output("offer crude Aurora --to Acme {voyage} --reply-by 2040-02-20T17:00:00Z")
      == "crude/1: aurora for Acme, {terms}"
    for change in ["sailing-days too-slow.csv", "position Aurora Faraway 2000-01-01"] {
      ran = run_command(change)
      expect (ran.exit_code, ran.stdout) == (1, "") and ran.stderr.contains("crude/1")
    }

    countered = "crude/2: aurora for Acme at WS 85, {terms}"
    expect output(`counter crude/1 --rate "WS 85"`) == countered
    expect output("position Aurora Houston 2020-01-01")
      == "aurora: free at houston 2020-01-01\n  {countered}"
    expect output("sailing-days slower.csv") == "the table has been replaced"
  })
}

test "a table is refused if a voyage under way would end too late" with scenarios {
  with_voyage_under_way(agreed => {
    voyage = "--load b 2040-01-12 --discharge c 2040-01-15"
    given("offer jet aurora --to Bolt {voyage} --reply-by 2040-01-12T12:00:00Z")
    write_file("slower.csv", sailing_days.replace("a,b,2", "a,b,3"))
    expect run_command("sailing-days slower.csv")
      == stranded(agreed, "from a 2040-01-10 to b 2040-01-12 is 2 days, and sailing takes 3")
  })
}

test "a table is refused if a ship at sea couldn't go on to her position" with scenarios {
  with_voyage_under_way(agreed => {
    given("position aurora c 2040-01-15")
    write_file("slower.csv", sailing_days.replace("b,c,3", "b,c,4"))
    expect run_command("sailing-days slower.csv")
      == stranded(agreed, "from b 2040-01-12 to c 2040-01-15 is 3 days, and sailing takes 4")
  })
}

test "a slower table is taken once the ship at sea is reported late, or her voyage is over"
    with scenarios {
  with_voyage_under_way(agreed => {
    write_file("slower.csv", sailing_days.replace("a,b,2", "a,b,4"))
    if each(true, false) {
      given("position aurora b 2040-01-14")
      given("sailing-days slower.csv")
      expect run_command("position aurora c 2040-01-16")
        == stranded(agreed, "from b 2040-01-14 to c 2040-01-16 is 2 days, and sailing takes 3")
      given("position aurora c 2040-01-17")
    } else {
      move_clock(24h)
      expect run_command("sailing-days slower.csv").exit_code == 1
      move_clock(24h)
      given("sailing-days slower.csv")
    }
  })
}

test "a ship at sea can be reported where her voyage ends, whatever staying in that port takes"
    with scenarios {
  with_cargo_that_never_turned_up(() => {
    (stay, free) = each((1, "2040-01-20"), (3, "2040-01-20"), (3, "2040-01-21"))
    write_file("desk/sailing-days.csv", "{atlantic_table(14)}\nHouston,Houston,{stay}\n")
    report = "{each("position", "delay")} Aurora Houston"
    expect changing_nothing("{report} 2040-01-19").exit_code == 1
    expect output("{report} {free}")
      == "aurora: free at houston {free}\n  {output("history crude")}"

    // The row still counts before her next voyage.
    offer = "offer jet Aurora --to Bolt --discharge Bonny 2040-03-01 {due_today} --load Houston"
    expect run_command("{offer} {free}").stderr.contains("is 0 days, and sailing takes {stay}")
    given("{offer} 2040-01-24")
  })
}
