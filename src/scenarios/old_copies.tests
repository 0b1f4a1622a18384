// A ship's file that's put back from a backup, and so may lack some of her promises.
import server/scenarios { move_clock, remove_file, run_command, write_file }
import /src/samples { day, noon }
import ./helpers/commands { agree_crude, changing_nothing, given, output }
import ./helpers/desks { with_atlantic_desk, with_desk, with_old_copy, with_voyages_held_back }
import ./helpers/files { aurora_file, copy_of_aurora, edit_cargo }
import ./helpers/refusals { failure, no_longer_open, out_of_date, stranded }
import ./helpers/terms { crude, crude_expired, diesel, due, postpone_crude }

test "a backup that's unpacked over the desk doesn't let a ship be promised twice" with scenarios {
  with_atlantic_desk(() => {
    given("add-ship Aurora Rotterdam 2040-03-01")
    backup = copy_of_aurora()
    terms = "--load Bonny 2040-03-15 --discharge Houston 2040-04-08 --reply-by 2040-02-20T17:00:00Z"
    promise = output("offer crude Aurora --to Acme {terms}")
    write_file(aurora_file, backup)
    expect changing_nothing("offer diesel Aurora --to Bolt {terms}") == out_of_date(promise)
    expect output("history diesel") == "diesel: no offers"
  })
}

test "an old copy of her file stops her schedule, her position and whatever gives her a voyage"
    with scenarios {
  with_old_copy(promise => {
    if each(false, true) { given("accept naphtha/1") }
    for command in [
      "schedule aurora",
      "position aurora a {day(1)}",
      "delay aurora a {day(25)}",
      "offer diesel aurora --to Bolt --load b {day(50)} --discharge b {day(51)} {due}",
      "counter fuel/1 --rate WS90",
      "counter crude/1 --rate WS90",
      "substitute naphtha/1 aurora",
      "postpone jet/1 {day(21)} {day(22)}",
    ] {
      expect changing_nothing(command) == out_of_date(promise)
    }
  })
}

test "an old copy of her file doesn't stop answers, cancellations, moves off her or other ships"
    with scenarios {
  with_old_copy(_ => {
    given(
      each(
        "accept crude/1",
        "decline fuel/1",
        "cancel jet/1",
        "substitute jet/1 borea",
        "substitute crude/1 borea",
        "substitute crude/1 aurora",
        "counter naphtha/1 --rate WS90",
        "schedule borea",
      )
    )
  })
}

test "a voyage that an old copy of her file hides can be canceled, but not postponed"
    with scenarios {
  with_desk(() => {
    backup = copy_of_aurora()
    agreed = agree_crude()
    write_file(aurora_file, backup)
    expect changing_nothing(postpone_crude) == out_of_date(agreed)
    given("cancel crude/1")
  })
}

test "an offer that her file lacks stops nothing once it has lapsed, and stays lapsed"
    with scenarios {
  with_old_copy(_ => {
    move_clock(2h)
    given("offer diesel aurora {crude.replace("T12", "T18")}")
    move_clock(-1h)
    expect run_command("accept crude/1") == no_longer_open(crude_expired)
  })
}

test "a voyage that her file lacks stops her until it's over, and then counts for a new promise"
    with scenarios {
  with_desk(() => {
    backup = copy_of_aurora()
    agreed = agree_crude()
    write_file(aurora_file, backup)
    move_clock(24h * 11)
    expect run_command("schedule aurora") == out_of_date(agreed)

    move_clock(24h)
    expect output("schedule aurora") == "aurora: free at a {day(1)}"
    offer = "offer jet aurora --to Bolt --discharge d {day(20)} --reply-by {noon(13)} --load a"
    shortfall = "from b {day(13)} to a {day(13)} is 0 days, and sailing takes 2"
    expect changing_nothing("{offer} {day(13)}")
      == failure(1, "aurora can't get there from her position: {shortfall}")
    given("{offer} {day(15)}")
    expect run_command("schedule") == out_of_date(agreed)
  })
}

test "a held-back voyage that her file lacks isn't over after its discharge day" with scenarios {
  with_voyages_held_back((first, _) => {
    write_file(aurora_file, copy_of_aurora().replace(`"crude",`, ""))
    command = each("schedule aurora", "position aurora c {day(40)}", postpone_crude)
    expect changing_nothing(command) == out_of_date(first)
  })
}

test "an old copy's position doesn't free her from a voyage that's under way" with scenarios {
  with_desk(() => {
    // The copy lists the cargo, from an offer that was declined.
    given("offer crude aurora {crude}")
    given("decline crude/1")
    given("position aurora a {day(13)}")
    backup = copy_of_aurora()
    given("position aurora a {day(1)}")
    given("offer crude aurora {crude}")
    agreed = output("accept crude/2")
    move_clock(24h * 10)
    write_file(aurora_file, backup)

    offer = "offer jet aurora --to Bolt --discharge d {day(20)} --reply-by {noon(11)} --load a"
    expect changing_nothing("{offer} {day(13)}")
      == stranded(agreed, "from b {day(12)} to a {day(13)} is 1 day, and sailing takes 2")
    given("{offer} {day(14)}")
  })
}

test "a damaged cargo that her file doesn't list stops her only if it names her" with scenarios {
  with_old_copy(_ => {
    edit_cargo("crude", "open", "opne")
    ran = run_command("offer diesel aurora {crude}")
    expect ran.exit_code == 4 and ran.stderr.contains("cargoes/crude.json is damaged")
    given("offer diesel borea {crude}")
  })
}

test "a ship that was promised twice from an old copy of her file can be mended" with scenarios {
  with_desk(() => {
    backup = copy_of_aurora()
    promise = output("offer crude aurora {crude}")
    given("offer jet borea {diesel}")

    // The second promise is written by hand, as a trade that went by the old copy would leave it.
    edit_cargo("jet", "borea", "aurora")
    remove_file(aurora_file)
    expect run_command("add-ship aurora a 2040-01-01").exit_code == 1

    write_file(aurora_file, backup)
    given("substitute jet/1 borea")
    remove_file(aurora_file)
    expect output("add-ship aurora a 2040-01-01") == "aurora: free at a 2040-01-01\n  {promise}"
  })
}
