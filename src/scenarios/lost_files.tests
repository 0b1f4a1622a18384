// A file of the desk's that's lost or damaged, and how the desk is rebuilt.
import server/scenarios { move_clock, read_file, remove_file, run_command, write_file }
import /src/samples { day, sailing_days }
import ./helpers/commands { agree_crude, changing_nothing, given, output }
import ./helpers/desks {
  Trade, with_atlantic_desk, with_crude_held_back, with_desk, with_two_offers,
  with_voyage_under_way,
}
import ./helpers/files {
  OldOffer, aurora_file, copy_of, copy_of_aurora, write_old_cargo, write_old_ship,
}
import ./helpers/refusals { failure, out_of_date, stranded }
import ./helpers/terms { atlantic_table, crude, diesel, due, due_today, postpone_crude, to_houston }

test "whichever file is lost, a command answers as it would have, or stops" with scenarios {
  files = [
    "sailing-days.csv",
    "ships/aurora.json",
    "ships/borea.json",
    "cargoes/crude.json",
    "cargoes/jet.json",
  ]
  others: List<Text> = [
    "offer crude borea {crude}",
    "offer diesel aurora {diesel}",
    "position aurora b 2040-01-09",
    "sailing-days slower.csv",
    "history crude",
    "schedule aurora",
    "schedule",
  ]
  command = each(Trade.all.map(trade => "{trade.arguments}") + others)
  with_two_offers(() => {
    write_file("slower.csv", sailing_days.replace("a,b,2", "a,b,3"))
    given("--desk whole init days.csv")
    for file in files { write_file("whole/{file}", copy_of("desk/{file}")) }

    lost = each(files)
    remove_file("desk/{lost}")
    ran = run_command(command)

    // Without its file, a desk or a ship that's asked for by name isn't known.
    is_unknown = ran.exit_code == 2 and not lost.starts_with("cargoes/")
    has_stopped = (ran.exit_code == 4 or is_unknown) and ran.stdout.is_empty()
    expect has_stopped or ran == run_command("--desk whole {command}")
  })
}

test "a cargo's file that's lost or damaged doesn't free the ship" with scenarios {
  with_desk(() => {
    given("offer crude aurora {crude}")
    file = "desk/cargoes/crude.json"
    if each(true, false) { remove_file(file) } else { write_file(file, `{"name": "crude"}`) }
    expect run_command("offer diesel aurora {diesel}").exit_code == 4
  })
}

test "a cargo whose file is lost can't be started afresh on another ship" with scenarios {
  with_desk(() => {
    _ = agree_crude()
    remove_file("desk/cargoes/crude.json")
    expect run_command(each("offer crude borea {crude}", "history crude", "accept crude/1"))
      == failure(4, "cargoes/crude.json is lost, and may hold a promise of aurora")
    expect run_command("offer diesel aurora {diesel}").exit_code == 4
    given("offer diesel borea {diesel}")

    // A desk with no backup gives the promise up by rebuilding her file.
    remove_file(aurora_file)
    given("add-ship aurora a 2040-01-01")
    given("offer crude aurora {crude}")
  })
}

test "a damaged table, or a file that's under another's name, isn't relied on" with scenarios {
  with_desk(() => {
    given("offer crude aurora {crude}")
    given("offer jet borea {crude}")
    (file, source) = each(
      ("sailing-days.csv", "ships/borea.json"),
      ("ships/aurora.json", "ships/borea.json"),
      ("cargoes/crude.json", "cargoes/jet.json"),
    )
    write_file("desk/{file}", copy_of("desk/{source}"))
    ran = run_command("offer diesel aurora {diesel}")
    expect ran.exit_code == 4 and ran.stderr.starts_with("firm: {file} is damaged")
  })
}

test "a damaged ship's file is reported" with scenarios {
  with_desk(() => {
    write_file(aurora_file, "\{")
    ran = run_command("schedule")
    expect ran.exit_code == 4 and ran.stderr.contains("ships/aurora.json is damaged")
  })
}

test "a ship that's added again after her file was lost keeps her promises" with scenarios {
  with_desk(() => {
    promise = output("offer crude aurora {crude}")
    remove_file(aurora_file)
    expect output("add-ship aurora a 2040-01-01") == "aurora: free at a 2040-01-01\n  {promise}"
    expect run_command("offer diesel aurora {diesel}").exit_code == 1
  })
}

test "she keeps an agreed voyage too, from a cargo's file that an earlier release wrote"
    with scenarios {
  with_atlantic_desk(() => {
    write_old_ship("borea", "bonny 2040-03-10", [])
    write_old_cargo("crude", OldOffer {
      load: "bonny 2040-03-15",
      discharge: "houston 2040-04-08",
      deadline: "2026-12-10T17:00:00",
      agreed_at: "2026-12-09T09:00:00",
    })

    voyage = "bonny 2040-03-15 to houston 2040-04-08"
    agreed = "crude/1: aurora for Acme, {voyage}, agreed at 2026-12-09T09:00:00Z"
    expect output("add-ship Aurora Rotterdam 2040-03-01")
      == "aurora: free at rotterdam 2040-03-01\n  {agreed}"
  })
}

test "a ship's file that's lost or out of date doesn't hide her promises from a table or a listing"
    with scenarios {
  with_desk(() => {
    backup = copy_of_aurora()
    promise = output("offer crude aurora {crude}")
    if each(true, false) { remove_file(aurora_file) } else { write_file(aurora_file, backup) }

    write_file("slower.csv", "from,to,days\na,b,3\n")
    expect run_command(each("sailing-days slower.csv", "schedule")) == out_of_date(promise)

    remove_file(aurora_file)
    given("add-ship aurora a 2040-01-01")
    expect output("schedule").contains(promise)
  })
}

test "a held-back voyage doesn't vanish with its ship's file" with scenarios {
  with_crude_held_back(
    "rotterdam 2026-12-10",
    "bonny 2026-12-23",
    "rotterdam 2027-01-06",
    agreed => {
      given("add-ship Borea Bonny 2040-03-10")
      write_file("slower.csv", atlantic_table(30))
      expect run_command("sailing-days slower.csv").exit_code == 1
      remove_file(aurora_file)
      expect changing_nothing(each("schedule", "sailing-days slower.csv")) == out_of_date(agreed)
      expect read_file("desk/sailing-days.csv") == atlantic_table(14)
    },
  )
}

test "a retired ship's file has to stay, however old her voyage is" with scenarios {
  with_voyage_under_way(agreed => {
    remove_file(aurora_file)
    move_clock(24h * each(1, 2, 4000))
    expect run_command(each("schedule", "sailing-days days.csv")) == out_of_date(agreed)
    given("add-ship aurora b {day(12)}")
    given("sailing-days days.csv")
  })
}

test "a ship's file may be removed if each voyage of hers was canceled, moved or never agreed"
    with scenarios {
  with_desk(() => {
    given("offer diesel aurora --to Bolt --load b {day(20)} --discharge a {day(22)} {due}")
    _ = agree_crude()
    given(postpone_crude)
    given(each("cancel crude/2", "substitute crude/2 borea"))
    remove_file(aurora_file)
    move_clock(24h * 22)
    expect output("schedule").starts_with("borea: free at")
    given("sailing-days days.csv")
  })
}

test "init checks the promises of a desk whose table was lost" with scenarios {
  with_atlantic_desk(() => {
    given("add-ship Aurora Rotterdam 2026-12-29")
    offer = output("offer crude Aurora --load Bonny 2027-01-22 {to_houston} {due_today}")
    remove_file("desk/sailing-days.csv")
    write_file("slower.csv", atlantic_table(20))
    expect changing_nothing("init slower.csv") == stranded(
      offer,
      "from rotterdam 2027-01-08 to bonny 2027-01-22 is 14 days, and sailing takes 20",
    )

    given("init days.csv")
    expect output("schedule") == "aurora: free at rotterdam 2026-12-29\n  {offer}"
  })
}

test "a desk that has lost both its table and a ship's file can be rebuilt" with scenarios {
  with_desk(() => {
    given("offer crude aurora {crude}")
    fleet = output("schedule")
    remove_file("desk/sailing-days.csv")
    remove_file(aurora_file)
    given("init days.csv")
    given("add-ship aurora a 2040-01-01")
    expect output("schedule") == fleet
  })
}
