// How an offer ends: by an acceptance, a decline or its deadline.
import server/scenarios { move_clock, power_loss, run_command, write_file }
import ./helpers/commands { agree_crude, changing_nothing, given, output }
import ./helpers/desks { with_atlantic_desk, with_desk }
import ./helpers/files { OldOffer, write_old_cargo, write_old_ship }
import ./helpers/refusals { failure, no_longer_open, stranded }
import ./helpers/terms { atlantic_table, crude, crude_expired, crude_line, diesel }

test "an agreed voyage holds the ship past its deadline" with scenarios {
  with_desk(() => {
    agreed = agree_crude()
    expect agreed.starts_with("{crude_line}, agreed at 2040-01-01T10:00:")

    move_clock(3h)
    expect output("expire") == ""
    expect output("accept crude/1") == agreed
    expect run_command("decline crude/1") == no_longer_open(agreed)
    expect run_command("offer diesel aurora {diesel.replace("T12", "T18")}").exit_code == 1
  })
}

test "a declined offer frees the ship and the cargo" with scenarios {
  with_desk(() => {
    expect run_command("decline crude/1") == failure(1, "there's no offer crude/1")
    given("offer crude aurora {crude}")
    given("decline crude/1")
    given("offer diesel aurora {diesel}")
    second = output("offer crude borea {crude}")
    expect output("history crude") == "{crude_line}, declined\n{second}"
  })
}

test "expire lists each offer that it ends" with scenarios {
  with_desk(() => {
    given("offer crude aurora {crude}")
    expect output("expire") == ""
    move_clock(2h)
    expect output("expire") == crude_expired
    expect output("expire") == ""
  })
}

test "whichever command meets an expiry, it outlasts a power cut and a clock set back"
    with scenarios {
  later_diesel = "offer diesel aurora {diesel.replace("T12", "T18")}"
  command =
    each("expire", "schedule", "schedule aurora", "history crude", "accept crude/1", later_diesel)
  with_desk(() => {
    given("offer crude aurora {crude}")
    move_clock(2h)
    expect run_command(command).exit_code == if command == "accept crude/1" { 1 } else { 0 }

    power_loss()
    move_clock(-1h)
    expect run_command("accept crude/1") == no_longer_open(crude_expired)
  })
}

test "on an earlier release's desk, each answer and deadline touches only its own offer"
    with scenarios {
  with_atlantic_desk(() => {
    write_file("desk/sailing-days.csv", "{atlantic_table(14)}\nLome,Bonny,2\n")
    write_old_ship("aurora", "rotterdam 2040-03-01", ["crude", "jet"])
    write_old_ship("borea", "bonny 2040-03-10", ["diesel", "fuel"])
    write_old_cargo("crude", OldOffer {
      load: "bonny 2040-03-15",
      discharge: "houston 2040-04-08",
      deadline: "2026-12-10T17:00:00",
      agreed_at: "2026-12-09T09:00:00",
    })

    write_old_cargo("jet", OldOffer {
      customer: "Cole",
      load: "houston 2040-04-10",
      discharge: "rotterdam 2040-04-28",
      deadline: "2026-12-10T17:00:00",
    })

    write_old_cargo("diesel", OldOffer {
      ship: "borea",
      customer: "Bolt",
      load: "bonny 2040-03-12",
      discharge: "rotterdam 2040-03-28",
    })

    write_old_cargo("fuel", OldOffer {
      ship: "borea",
      customer: "Dale",
      load: "rotterdam 2040-04-01",
      discharge: "houston 2040-04-19",
    })

    jet = "jet/1: aurora for Cole, houston 2040-04-10 to rotterdam 2040-04-28"
    expired = "{jet}, expired at 2026-12-10T17:00:00Z"
    expect output("expire") == expired
    expect run_command("accept jet/1") == no_longer_open(expired)

    voyage = "bonny 2040-03-15 to houston 2040-04-08"
    agreed = "crude/1: aurora for Acme, {voyage}, agreed at 2026-12-09T09:00:00Z"
    expect output("accept crude/1") == agreed

    until = "open until 2040-02-20T17:00:00Z"
    rival = "diesel/1: borea for Bolt, bonny 2040-03-12 to rotterdam 2040-03-28"
    expect changing_nothing("substitute crude/1 Borea") == stranded(
      "{rival}, {until}",
      "borea would be due at bonny 2040-03-15, but not free until rotterdam 2040-03-28",
    )
    expect output("decline diesel/1") == "{rival}, declined"

    fuel = "fuel/1: borea for Dale, rotterdam 2040-04-01 to houston 2040-04-19, {until}"
    aurora = "aurora: free at rotterdam 2040-03-01\n  {agreed}"
    expect output("schedule") == "{aurora}\nborea: free at bonny 2040-03-10\n  {fuel}"
    expect output("delay Borea Lome 2040-03-10")
      == "borea: running late, free at lome 2040-03-10\n  {fuel}, out of reach"
  })
}
