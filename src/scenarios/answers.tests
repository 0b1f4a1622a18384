// How an offer ends: by an acceptance, a decline or its deadline.
import server/scenarios { move_clock, power_loss, run_command }
import ./helpers/commands { agree_crude, given, output }
import ./helpers/desks { with_desk }
import ./helpers/refusals { failure, no_longer_open }
import ./helpers/terms { crude, crude_expired, crude_line, diesel }

test "an agreed voyage holds the ship past its deadline" with scenarios {
  with_desk(() => {
    agreed = agree_crude()
    expect agreed.starts_with("{crude_line}, agreed at 2040-01-01T10:00:")

    move_clock(3h)
    expect output("expire") == ""
    expect output("accept crude/1") == agreed
    expect run_command("decline crude/1") == no_longer_open(agreed)
    expect run_command("offer diesel aurora {diesel.replace("T12", "T18")}").exit_code == 1
  })
}

test "a declined offer frees the ship and the cargo" with scenarios {
  with_desk(() => {
    expect run_command("decline crude/1") == failure(1, "there's no offer crude/1")
    given("offer crude aurora {crude}")
    given("decline crude/1")
    given("offer diesel aurora {diesel}")
    second = output("offer crude borea {crude}")
    expect output("history crude") == "{crude_line}, declined\n{second}"
  })
}

test "expire lists each offer that it ends" with scenarios {
  with_desk(() => {
    given("offer crude aurora {crude}")
    expect output("expire") == ""
    move_clock(2h)
    expect output("expire") == crude_expired
    expect output("expire") == ""
  })
}

test "whichever command meets an expiry, it outlasts a power cut and a clock set back"
    with scenarios {
  later_diesel = "offer diesel aurora {diesel.replace("T12", "T18")}"
  command =
    each("expire", "schedule", "schedule aurora", "history crude", "accept crude/1", later_diesel)
  with_desk(() => {
    given("offer crude aurora {crude}")
    move_clock(2h)
    expect run_command(command).exit_code == if command == "accept crude/1" { 1 } else { 0 }

    power_loss()
    move_clock(-1h)
    expect run_command("accept crude/1") == no_longer_open(crude_expired)
  })
}
