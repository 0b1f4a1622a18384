// Making an offer, and replacing it by a counteroffer.
import server/scenarios { move_clock, run_command }
import ./helpers/commands { given, output }
import ./helpers/desks { with_desk }
import ./helpers/refusals { failure }
import ./helpers/terms { crude, crude_line, diesel, due, earlier, until_noon }

test "an offer is recorded, or the promise in its way is named" with scenarios {
  with_desk(() => {
    expect output("offer crude aurora {crude}") == "{crude_line}, {until_noon}"
    shortfall = "from b 2040-01-12 to a 2040-01-13 is 1 day, and sailing takes 2"
    expect run_command("offer diesel aurora {diesel}")
      == failure(1, "crude/1 stands in the way: {shortfall}\n  {crude_line}, {until_noon}")
    expect run_command("offer crude borea {crude}")
      == failure(1, "the cargo is already promised\n  {crude_line}, {until_noon}")
    expect output("schedule aurora") == "aurora: free at a 2040-01-01\n  {crude_line}, {until_noon}"
  })
}

test "an offer that could never be kept says why" with scenarios {
  with_desk(() => {
    offer = "offer crude aurora --to Acme {due}"
    expect run_command("{offer} --load b 2040-01-10 --discharge d 2040-01-30")
      == failure(1, "the voyage can't be sailed: the table has no sailing days from b to d")
    expect run_command("{offer} --load c 2040-01-09 --discharge b 2040-01-30").stderr
      .starts_with("firm: aurora can't get there from her position: from a 2040-01-01 to c")
    expect run_command("{offer} --load a 2040-01-10 --discharge a 2040-01-10")
      == failure(2, "discharge has to be on a later day than loading")
    expect run_command("{offer} --load a 2039-12-31 --discharge b 2040-01-10")
      == failure(2, "the deadline is after the loading day")
    expect run_command("offer crude ceres {crude}") == failure(2, "there's no ship called ceres")

    move_clock(2h)
    expect run_command("offer crude aurora {crude}")
      == failure(2, "the deadline has already passed")
  })
}

test "a counteroffer takes its offer's place, and can make room for another" with scenarios {
  with_desk(() => {
    given("offer crude aurora {crude} --rate WS90")
    expect output("counter crude/1 {earlier}")
      == "crude/2: aurora for Acme at WS90, a 2040-01-09 to b 2040-01-11, {until_noon}"
    expect run_command("accept crude/1") == failure(
      1,
      "the offer is no longer open\n  {crude_line.replace("Acme", "Acme at WS90")}, replaced by crude/2",
    )
    given("offer diesel aurora {diesel}")

    given("accept crude/2")
    expect run_command("counter crude/2 --rate WS80").exit_code == 1
  })
}

test "a counteroffer that doesn't fit leaves the offer standing" with scenarios {
  with_desk(() => {
    given("offer diesel aurora {diesel}")
    original = output("offer crude aurora --to Acme {earlier} {due}")
    expect run_command("counter crude/1 --discharge b 2040-01-12").stderr
      .starts_with("firm: diesel/1 stands in the way")
    expect output("history crude") == original
  })
}

test "a deadline may be as late as the end of the loading day, however it comes about"
    with scenarios {
  with_desk(() => {
    given("offer crude aurora {crude}")
    too_late = failure(2, "the deadline is after the loading day")
    expect run_command("counter crude/1 --reply-by 2040-01-11T00:00:01Z") == too_late
    given("counter crude/1 --reply-by 2040-01-11T00:00:00Z")
    expect run_command("counter crude/2 --load a 2040-01-09") == too_late

    // So an offer is never still open once its voyage would have begun.
    move_clock(24h * 9 + 14h)
    expect output("schedule aurora") == "aurora: free at a 2040-01-01"
  })
}
