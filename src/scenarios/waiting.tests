// A ship has to be able to wait for each answer, and still load in time.
import server/scenarios { move_clock, run_command, write_file }
import /src/samples { day, noon, sailing_days }
import ./helpers/commands { agree, agree_crude, changing_nothing, given, output }
import ./helpers/desks { with_atlantic_desk, with_desk }
import ./helpers/files { offer_on_file }
import ./helpers/refusals { failure, must_leave, stranded }
import ./helpers/terms { crude, due, jet_loading, jet_terms }

test "an offer can't stay open after the day that she must sail" with scenarios {
  with_atlantic_desk(() => {
    given("add-ship Aurora Rotterdam 2027-01-08")
    voyage = "--load Bonny 2027-01-22 --discharge Houston 2027-02-20"
    offer = "offer crude Aurora --to Acme {voyage} --reply-by"
    expect run_command("{offer} 2027-01-09T10:00:00Z")
      == must_leave("aurora", "rotterdam by 2027-01-08", "bonny 2027-01-22")
    expect output("history crude") == "crude: no offers"

    if each(true, false) {
      given("{offer} 2027-01-09T00:00:00Z")
    } else {
      given("position Aurora Bonny 2027-01-22")
      given("{offer} 2027-01-23T00:00:00Z")
    }
  })
}

test "midnight in UTC belongs to the day before, and an earlier offer can't take her further off"
    with scenarios {
  with_atlantic_desk(() => {
    given("add-ship Aurora Rotterdam 2040-02-01")
    voyage = "--load Bonny 2040-03-15 --discharge Houston 2040-04-08"
    offer = "offer crude Aurora --to Acme {voyage} --reply-by"
    expect run_command("{offer} {each("2040-03-02T00:00:01Z", "2040-03-02T00:00:00.000001Z")}")
      == must_leave("aurora", "rotterdam by 2040-03-01", "bonny 2040-03-15")

    made = output("{offer} 2040-03-02T01:00:00+01:00")
    terms = "bonny 2040-03-15 to houston 2040-04-08, open until 2040-03-02T00:00:00Z"
    expect made == "crude/1: aurora for Acme, {terms}"

    first = "--load Rotterdam 2040-02-02 --discharge Houston 2040-02-20"
    expect run_command("offer diesel Aurora --to Bolt {first} --reply-by 2040-02-01T12:00:00Z")
      == must_leave("aurora", "houston by 2040-02-24", "bonny 2040-03-15", [made])
  })
}

test "no counteroffer, substitution, table or position lets an offer outlast her sailing day"
    with scenarios {
  with_desk(() => {
    given("position aurora b 2040-01-01")
    offer = output("offer jet aurora {jet_terms} --reply-by {noon(27)}")
    write_file("slower.csv", sailing_days.replace("b,c,3", "b,c,4\nc,b,3"))
    (command, refusal) = each(
      ("counter jet/1 --reply-by {noon(28)}", must_leave("aurora", "b by {day(27)}", jet_loading)),
      ("substitute jet/1 borea", must_leave("borea", "a by {day(21)}", jet_loading)),
      ("sailing-days slower.csv", must_leave("aurora", "b by {day(26)}", jet_loading, [offer])),
      ("position aurora a {day(1)}", must_leave("aurora", "a by {day(21)}", jet_loading, [offer])),
    )
    expect changing_nothing(command) == refusal
  })
}

test "she waits where an agreed voyage ends, so it can't be moved from under an offer"
    with scenarios {
  with_desk(() => {
    given("offer crude aurora {crude}")
    later = "offer jet aurora {jet_terms} --reply-by {noon(27)}"
    expect run_command(later) == must_leave("aurora", "a by {day(21)}", jet_loading)

    given("accept crude/1")
    offer = output(later)
    expect changing_nothing("substitute crude/1 borea")
      == must_leave("aurora", "a by {day(21)}", jet_loading, [offer])
  })
}

test "a refusal names the voyage that leaves her waiting, even one that's under way"
    with scenarios {
  with_desk(() => {
    agreed = agree_crude()
    move_clock(24h * each(0, 10))
    expect run_command("offer jet aurora {jet_terms} --reply-by {noon(28)}")
      == must_leave("aurora", "b by {day(27)}", jet_loading, [agreed])
  })
}

test "of several ports that she'd leave too late, the one with the earliest day is given"
    with scenarios {
  with_desk(() => {
    given("position aurora b 2040-01-01")
    given("offer crude aurora {crude}")
    far = output("offer diesel aurora --to Bolt --load b {day(12)} --discharge a {day(14)} {due}")
    given("offer fuel aurora --to Bolt --load a {day(14)} --discharge b {day(16)} {due}")
    expect run_command("offer jet aurora {jet_terms} --reply-by {noon(28)}")
      == must_leave("aurora", "a by {day(21)}", jet_loading, [far])
  })
}

test "whatever else is wrong with a table comes first, and then the fleet's earliest day"
    with scenarios {
  with_desk(() => {
    given("offer jet aurora {jet_terms} --reply-by {noon(21)}")
    voyage = "--load c {day(20)} --discharge b {day(23)}"
    offer = output("offer fuel borea --to Bolt {voyage} --reply-by {noon(11)}")
    write_file("slower.csv", sailing_days.replace("a,c,9", "a,c,10"))
    expect run_command("sailing-days slower.csv")
      == must_leave("borea", "a by {day(10)}", "c {day(20)}", [offer])

    write_file("slower.csv", sailing_days.replace("a,c,9", "a,c,20"))
    expect run_command("sailing-days slower.csv")
      == stranded(offer, "from a 2040-01-01 to c 2040-01-20 is 19 days, and sailing takes 20")
  })
}

test "an offer on file that outlasts her sailing day stands, and holds up a table or her position"
    with scenarios {
  with_desk(() => {
    offer = offer_on_file("jet", "aurora {jet_terms}", noon(28))
    refusal = must_leave("aurora", "a by {day(21)}", jet_loading, [offer])
    expect run_command("sailing-days days.csv") == refusal
    expect run_command("position aurora a 2040-01-01") == refusal
    expect run_command("counter jet/1 --rate WS90")
      == must_leave("aurora", "a by {day(21)}", jet_loading)
    given("position borea b 2040-01-01")

    move_clock(24h * 27)
    given(each("accept jet/1", "decline jet/1", "substitute jet/1 aurora"))
  })
}

test "such an offer holds up another cargo's trade only over a waiting port that the trade adds"
    with scenarios {
  with_desk(() => {
    offer = offer_on_file("jet", "aurora {jet_terms}", noon(28))
    given("offer fuel aurora --to Bolt --load b {day(40)} --discharge a {day(42)} {due}")
    given("offer diesel aurora --to Bolt --load b {day(5)} --discharge a {day(7)} {due}")
    expect run_command("offer crude aurora {crude}")
      == must_leave("aurora", "b by {day(27)}", jet_loading, [offer])

    // She may have been waiting at a before each of these.
    given("counter diesel/1 --rate WS90")
    given("accept diesel/2")
    given("substitute diesel/2 borea")
    given("substitute diesel/2 aurora")
  })
}

test "a waiting port that a table edited by hand gives no way out of is refused" with scenarios {
  with_desk(() => {
    agreed = agree("crude", "a", 2, "d", 3)
    _ = agree("fuel", "a", 4, "b", 6)
    offer = output("offer jet aurora --to Bolt --load a {day(20)} --discharge b {day(22)} {due}")
    write_file("desk/sailing-days.csv", "from,to,days\na,b,2\n{each("", "a,d,9000000")}")
    expect run_command("substitute fuel/1 borea") == failure(
      1,
      "the table gives aurora no way from d to load at a {day(20)}\n  {agreed}\n  {offer}",
    )
  })
}
