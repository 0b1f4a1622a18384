// Moving an offer or an agreed voyage to another ship.
import server/scenarios { move_clock, run_command }
import /src/samples { day, noon }
import ./helpers/commands { changing_nothing, given, output }
import ./helpers/desks { with_desk, with_offer_after_agreed_voyage }
import ./helpers/files { offer_on_file }
import ./helpers/refusals { loading_day_passed, stranded }
import ./helpers/terms { crude, diesel }

test "a substitution moves the whole promise, and frees the first ship" with scenarios {
  with_desk(() => {
    var promise = output("offer crude aurora {crude} --rate WS90")
    if each(false, true) { promise = output("accept crude/1") }
    expect output("substitute crude/1 borea") == promise.replace("aurora", "borea")
    expect run_command("offer diesel borea {diesel}").exit_code == 1
    given("offer diesel aurora {diesel}")
  })
}

test "a substitution that's refused leaves the original standing" with scenarios {
  with_desk(() => {
    given("offer crude aurora {crude}")
    given("offer diesel borea {diesel}")
    original = output("accept crude/1")
    expect run_command("substitute crude/1 borea").stderr
      .starts_with("firm: diesel/1 stands in the way")

    move_clock(24h * 10)
    expect run_command("substitute crude/1 borea") == loading_day_passed(original)
    expect output("schedule aurora") == "aurora: free at b 2040-01-12\n  {original}"
  })
}

test "a substitution can't leave the first ship with an offer that she can't reach" with scenarios {
  with_offer_after_agreed_voyage((agreed, offer) => {
    expect changing_nothing("substitute crude/1 borea")
      == stranded(offer, "from a 2040-01-08 to c 2040-01-11 is 3 days, and sailing takes 9")

    given(
      each(
        "position aurora c 2040-01-10",
        "substitute jet/1 borea",
        "decline jet/1",
        "accept jet/1",
      )
    )
    expect output("substitute crude/1 borea") == agreed.replace("aurora", "borea")
  })
}

test "the first ship may set out today, and reach her next offer on its loading day"
    with scenarios {
  with_offer_after_agreed_voyage((_, _) => {
    load = each(16, 17)
    given("counter jet/1 --load c {day(load)} --discharge b 2040-01-20 --reply-by {noon(8)}")
    expect run_command("substitute crude/1 borea").exit_code == if load == 17 { 0 } else { 1 }
  })
}

test "an offer that was already out of reach doesn't hold up a substitution" with scenarios {
  with_desk(() => {
    terms = "--to Acme --reply-by 2040-01-10T12:00:00Z"
    _ = offer_on_file(
      "jet",
      "aurora --to Acme --load c {day(10)} --discharge b {day(13)}",
      noon(10),
    )
    given("offer crude aurora --load a 2040-01-20 --discharge b 2040-01-22 {terms}")
    given("accept crude/1")
    move_clock(24h * 7)
    given("substitute crude/1 borea")
  })
}
