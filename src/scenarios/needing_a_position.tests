// A ship that may have sailed for a voyage that she no longer has needs a new position.
import server/scenarios { move_clock, run_command }
import /src/samples { day, noon }
import ./helpers/commands { agree, changing_nothing, given, output }
import ./helpers/desks { with_atlantic_desk, with_desk, with_ship_on_her_way }
import ./helpers/files { OldOffer, write_old_cargo, write_old_ship }
import ./helpers/refusals { failure, needs_position }
import ./helpers/terms { at_a, cancel_unloaded, due_today, jet_terms, to_houston }

test "a ship that has sailed for a voyage that's moved off her needs a new position"
    with scenarios {
  with_atlantic_desk(() => {
    move_clock(-24h * 10)
    given("add-ship Aurora Rotterdam 2026-12-29")
    given("add-ship Borea Bonny 2026-12-29")
    given("offer crude Aurora --load Bonny 2027-01-12 {to_houston} --reply-by 2026-12-29T12:00:00Z")
    given("accept crude/1")
    move_clock(24h * 10)
    given("substitute crude/1 Borea")

    offer = "offer diesel Aurora --load Rotterdam 2027-01-08 {to_houston} {due_today}"
    expect run_command(offer) == failure(1, needs_position)
    expect output("schedule")
      .starts_with("aurora: needs a new position, last free at rotterdam 2026-12-29\nborea: free")

    expect output("position Aurora Rotterdam 2026-12-29") == "aurora: free at rotterdam 2026-12-29"
    given(offer)
  })
}

test "a ship whose file is from an earlier release can come to need a position" with scenarios {
  with_atlantic_desk(() => {
    write_old_ship("aurora", "faraway 2000-01-01", ["crude"])
    write_old_ship("borea", "bonny 2040-03-10", [])
    write_old_cargo("crude", OldOffer {
      load: "bonny 2040-03-15",
      discharge: "houston 2040-04-08",
      deadline: "2000-01-01T17:00:00",
      agreed_at: "2000-01-01T09:00:00",
    })

    voyage = "bonny 2040-03-15 to houston 2040-04-08"
    expect output("substitute crude/1 Borea")
      == "crude/1: borea for Acme, {voyage}, agreed at 2000-01-01T09:00:00Z"
    terms = "--load Faraway 2040-01-10 --discharge Bonny 2070-01-01 --reply-by 2040-01-05T12:00:00Z"
    expect run_command("offer diesel Aurora --to Bolt {terms}") == failure(1, needs_position)
    expect output("schedule Aurora")
      == "aurora: needs a new position, last free at faraway 2000-01-01"
    expect output("position Aurora Bonny 2040-03-15") == "aurora: free at bonny 2040-03-15"
  })
}

test "until a position is taken she gains no promise, but those that she has stand" with scenarios {
  with_ship_on_her_way(() => {
    offer = output("offer jet aurora {jet_terms} --reply-by {noon(20)}")
    given("substitute crude/1 borea")
    expect output("schedule aurora")
      == "aurora: needs a new position, last free at a 2040-01-01\n  {offer}"

    // The last of these clashes with jet too.
    for command in [
      "counter jet/1 --rate WS90",
      "substitute crude/1 aurora",
      "offer fuel aurora {jet_terms} --reply-by {noon(20)}",
    ] {
      expect run_command(command) == failure(1, needs_position)
    }

    expect run_command("position aurora a {day(25)}").exit_code == 1
    given("sailing-days days.csv")
    given(
      each("accept jet/1", "decline jet/1", "substitute jet/1 borea", "substitute jet/1 aurora")
    )
    move_clock(24h * 40)
    expect output("schedule aurora").starts_with("aurora: needs a new position, last free at")
  })
}

test "a move that's refused doesn't leave her needing a position" with scenarios {
  with_ship_on_her_way(() => {
    if each(true, false) {
      given("position borea a 2040-01-01")
    } else {
      given("offer jet aurora {jet_terms} --reply-by {noon(22)}")
    }

    expect changing_nothing("substitute crude/1 borea").exit_code == 1
  })
}

test "she needs a position once a voyage that she left for is canceled, and can still lose another"
    with scenarios {
  with_ship_on_her_way(() => {
    given("offer jet aurora {jet_terms} --reply-by {noon(20)}")
    given("accept jet/1")
    given("cancel crude/1")
    expect run_command("offer diesel aurora {at_a}") == failure(1, needs_position)
    given("cancel jet/1")
    expect output("schedule aurora") == "aurora: needs a new position, last free at a 2040-01-01"
  })
}

test "she needs a position once a voyage that she left for is postponed, and it can be again"
    with scenarios {
  with_ship_on_her_way(() => {
    given("postpone crude/1 {day(20)} {day(21)}")
    expect run_command("offer diesel aurora {at_a}") == failure(1, needs_position)
    later = output("postpone crude/2 {day(22)} {day(23)}")
    expect output("schedule aurora")
      == "aurora: needs a new position, last free at a 2040-01-01\n  {later}"
  })
}

test "after a cargo that wasn't loaded, she was last free at her position or the voyage before"
    with scenarios {
  with_desk(() => {
    _ = agree("crude", "b", 10, "c", 13)
    last_free = each("a {day(1)}", "b {day(6)}", "c {day(15)}")
    if last_free != "a {day(1)}" { _ = agree("jet", "a", 3, "b", 6) }
    move_clock(24h * 10)
    if last_free == "c {day(15)}" { given("position aurora {last_free}") }

    given(cancel_unloaded)
    expect output("schedule aurora") == "aurora: needs a new position, last free at {last_free}"
    offer = "offer crude aurora {jet_terms} --reply-by {noon(11)}"
    expect changing_nothing(offer) == failure(1, needs_position)
    given("position aurora b {day(11)}")
    given(offer)
  })
}
