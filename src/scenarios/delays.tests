// A ship that's running late: her marks, and the voyages that they hold back.
import time
import server/scenarios { move_clock, run_command, write_file }
import /src/samples { day, noon }
import ./helpers/commands { agree, agree_crude, changing_nothing, given, output, set_clock }
import ./helpers/desks {
  with_atlantic_desk, with_desk, with_late_ship_under_way, with_offer_after_agreed_voyage,
  with_ship_on_her_way, with_voyage_under_way, with_voyages_held_back,
}
import ./helpers/refusals { failure, loading_day_passed, running_late, stranded }
import ./helpers/terms {
  at_a, atlantic_table, cancel_unloaded, jet_terms, postpone_crude, slower_to_b,
}

test "a delay is just a position where that's taken, mistaken or ruled out by a voyage under way"
    with scenarios {
  with_voyage_under_way(_ => {
    given("offer jet aurora {jet_terms} --reply-by {noon(27)}")
    (arguments, exit_code) = each(
      ("aurora b 2040-01-14", 0),
      ("aurora x 2040-01-14", 2),
      ("ceres b 2040-01-14", 2),
      ("aurora b 2040-01-11", 1),
      ("aurora a 2040-01-13", 1),
    )
    ran = run_command("delay {arguments}")
    expect ran.exit_code == exit_code and changing_nothing("position {arguments}") == ran
  })
}

test "a late ship gains no promise until a position is taken, but those that she has stand"
    with scenarios {
  with_ship_on_her_way(() => {
    given("offer jet aurora {jet_terms} --reply-by {noon(20)}")
    given("substitute crude/1 borea")
    heading = "aurora: running late, free at a 2040-01-25"
    expect output("delay aurora a {day(25)}").starts_with("{heading}\n  jet/1")
    for command in [
      "counter jet/1 --rate WS90",
      "substitute crude/1 aurora",
      "offer fuel aurora --to Bolt --load b {day(50)} --discharge a {day(52)} --reply-by {noon(3)}",
    ] {
      expect changing_nothing(command) == failure(1, running_late)
    }

    expect changing_nothing("position aurora a {day(25)}").exit_code == 1
    given("sailing-days days.csv")
    given(
      each("accept jet/1", "decline jet/1", "substitute jet/1 borea", "substitute jet/1 aurora")
    )
    expect output("schedule").starts_with(heading)
    expect output("{each("position", "delay")} aurora a {day(2)}").starts_with("aurora: free at a")
    given("offer diesel aurora {at_a}")
  })
}

test "a delay that only keeps her from waiting for an answer makes her late too" with scenarios {
  with_desk(() => {
    given("position aurora b 2040-01-01")
    offer = output("offer jet aurora {jet_terms} --reply-by {noon(27)}")
    heading = "aurora: running late, free at a 2040-01-01"
    expect output("delay aurora a 2040-01-01") == "{heading}\n  {offer}, 6 days late"
    agreed = output("accept jet/1")
    expect output("schedule aurora") == "{heading}\n  {agreed}"
  })
}

test "accepting an offer doesn't wipe out the mark for having waited" with scenarios {
  with_atlantic_desk(() => {
    given("add-ship Aurora Rotterdam 2040-03-01")
    voyage = "--load Bonny 2040-03-21 --discharge Houston 2040-04-10"
    deadline = time.Date { year: 2040, month: 3, day: 11 }.start_of_day() + 17h
    given("position Aurora Bonny 2040-03-01")
    offer = output("offer crude Aurora --to Acme {voyage} --reply-by {deadline}")
    heading = "aurora: running late, free at rotterdam 2040-03-04"
    expect output("delay Aurora Rotterdam 2040-03-04") == "{heading}\n  {offer}, 4 days late"

    set_clock(deadline - 8h)
    given("accept crude/1")
    terms = "bonny 2040-03-21 to houston 2040-04-10, agreed at 2040-03-11T09:00:00Z"
    marked = "{heading}\n  crude/1: aurora for Acme, {terms}, 4 days late"
    expect output("schedule Aurora") == marked
    expect changing_nothing("postpone crude/1 2040-03-22 2040-04-11")
      == failure(1, "aurora would be 3 days late")

    // The voyage is held back, and one in its place is counted from the same acceptance.
    move_clock(24h * 11)
    expect output("schedule Aurora") == marked
    later = output("postpone crude/1 2040-03-25 2040-04-14")
    write_file("slower.csv", atlantic_table(15))
    given("sailing-days slower.csv")
    expect output("schedule Aurora") == "{heading}\n  {later}, 1 day late"

    // A position still counts from the day that she's free.
    expect output("position Aurora Rotterdam 2040-03-04").starts_with("aurora: free at rotterdam")
  })
}

test "what's left on a late ship never holds up moving or canceling a voyage" with scenarios {
  with_offer_after_agreed_voyage((_, _) => {
    given("delay aurora a {day(2)}")
    given(each("substitute crude/1 borea", "cancel crude/1"))
    expect output("schedule").starts_with("aurora: running late, free at a 2040-01-02\n  jet/1")
  })
}

test "a table needn't get a late ship to her promises, but they have to be sailable and fit"
    with scenarios {
  with_desk(() => {
    first = agree_crude()
    second = agree("jet", "c", 15, "c", 16)
    given("delay aurora c {day(5)}")
    write_file("new.csv", "from,to,days\na,b,3\nb,c,3\n")
    expect changing_nothing("sailing-days new.csv")
      == stranded(first, "from a 2040-01-10 to b 2040-01-12 is 2 days, and sailing takes 3")
    write_file("new.csv", "from,to,days\na,b,2\nb,c,4\n")
    expect changing_nothing("sailing-days new.csv")
      == stranded(second, "from b 2040-01-12 to c 2040-01-15 is 3 days, and sailing takes 4")
    write_file("new.csv", "from,to,days\na,b,2\nb,c,3\n")
    given("sailing-days new.csv")
  })
}

test "a table has to fit a late ship's voyage under way, and can replace a damaged one"
    with scenarios {
  with_late_ship_under_way((agreed, _) => {
    write_file("slower.csv", slower_to_b.replace("b,a,2", "b,a,3"))
    expect changing_nothing("sailing-days slower.csv")
      == stranded(agreed, "from b 2040-01-10 to a 2040-01-12 is 2 days, and sailing takes 3")
    write_file("desk/sailing-days.csv", "from,to,days\na,b,soon\n")
    given("sailing-days days.csv")
  })
}

test "only a late ship's schedule needs the table" with scenarios {
  with_ship_on_her_way(() => {
    given("delay aurora a {day(2)}")
    write_file("desk/sailing-days.csv", "from,to,days\na,b,soon\n")
    expect run_command(each("schedule", "schedule aurora")).exit_code == 4
    given("schedule borea")
  })
}

test "neither a marked voyage nor a later one begins, whatever is reported next" with scenarios {
  with_voyages_held_back((first, second) => {
    expect output("schedule aurora")
      == "aurora: running late, free at a {day(11)}\n  {first}, 1 day late\n  {second}"
    expect changing_nothing("position aurora c {day(40)}")
      == stranded(first, "aurora would be due at a {day(10)}, but not free until c {day(40)}")
    expect changing_nothing("substitute crude/1 borea") == loading_day_passed(first)

    delayed = output("delay aurora a {day(40)}")
    expect delayed.ends_with("a {day(40)}\n  {first}, 30 days late\n  {second}, 12 days late")
    move_clock(24h * 30)
    expect output("schedule aurora") == delayed
    expect output("cancel jet/1 --not-loaded") == "{second}, canceled"
  })
}

test "voyages that were held back begin once there's no mark" with scenarios {
  with_voyages_held_back((_, second) => {
    under_way = "free at c {day(35)}\n  {second}"
    if each(true, false) {
      expect output("{each("position", "delay")} aurora a {day(10)}") == "aurora: {under_way}"
    } else {
      given(each(cancel_unloaded, postpone_crude))
      expect output("schedule aurora") == "aurora: running late, {under_way}"
    }

    expect changing_nothing("cancel jet/1") == loading_day_passed(second)
  })
}

test "a voyage before the first mark begins, and no later delay takes that back" with scenarios {
  with_late_ship_under_way((agreed, offer) => {
    expect output("schedule aurora")
      == "aurora: running late, free at a {day(12)}\n  {agreed}\n  {offer}, 1 day late"
    expect changing_nothing("delay aurora a {day(11)}")
      == stranded(agreed, "aurora would be due at a {day(11)}, but not free until a {day(12)}")
    expect output("delay aurora a {day(25)}")
      == "aurora: running late, free at a {day(25)}\n  {agreed}\n  {offer}, 4 days late"
    expect changing_nothing(each("cancel crude/1", postpone_crude)) == loading_day_passed(agreed)
  })
}

test "nor does a delay or a table while the clock is set back" with scenarios {
  with_late_ship_under_way((_, _) => {
    delay = "delay aurora a 2040-01-25"
    schedule = output(delay)
    move_clock(-24h)
    given(each(delay, "sailing-days days.csv"))
    move_clock(24h)
    expect output("schedule aurora") == schedule
  })
}
