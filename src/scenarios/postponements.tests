// Giving an agreed voyage later days. What it shares with a cancellation is tested with that.
import server/scenarios { move_clock, run_command, write_file }
import /src/samples { day }
import ./helpers/commands { agree, agree_crude, changing_nothing, given, output }
import ./helpers/desks { with_atlantic_desk, with_desk }
import ./helpers/files { OldOffer, write_old_cargo, write_old_ship }
import ./helpers/refusals { failure, not_agreed, running_late, stranded }
import ./helpers/terms { cancel_unloaded, crude, postpone_crude }

fn with_three_atlantic_promises(scene: fn()) {
  with_atlantic_desk(() => {
    write_file(
      "desk/sailing-days.csv",
      """
        from,to,days
        Rotterdam,Houston,16
        Rotterdam,Bonny,14
        Rotterdam,Ras Tanura,21
        Houston,Bonny,20
        Houston,Ras Tanura,31
        Bonny,Ras Tanura,24
        """,
    )
    write_old_ship("aurora", "rotterdam 2040-03-01", ["crude", "diesel", "fuel"])
    write_old_cargo("crude", OldOffer {
      rate: "WS 85",
      load: "bonny 2040-03-15",
      discharge: "houston 2040-04-08",
      agreed_at: "2040-02-19T09:00:00",
    })

    write_old_cargo("diesel", OldOffer {
      customer: "Bolt",
      load: "houston 2040-04-10",
      discharge: "rotterdam 2040-04-28",
      agreed_at: "2040-02-19T09:00:00",
    })

    write_old_cargo("fuel", OldOffer {
      customer: "Cole",
      load: "bonny 2040-05-13",
      discharge: "houston 2040-06-04",
    })

    scene()
  })
}

test "a postponed voyage gets the next number, and the history keeps its acceptance"
    with scenarios {
  with_desk(() => {
    given("offer crude aurora {crude} --rate WS90")
    first = "{output("accept crude/1")}, replaced by crude/2"
    move_clock(24h)
    terms = "aurora for Acme at WS90, a"
    second = "crude/2: {terms} 2040-01-11 to b 2040-01-13, agreed in place of crude/1"
    expect output(postpone_crude) == second
    expect output("accept crude/2") == second
    expect output("schedule aurora") == "aurora: free at a 2040-01-01\n  {second}"
    expect changing_nothing(each(postpone_crude, "cancel crude/1", cancel_unloaded))
      == not_agreed(first)

    third = "crude/3: {terms} 2040-01-20 to b 2040-01-25, agreed in place of crude/2"
    expect output("postpone crude/2 2040-01-20 2040-01-25") == third
    moved = third.replace("aurora", "borea")
    expect output("substitute crude/3 borea") == moved
    given("cancel crude/3")
    expect changing_nothing("postpone crude/3 {day(21)} {day(25)}")
      == not_agreed("{moved}, canceled")
    expect output("history crude") == "{first}\n{second}, replaced by crude/3\n{moved}, canceled"
  })
}

test "a postponement needs later days, with time to sail between them" with scenarios {
  with_desk(() => {
    _ = agree("crude", "a", 10, "b", 20)
    expect changing_nothing("postpone crude/1 {day(each(9, 10))} {day(21)}")
      == failure(2, "loading has to be on a later day than before")
    expect changing_nothing("postpone crude/1 {day(21)} {day(21)}")
      == failure(2, "discharge has to be on a later day than loading")
    shortfall = "from a 2040-01-11 to b 2040-01-12 is 1 day, and sailing takes 2"
    expect changing_nothing("postpone crude/1 {day(11)} {day(12)}")
      == failure(1, "the voyage can't be sailed: {shortfall}")

    // It may end sooner than it would have.
    given(postpone_crude)
  })
}

test "a tight run of voyages is postponed last first, and keeps its order" with scenarios {
  with_desk(() => {
    _ = agree_crude()
    jet = agree("jet", "a", 14, "b", 16)
    expect changing_nothing(postpone_crude)
      == stranded(jet, "from b 2040-01-13 to a 2040-01-14 is 1 day, and sailing takes 2")
    expect changing_nothing("postpone crude/1 {day(25)} {day(27)}")
      == stranded(jet, "aurora would be due at a 2040-01-14, but not free until b 2040-01-27")
    given("postpone jet/1 {day(15)} {day(17)}")
    given(postpone_crude)
  })
}

test "a postponement is refused if the voyage would still be out of reach" with scenarios {
  with_desk(() => {
    agreed = agree("crude", "b", 10, "a", 12)
    expect output("delay aurora d {day(1)}").ends_with("{agreed}, out of reach")
    expect changing_nothing(postpone_crude) == failure(1, "aurora would be out of reach")
  })
}

test "a ship that's held three days has a voyage postponed and then canceled" with scenarios {
  with_three_atlantic_promises(() => {
    agreed = "agreed at 2040-02-19T09:00:00Z"
    first = "crude/1: aurora for Acme at WS 85, bonny 2040-03-15 to houston 2040-04-08, {agreed}"
    next = "diesel/1: aurora for Bolt, houston 2040-04-10 to rotterdam 2040-04-28, {agreed}"
    deadline = "2040-02-20T17:00:00Z"
    fuel = "fuel/1: aurora for Cole, bonny 2040-05-13 to houston 2040-06-04, open until {deadline}"
    free = "free at rotterdam 2040-03-04"
    expect output("delay Aurora Rotterdam 2040-03-04")
      == "aurora: running late, {free}\n  {first}, 3 days late\n  {next}, 1 day late\n  {fuel}"

    voyage = "--load Houston 2040-08-01 --discharge Rotterdam 2040-08-19"
    expect run_command("offer naphtha Aurora --to Dale {voyage} --reply-by {deadline}")
      == failure(1, running_late)
    expect changing_nothing("postpone crude/1 2040-03-18 2040-04-11") == stranded(
      next,
      "aurora would be due at houston 2040-04-10, but not free until houston 2040-04-11",
    )
    expect changing_nothing("postpone crude/1 2040-03-17 2040-04-10")
      == failure(1, "aurora would be 1 day late")

    later = "bonny 2040-03-18 to houston 2040-04-10"
    second = "crude/2: aurora for Acme at WS 85, {later}, agreed in place of crude/1"
    expect output("postpone crude/1 2040-03-18 2040-04-10") == second
    expect output("cancel crude/2") == "{second}, canceled"
    expect output("history crude") == "{first}, replaced by crude/2\n{second}, canceled"
    expect output("position Aurora Rotterdam 2040-03-04") == "aurora: {free}\n  {next}\n  {fuel}"
  })
}
