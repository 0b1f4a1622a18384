// The desks that tests start from.
import time
import server/scenarios { move_clock, write_file }
import /src/main { with_empty_desk }
import /src/samples { day, noon, sailing_days }
import ./commands { agree, agree_crude, given, output }
import ./files {
  OldOffer, aurora_file, copy_of_aurora, offer_on_file, write_old_cargo, write_old_ship,
}
import ./terms { atlantic_table, crude, due, jet_terms }

// Starts at 10:00 on 2040-01-01, with the ships aurora and borea free at port a.
pub fn with_desk(scene: fn()) {
  with_empty_desk(sailing_days, noon(1) - 2h, () => {
    given("add-ship aurora a 2040-01-01")
    given("add-ship borea a 2040-01-01")
    scene()
  })
}

// Starts at 10:00 on 2027-01-08, with no ships.
pub fn with_atlantic_desk(scene: fn()) {
  today = time.Date { year: 2027, month: 1, day: 8 }
  with_empty_desk(atlantic_table(14), today.start_of_day() + 10h, scene)
}

// It's day 2, and aurora had to leave a on day 1 to load crude at c. Borea is at c.
pub fn with_ship_on_her_way(scene: fn()) {
  with_desk(() => {
    given("position borea c 2040-01-01")
    _ = agree("crude", "c", 10, "c", 11)
    move_clock(24h)
    scene()
  })
}

// On day 8, aurora is 9 days from c, and reaches jet only if she has already left for crude.
pub fn with_offer_after_agreed_voyage(scene: fn(Str, Str)) {
  with_desk(() => {
    agreed = agree("crude", "c", 10, "c", 11)
    terms = "--to Acme --reply-by 2040-01-10T12:00:00Z"
    offer = output("offer jet aurora --load c 2040-01-11 --discharge b 2040-01-14 {terms}")
    given("position borea c 2040-01-01")
    move_clock(24h * 7)
    scene(agreed, offer)
  })
}

// On day 11, aurora is at sea with crude, which she loaded at a and is to discharge at b on day 12.
pub fn with_voyage_under_way(scene: fn(Str)) {
  with_desk(() => {
    agreed = agree_crude()
    move_clock(24h * 10)
    scene(agreed)
  })
}

// It's day 31. Aurora was reported a day too late for crude, though not for jet, which followed it.
pub fn with_voyages_held_back(scene: fn(Str, Str)) {
  with_desk(() => {
    first = agree_crude()
    second = agree("jet", "b", 30, "c", 35)
    given("delay aurora a {day(11)}")
    move_clock(24h * 30)
    scene(first, second)
  })
}

// It's day 11. Aurora is late, but only for jet, and has loaded crude since she was reported.
pub fn with_late_ship_under_way(scene: fn(Str, Str)) {
  with_desk(() => {
    agreed = agree("crude", "b", 10, "a", 12)
    offer = offer_on_file("jet", "aurora {jet_terms}", noon(22))
    given("delay aurora a {day(8)}")
    move_clock(24h * 10)
    scene(agreed, offer)
  })
}

// Aurora's file lists her agreed jet and her offer of fuel, but not her offer of crude. Borea has
// naphtha.
pub fn with_old_copy(scene: fn(Str)) {
  with_desk(() => {
    _ = agree("jet", "b", 20, "b", 21)
    given("offer fuel aurora --to Bolt --load b {day(30)} --discharge b {day(31)} {due}")
    given("offer naphtha borea --to Bolt --load b {day(40)} --discharge b {day(41)} {due}")
    backup = copy_of_aurora()
    promise = output("offer crude aurora {crude}")
    write_file(aurora_file, backup)
    scene(promise)
  })
}

// Aurora was to load crude on 2026-12-30. Borea has one voyage that's over, and one to come. The
// desk's files are as an earlier release wrote them.
pub fn with_cargo_that_never_turned_up(scene: fn()) {
  with_atlantic_desk(() => {
    write_old_ship("aurora", "rotterdam 2026-12-16", ["crude"])
    write_old_ship("borea", "houston 2026-11-01", ["fuel", "diesel"])
    write_old_cargo("crude", OldOffer {
      rate: "WS 85",
      load: "bonny 2026-12-30",
      discharge: "houston 2040-01-20",
      deadline: "2026-12-10T17:00:00",
      agreed_at: "2026-12-09T09:00:00",
    })

    write_old_cargo("fuel", OldOffer {
      ship: "borea",
      customer: "Cole",
      load: "houston 2026-11-02",
      discharge: "rotterdam 2026-11-20",
      deadline: "2026-10-21T17:00:00",
      agreed_at: "2026-10-20T09:00:00",
    })

    write_old_cargo("diesel", OldOffer {
      ship: "borea",
      customer: "Bolt",
      load: "rotterdam 2040-04-20",
      discharge: "bonny 2040-05-08",
      deadline: "2026-12-10T17:00:00",
      agreed_at: "2026-12-09T09:00:00",
    })

    scene()
  })
}

// Aurora is shown a day late for crude, and the desk's files are as an earlier release wrote them.
pub fn with_crude_held_back(position: Str, load: Str, discharge: Str, scene: fn(Str)) {
  with_atlantic_desk(() => {
    agreed_at = "2026-12-09T09:00:00"
    write_old_ship("aurora", position, ["crude"], is_late: true)
    write_old_cargo("crude", OldOffer { load, discharge, agreed_at })
    line = "crude/1: aurora for Acme, {load} to {discharge}, agreed at {agreed_at}Z"
    expect output("schedule Aurora").ends_with("{line}, 1 day late")
    scene(line)
  })
}

// Each of these works by itself, once `with_two_offers` has set the desk up.
pub table Trade   | arguments: Str {
  offer           | "offer naphtha borea {crude}"
  counter         | "counter crude/1 --discharge b 2040-01-18"
  accept          | "accept crude/1"
  decline         | "decline crude/1"
  substitute      | "substitute crude/1 borea"
  substitute_back | "substitute jet/1 aurora"
}

pub fn with_two_offers(scene: fn()) {
  with_desk(() => {
    given("offer crude aurora {crude}")
    given("offer jet borea --to Cirrus --load b 2040-01-17 --discharge c 2040-01-20 {due}")
    scene()
  })
}
