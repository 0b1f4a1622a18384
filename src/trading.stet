// The commands that make or change a cargo's offer: what each checks and saves, and in which order.
//
// A promise is in just one file, its cargo's, so every change to it takes effect in one rename.
import time
import ./locks
import ./lookup
import ./names { Name }
import ./offers { Cargo, Offer }
import ./requests { Request }
import ./sailing { Table }
import ./schedules { Schedule }
import ./store { Problem, Ship, Store }
import ./waiting { LateWait }

// Carries out a request, and returns the offer that it made or changed.
pub fn trade(store: Store, name: Name, request: Request) -> Offer {
  // No promise is saved until its ship is reserved, unless it already had that ship and those
  // terms, or it's a postponement that has passed its own check.
  claim before Store.save_cargo(_, saved) {
    if saved.promise() is some(promise) {
      reserve(promise: promise) returned _
        or (last lookup.find_cargo returned found
          and found.promise() is some(held)
          and held.ship == promise.ship
          and (held.terms == promise.terms
            or (promise.postpones(held) and is_postponed(held, promise))))
    }
  }

  // Nor is an agreed voyage moved, canceled or postponed until it's safe to release its ship.
  claim before Store.save_cargo(_, saved) {
    if saved.offers.last() is some(latest) and latest.status is not :expired {
      last lookup.find_cargo returned found
        and if found.promise() is some(held) and held.status is :agreed(_) and latest != held {
          may_give_up(request, held, saved.promise()) and needs_position_if_sailed(held)
        }
    }
  }

  // After its loading day, no voyage is canceled without the trader's word that it wasn't loaded.
  claim before Store.save_cargo(_, saved) {
    if saved.offers.last() is some(latest) and latest.status is :canceled(_) {
      request is :cancel(_, true)
        or (last Clock.now returned now and time.date(now) <= latest.terms.voyage.load.day)
        or (last lookup.find_cargo returned found and found.offers.has(latest))
    }
  }

  // The request is judged by the cargo's file and the clock as they are once it has all its locks.
  claim before Store.lock { Clock.now never called }
  claim before Request.apply {
    after Store.lock returned _ { lookup.find_cargo(_, name) returned _ }
  }

  // What's saved is what was asked for, and it keeps the terms and outcomes that were on file.
  claim if succeeds {
    last lookup.find_cargo returned found
      and last Clock.now returned now
      and request.is_met_by(lookup.standing_promise(found, now), result, now)
      and last Store.save_cargo(_, saved) returned _
      and saved.name == name
      and offers.keeps_its_word(found.offers, saved.offers)
  }

  // What the trader is told is what was saved. A repeated cancellation may be of an earlier offer.
  claim if succeeds {
    last Store.save_cargo(_, saved) returned _
      and (saved.offers.last() == result
        or (result.status is :canceled(_) and saved.offers.has(result)))
  }

  _locks = locks.on_cargo_and_ships(store, name, request.ship())
  now = locks.begin(store)
  var cargo = lookup.find_cargo(store, name)
  _ = lookup.settle(store, edit cargo, now)

  was = cargo.promise()
  answer = request.apply(edit cargo, now)
  if was is some(held) and held.status is :agreed(_) and cargo.promise() != held {
    release(store, request, held, cargo.promise(), now)
  } else if cargo.promise() is some(promise) and not holds_same_ship(was, promise) {
    reserve(store, store.load_table(), promise, [], now)
  }

  store.save_cargo(cargo)
  answer
}

// Checks that a ship can give up an agreed voyage, and that whatever takes its place can be kept.
// An open offer needs no such check, since it's never what keeps another promise in reach.
fn release(store: Store, request: Request, held: Offer, successor: Offer?, now: Moment) {
  claim if succeeds {
    may_give_up(request, held, successor) and needs_position_if_sailed(held)
  }

  // A trade that's refused leaves no ship needing a position.
  claim before require_position { may_give_up(request, held, successor) }

  // Both checks compare her schedule with the one that she'll have without this voyage.
  claim before Schedule.check_release(_, _, rest) { is_schedule_without(held, rest) }
  claim before waiting.added_by_release(_, _, rest) { is_schedule_without(held, rest) }

  sailing = store.load_table()
  stays = successor?.ship == held.ship
  loaded = if stays {
    lookup.by_every_cargo(store, sailing, held.ship, now)
  } else {
    lookup.by_listed_cargoes(store, sailing, store.load_ship(held.ship), now)
  }

  schedule = loaded.schedule
  if request is :cancel(_, true) {
    schedule.check_not_over(held)
  } else {
    schedule.check_not_begun(held)
  }

  has_sailed = schedule.may_have_sailed_for(sailing, held.terms.voyage)
  if stays and successor is some(later) {
    if not schedule.upcoming.has(held) { fail Problem.unlisted(held) }
    schedule.check_postponement(sailing, held, later)
  } else {
    rest = loaded.schedule_without(sailing, held.id.cargo)
    schedule.check_release(sailing, rest)
    left_behind = waiting.added_by_release(sailing, schedule, rest)
    match successor {
      some(moved) => reserve(store, sailing, moved, left_behind, now)
      none => waiting.refuse_any(left_behind)
    }
  }

  if has_sailed { require_position(store, held.ship) }
}

// The voyage hasn't begun, or it's canceled as not loaded and isn't over. And each ship that's
// concerned has passed her checks.
spec fn may_give_up(request: Request, held: Offer, successor: Offer?) -> Bool {
  is_in_time = Schedule.check_not_begun(_, held) returned _
    or (request is :cancel(_, true) and Schedule.check_not_over(_, held) returned _)
  is_in_time and match successor {
    some(later) if later.ship == held.ship => is_postponed(held, later)
    some(moved) => is_released_from(held) and reserve(promise: moved) returned _
    none => is_released_from(held)
  }
}

spec fn is_postponed(held: Offer, later: Offer) -> Bool {
  any Schedule.check_postponement(schedule, _, from, to) returned _ {
    from == held and to == later and schedule.upcoming.has(held)
  }
}

// Its ship has passed the checks without this voyage.
spec fn is_released_from(held: Offer) -> Bool {
  (any Schedule.check_release(schedule, _, _) returned _ { schedule.ship == held.ship })
    and any waiting.added_by_release(_, schedule, _) returned late {
      schedule.ship == held.ship and late.is_empty()
    }
}

// A late ship passes both checks whatever she's left with.
spec fn is_schedule_without(held: Offer, rest: Schedule) -> Bool {
  last lookup.listed_promises(_, ship, now) returned promises
    and ship.name == held.ship
    and (ship.is_late
      or rest == Schedule(
        ship.name,
        ship.position,
        schedules.all_but(held.id.cargo, promises),
        time.date(now),
        ship.needs_position,
      ))
}

spec fn needs_position_if_sailed(held: Offer) -> Bool {
  any Schedule.may_have_sailed_for(schedule, _, voyage) returned has_sailed {
    schedule.ship == held.ship
      and voyage == held.terms.voyage
      and (not has_sailed or require_position(_, held.ship) returned _)
  }
}

fn holds_same_ship(was: Offer?, promise: Offer) -> Bool {
  was is some(held) and held.id == promise.id and held.ship == promise.ship
}

// Checks that the ship has room, and lists the cargo in her file. That has to come before the
// promise is saved, so that a crash can leave a spare entry but never a promise that she can't
// find. `left_behind` are the late waits that it would add on the ship that it leaves, which are
// reported only if this ship has room.
fn reserve(store: Store, sailing: Table, promise: Offer, left_behind: [LateWait], now: Moment) {
  claim if succeeds { Schedule.check_promise(promise: promise) returned _ }
  claim if succeeds {
    last waiting.added_by_promise(_, _, promise) returned late
      and late.is_empty()
      and left_behind.is_empty()
  }

  claim if succeeds {
    last Store.save_ship(_, saved) returned _
      and saved.name == promise.ship
      and saved.cargoes.has(promise.id.cargo)
  }

  sailing.check_ports([promise.terms.voyage.load, promise.terms.voyage.discharge])
  loaded = lookup.by_every_cargo(store, sailing, promise.ship, now)
  schedule = loaded.schedule
  schedule.check_promise(sailing, promise)
  waiting.refuse_any(waiting.added_by_promise(sailing, schedule, promise) + left_behind)

  // Every listed cargo has a file, so a file that's lost can't pass for a ship that's free.
  name = promise.id.cargo
  if not store.has_cargo(name) { store.save_cargo(Cargo(name)) }

  var cargoes = loaded.listed.map(held => held.id.cargo)
  cargoes.push_unique(name)
  store.save_ship(Ship { ..loaded.ship, cargoes })
}

// This has to come after every check, so that a trade that's refused changes nothing, and before
// the trade is saved, so that a crash can't leave it made with her free to be offered.
fn require_position(store: Store, name: Name) {
  claim if succeeds {
    last Store.save_ship(_, saved) returned _ and saved.name == name and saved.needs_position
  }

  store.save_ship(Ship { ..store.load_ship(name), needs_position: true })
}
