// The commands that make or change a cargo's offer: what each checks and saves, and in which order.
//
// A promise is in just one file, its cargo's, so every change to it takes effect in one rename.
import time
import ./locks
import ./lookup { LoadedShip }
import ./names { Name }
import ./offers { Cargo, Offer }
import ./requests { Request }
import ./sailing { Table }
import ./schedules { Schedule }
import ./store { Problem, Ship, Store }
import ./waiting { LateWait }

// Carries out a request, and returns the offer that it made or changed.
pub fn trade(store: Store, name: Name, request: Request) -> Offer {
  // No promise is saved until its ship is reserved, unless it already had that ship and those
  // terms, or it's a postponement that has passed its own check.
  claim before Store.save_cargo(_, saved) {
    if saved.promise() is some(promise) {
      reserve(promise: promise) returned _
        or (last lookup.find_cargo returned found
          and found.promise() is some(held)
          and held.ship == promise.ship
          and (held.terms == promise.terms
            or (promise.postpones(held) and may_postpone(held, promise))))
    }
  }

  // Nor is an agreed voyage moved, canceled or postponed until its ships have been prepared.
  claim before Store.save_cargo(_, saved) {
    if saved.offers.last() is some(latest) and latest.status is not :expired {
      last lookup.find_cargo returned found
        and if found.promise() is some(held) and held.status is :agreed(_) and latest != held {
          has_passed_checks(held, saved.promise()) and needs_position_if_sailed(held)
        }
    }
  }

  // After its loading day, no voyage is canceled without the trader's word that it wasn't loaded.
  claim before Store.save_cargo(_, saved) {
    if saved.offers.last() is some(latest) and latest.status is :canceled(_) {
      request is :cancel(_, true)
        or (last Clock.now returned now and time.date(now) <= latest.terms.voyage.load.day)
        or (last lookup.find_cargo returned found and found.offers.has(latest))
    }
  }

  // Nor is one moved to another ship.
  claim before Store.save_cargo(_, saved) {
    if saved.promise() is some(promise) and promise.status is :agreed(_) {
      (last Clock.now returned now and time.date(now) <= promise.terms.voyage.load.day)
        or (last lookup.find_cargo returned found and found.promise()?.ship == promise.ship)
    }
  }

  // A request that the cargo refuses leaves no ship needing a position.
  claim before require_position { Request.apply returned _ }

  // The request is judged by the cargo's file and the clock as they are once it has all its locks.
  claim before Store.lock { Clock.now never called }
  claim before Request.apply {
    after Store.lock returned _ { lookup.find_cargo(_, name) returned _ }
  }

  // What's saved is what was asked for, and it keeps the terms and outcomes that were on file.
  claim if succeeds {
    last lookup.find_cargo returned found
      and last Clock.now returned now
      and request.is_met_by(lookup.standing_promise(found, now), result, now)
      and last Store.save_cargo(_, saved) returned _
      and saved.name == name
      and offers.keeps_its_word(found.offers, saved.offers)
  }

  // What the trader is told is what was saved. A repeated cancellation may be of an earlier offer.
  claim if succeeds {
    last Store.save_cargo(_, saved) returned _
      and (saved.offers.last() == result
        or (result.status is :canceled(_) and saved.offers.has(result)))
  }

  _locks = locks.on_cargo_and_ships(store, name, request.ship())
  now = locks.begin(store)
  var cargo = lookup.find_cargo(store, name)
  _ = lookup.settle(store, edit cargo, now)

  was = cargo.promise()
  answer = request.apply(edit cargo, now)

  // A request that's repeated changes nothing, so it needs nothing of a ship.
  if cargo.promise() != was { prepare_ships(store, request, was, answer, now) }
  store.save_cargo(cargo)
  answer
}

// Checks each ship that a change concerns, and saves what her file needs before the change is
// saved. `was` is the cargo's promise before it, and `made` is the offer that it made or changed.
fn prepare_ships(store: Store, request: Request, was: Offer?, made: Offer, now: Moment) {
  match (request, was) {
    // A ship can always do without an open offer, since that never keeps another promise in reach.
    (:accept(_) | :decline(_), _) => {}
    (:substitute(_, _), some(held)) if held.status is :agreed(_) =>
      move_voyage(store, held, made, now)
    (:offer(_, _) | :counter(_, _) | :substitute(_, _), _) =>
      reserve(store, store.load_table(), made, [], now)
    (:cancel(_, _), some(held)) => cancel_voyage(store, held, now)
    (:postpone(_, _, _), some(held)) => postpone_voyage(store, held, made, now)
    (:cancel(_, _) | :postpone(_, _, _), none) => panic("only a promise is canceled or postponed")
  }
}

fn move_voyage(store: Store, held: Offer, moved: Offer, now: Moment) {
  claim if succeeds { may_move(held, moved) and needs_position_if_sailed(held) }
  claim before require_position { may_move(held, moved) }

  // Both checks compare her schedule with the one that she'll have without this voyage.
  claim before Schedule.check_release(_, _, rest) { is_schedule_without(held, rest) }
  claim before waiting.added_by_release(_, _, rest) { is_schedule_without(held, rest) }

  sailing = store.load_table()
  loaded = lookup.by_listed_cargoes(store, sailing, store.load_ship(held.ship), now)
  has_sailed = loaded.schedule.may_have_sailed_for(sailing, held.terms.voyage)
  left_behind = waits_after_release(sailing, loaded, held)
  reserve(store, sailing, moved, left_behind, now)
  if has_sailed { require_position(store, held.ship) }
}

fn cancel_voyage(store: Store, held: Offer, now: Moment) {
  claim if succeeds { may_cancel(held) and needs_position_if_sailed(held) }
  claim before require_position { may_cancel(held) }
  claim before Schedule.check_release(_, _, rest) { is_schedule_without(held, rest) }
  claim before waiting.added_by_release(_, _, rest) { is_schedule_without(held, rest) }

  sailing = store.load_table()
  loaded = lookup.by_listed_cargoes(store, sailing, store.load_ship(held.ship), now)
  loaded.schedule.check_not_over(held)
  has_sailed = loaded.schedule.may_have_sailed_for(sailing, held.terms.voyage)
  waiting.refuse_any(waits_after_release(sailing, loaded, held))
  if has_sailed { require_position(store, held.ship) }
}

fn postpone_voyage(store: Store, held: Offer, later: Offer, now: Moment) {
  claim if succeeds { may_postpone(held, later) and needs_position_if_sailed(held) }
  claim before require_position { may_postpone(held, later) }

  sailing = store.load_table()
  schedule = lookup.by_every_cargo(store, sailing, held.ship, now).schedule
  schedule.check_not_begun(held)
  if not schedule.upcoming.has(held) { fail Problem.unlisted(held) }
  has_sailed = schedule.may_have_sailed_for(sailing, held.terms.voyage)
  schedule.check_postponement(sailing, held, later)
  if has_sailed { require_position(store, held.ship) }
}

// Fails if giving up this voyage would put another of her promises out of reach. Otherwise returns
// the late waits that it would add, which the caller refuses once nothing else stands in the way.
fn waits_after_release(sailing: Table, loaded: LoadedShip, held: Offer) -> List<LateWait> {
  rest = loaded.schedule_without(sailing, held.id.cargo)
  loaded.schedule.check_release(sailing, rest)
  waiting.added_by_release(sailing, loaded.schedule, rest)
}

// Checks that the ship has room, and lists the cargo in her file. That has to come before the
// promise is saved, so that a crash can leave a spare entry but never a promise that she can't
// find. `left_behind` are the late waits that it would add on the ship that it leaves, which are
// reported only if this ship has room.
fn reserve(store: Store, sailing: Table, promise: Offer, left_behind: [LateWait], now: Moment) {
  claim if succeeds { Schedule.check_promise(promise: promise) returned _ }
  claim if succeeds {
    last waiting.added_by_promise(_, _, promise) returned late
      and late.is_empty()
      and left_behind.is_empty()
  }

  claim if succeeds {
    last Store.save_ship(_, saved) returned _
      and saved.name == promise.ship
      and saved.cargoes.has(promise.id.cargo)
  }

  sailing.check_ports([promise.terms.voyage.load, promise.terms.voyage.discharge])
  loaded = lookup.by_every_cargo(store, sailing, promise.ship, now)
  schedule = loaded.schedule
  schedule.check_promise(sailing, promise)
  waiting.refuse_any(waiting.added_by_promise(sailing, schedule, promise) + left_behind)

  // Every listed cargo has a file, so a file that's lost can't pass for a ship that's free.
  name = promise.id.cargo
  if not store.has_cargo(name) { store.save_cargo(Cargo(name)) }

  var cargoes = loaded.listed.map(held => held.id.cargo)
  cargoes.push_unique(name)
  store.save_ship(Ship { ..loaded.ship, cargoes })
}

// This has to come after every check, so that a trade that's refused changes nothing, and before
// the trade is saved, so that a crash can't leave it made with her free to be offered.
fn require_position(store: Store, name: Name) {
  claim if succeeds {
    last Store.save_ship(_, saved) returned _ and saved.name == name and saved.needs_position
  }

  store.save_ship(Ship { ..store.load_ship(name), needs_position: true })
}

// `successor` is the cargo's promise once the agreed voyage `held` has been given up.
spec fn has_passed_checks(held: Offer, successor: Offer?) -> Bool {
  match successor {
    some(later) if later.ship == held.ship => may_postpone(held, later)
    some(moved) => may_move(held, moved)
    none => may_cancel(held)
  }
}

spec fn may_move(held: Offer, moved: Offer) -> Bool {
  is_released_from(held) and reserve(promise: moved) returned _
}

spec fn may_cancel(held: Offer) -> Bool {
  Schedule.check_not_over(_, held) returned _ and is_released_from(held)
}

spec fn may_postpone(held: Offer, later: Offer) -> Bool {
  Schedule.check_not_begun(_, held) returned _
    and any Schedule.check_postponement(schedule, _, from, to) returned _ {
      from == held and to == later and schedule.upcoming.has(held)
    }
}

// Its ship has passed the checks without this voyage.
spec fn is_released_from(held: Offer) -> Bool {
  (any Schedule.check_release(schedule, _, _) returned _ { schedule.ship == held.ship })
    and any waiting.added_by_release(_, schedule, _) returned late {
      schedule.ship == held.ship and late.is_empty()
    }
}

// A late ship passes both checks whatever she's left with.
spec fn is_schedule_without(held: Offer, rest: Schedule) -> Bool {
  last lookup.listed_promises(_, ship, now) returned promises
    and ship.name == held.ship
    and (ship.is_late
      or rest == Schedule(
        ship.name,
        ship.position,
        schedules.all_but(held.id.cargo, promises),
        time.date(now),
        ship.needs_position,
      ))
}

spec fn needs_position_if_sailed(held: Offer) -> Bool {
  any Schedule.may_have_sailed_for(schedule, _, voyage) returned has_sailed {
    schedule.ship == held.ship
      and voyage == held.terms.voyage
      and (not has_sailed or require_position(_, held.ship) returned _)
  }
}
