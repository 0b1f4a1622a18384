// Finds a cargo, or a ship's promises, in the desk's files.
//
// A ship's file lists her cargoes, but it may be an old copy that lacks some. What a command does
// about a promise that's unlisted depends on the harm that overlooking it would do:
// - A trade that gives her a voyage could promise her twice. It goes `by_every_cargo`, so it stops
//   for an unlisted promise, and counts even one whose voyage is over.
// - Her own `schedule`, `position` and `delay` could hide or strand the promise. They stop for it
//   in `load_up_to_date_ship` unless its voyage is over, and then go `by_listed_cargoes`.
// - `sailing-days` and the fleet's `schedule` could do the same. They stop for it in one search for
//   all the ships, `check_promises_are_listed`, and then go `by_listed_cargoes`.
// - A cancellation or a move off her can be the way to mend a clash, and `init` has to work before
//   her file can be rebuilt. They don't search, and just go `by_listed_cargoes`.
// - `add-ship` has no file to doubt. It makes her list by `find_cargoes_of`.
import time
import ./names { Name }
import ./offers { Cargo, Offer }
import ./sailing { Table }
import ./schedules { Schedule }
import ./store { Problem, Ship, Store }

// A ship's file, the standing promises in the cargoes that it lists, and her schedule at `now`.
pub data LoadedShip { ship: Ship, listed: List<Offer>, schedule: Schedule, now: Moment }

pub fn by_listed_cargoes(store: Store, sailing: Table, take ship: Ship, now: Moment) -> LoadedShip {
  listed = listed_promises(store, ship, now)
  schedule = schedule_of(sailing, ship, listed, now)
  LoadedShip { ship, listed, schedule, now }
}

// Fails with an unlisted promise whose voyage isn't over. Her schedule has any others too.
pub fn by_every_cargo(store: Store, sailing: Table, name: Name, now: Moment) -> LoadedShip {
  ship = store.load_ship(name)
  unlisted = unlisted_promises(store, ship, now)
  listed = listed_promises(store, ship, now)
  schedule = schedule_of(sailing, ship, listed + unlisted, now)
  refuse_unless_over(schedule, unlisted)
  LoadedShip { ship, listed, schedule, now }
}

// Fails with an unlisted promise whose voyage isn't over. It reads her listed cargoes only if it
// needs them to tell.
pub fn load_up_to_date_ship(store: Store, sailing: Table, name: Name, now: Moment) -> Ship {
  ship = store.load_ship(name)
  unlisted = unlisted_promises(store, ship, now)
  if unlisted.is_empty() { return ship }

  schedule = schedule_of(sailing, ship, listed_promises(store, ship, now) + unlisted, now)
  refuse_unless_over(schedule, unlisted)
  ship
}

fn refuse_unless_over(schedule: Schedule, unlisted: [Offer]) {
  claim if succeeds { are_past_discharge(unlisted, schedule.today) }

  for promise in unlisted {
    if not schedule.is_over(promise) { fail Problem.unlisted(promise) }
  }
}

// The schedule that she'd have by her other listed cargoes.
pub fn LoadedShip.schedule_without(self, sailing: Table, cargo: Name) -> Schedule {
  schedule_of(sailing, @ship, schedules.all_but(cargo, @listed), @now)
}

// The schedule that she'd have with another file for the same listed cargoes.
pub fn LoadedShip.schedule_as(self, sailing: Table, changed: Ship) -> Schedule {
  schedule_of(sailing, changed, @listed, @now)
}

fn schedule_of(sailing: Table, ship: Ship, promises: [Offer], now: Moment) -> Schedule {
  claim result.ship == ship.name and result.is_late == ship.is_late
  claim result.today == time.date(now)

  today = time.date(now)
  if ship.is_late {
    Schedule.running_late(sailing, ship.name, ship.position, promises, today, ship.last_loading)
  } else {
    Schedule(ship.name, ship.position, promises, today, ship.needs_position)
  }
}

// Only a late ship's schedule depends on the table, so others don't wait for it to be read.
pub fn table_for_marks(store: Store, ships: [Name]) -> Table {
  if ships.any(name => store.load_ship(name).is_late) { store.load_table() } else { Table.empty() }
}

fn listed_promises(store: Store, ship: Ship, now: Moment) -> List<Offer> {
  // Each cargo that she lists is read, and no promise there is left out.
  claim if succeeds { has_read_cargoes(ship) }
  claim if succeeds {
    every Store.load_cargo returned cargo {
      if promise_on(cargo, ship.name, now) is some(promise) { result.has(promise) }
    }
  }

  // Nor is any made up, or kept after its deadline.
  claim if succeeds {
    every promise in result {
      ship.cargoes.has(promise.id.cargo)
        and any Store.load_cargo returned cargo { promise_on(cargo, ship.name, now) == promise }
    }
  }

  claim if succeeds { has_saved_expiries(ship.name, now) }

  var cargoes = cargoes_holding(store, ship)
  spec found = cargoes
  for at, edit cargo in cargoes {
    invariant cargoes.size == found.size
    invariant every i in at..found.size { cargoes[i] == found[i] }
    invariant every i in 0..at { cargoes[i].promise() == promise_on(found[i], ship.name, now) }
    invariant every i in 0..at {
      cargoes[i].promise() is not none or has_saved_expiry(found[i])
    }

    _ = settle(store, edit cargo, now)
  }

  cargoes.filter_map(cargo => cargo.promise())
}

pub fn cargoes_holding(store: Store, ship: Ship) -> List<Cargo> {
  claim if succeeds { has_read_cargoes(ship) }
  claim if succeeds {
    every Store.load_cargo returned cargo {
      cargo.promise()?.ship != ship.name or result.has(cargo)
    }
  }

  claim if succeeds {
    every cargo in result {
      cargo.promise()?.ship == ship.name
        and ship.cargoes.has(cargo.name)
        and Store.load_cargo returned cargo
    }
  }

  ship.cargoes
    .map(name => store.load_cargo(name))
    .filter(cargo => cargo.promise()?.ship == ship.name)
}

spec fn has_read_cargoes(ship: Ship) -> Bool {
  every name in ship.cargoes { Store.load_cargo(_, name) returned _ }
}

// Her standing promises in the cargoes that her file doesn't list. Her own lock is enough for this,
// since no other command can then give her a promise or take one away.
fn unlisted_promises(store: Store, ship: Ship, now: Moment) -> List<Offer> {
  // No cargo is passed over, unless its file is damaged and doesn't name her.
  claim if succeeds {
    last Store.cargo_names returned names and every name in names { is_sought(ship, name) }
  }

  // Each promise of hers is listed or returned, and none is made up.
  claim if succeeds {
    every Store.load_cargo returned cargo {
      if promise_on(cargo, ship.name, now) is some(promise) {
        ship.cargoes.has(cargo.name) or result.has(promise)
      }
    }
  }

  claim if succeeds {
    every promise in result {
      any Store.load_cargo returned cargo { promise_on(cargo, ship.name, now) == promise }
    }
  }

  claim if succeeds { has_saved_expiries(ship.name, now) }

  listed = Set.of(ship.cargoes)
  var unlisted = List<Offer>()
  for name in store.cargo_names() {
    invariant every promise in unlisted {
      any Store.load_cargo returned cargo { promise_on(cargo, ship.name, now) == promise }
    }

    if listed.has(name) { continue }
    var cargo = store.load_cargo(name) catch Problem(damage) {
      if store.cargo_mentions(name, ship.name) { fail damage }
      continue
    }

    if cargo.promise()?.ship != ship.name { continue }
    _ = settle(store, edit cargo, now)
    if cargo.promise() is some(promise) { unlisted.push(promise) }
  }

  unlisted
}

spec fn is_sought(ship: Ship, cargo: Name) -> Bool {
  ship.cargoes.has(cargo)
    or Store.load_cargo(_, cargo) returned _
    or (Store.load_cargo(_, cargo) called
      and Store.cargo_mentions(_, cargo, ship.name) returned false)
}

// Fails if a ship's file is lost, or is an old copy, so that it would hide one of her promises.
// Without her file, nothing says whether an old voyage was sailed or held back. This needs the
// whole desk's lock.
pub fn check_promises_are_listed(store: Store, now: Moment) {
  // The ship of each agreed voyage has a file, however old the voyage is.
  claim if succeeds {
    last Store.cargo_names returned names
      and every name in names { Store.load_cargo(_, name) returned _ }
  }

  claim if succeeds {
    last Store.ship_names returned filed
      and every Store.load_cargo returned cargo {
        if cargo.promise() is some(promise) and promise.status is :agreed(_) {
          filed.has(promise.ship)
        }
      }
  }

  found = store.ship_names()
  ships = Map.of(found, name => (name, store.load_ship(name)))
  prove every name: Name {
    if ships.has(name) { found.has(name) }
  }

  for name in store.cargo_names() {
    promise = store.load_cargo(name).promise() else continue
    is_hidden = match ships.get(promise.ship) {
      some(ship) => not ship.cargoes.has(name)
      none => promise.status is :agreed(_) or promise.terms.voyage.discharge.day >= time.date(now)
    }

    if is_hidden { fail Problem.unlisted(promise) }
  }
}

pub fn find_cargoes_of(store: Store, ship: Name) -> List<Name> {
  claim if succeeds {
    last Store.cargo_names returned names
      and every name in names { Store.load_cargo(_, name) returned _ }
  }

  claim if succeeds {
    every Store.load_cargo returned cargo {
      cargo.promise()?.ship != ship or result.has(cargo.name)
    }
  }

  store.cargo_names().filter(name => store.load_cargo(name).promise()?.ship == ship)
}

pub fn find_cargo(store: Store, name: Name) -> Cargo {
  claim if succeeds {
    result.name == name
      and (Store.load_cargo(_, name) returned result
        or (result.offers.is_empty()
          and Store.has_cargo(_, name) returned false
          and is_listed_by_no_ship(name)))
  }

  if store.has_cargo(name) { return store.load_cargo(name) }

  // This needs no ship's lock, since a cargo is first listed only under its own.
  for ship in store.ship_names() {
    if store.load_ship(ship).cargoes.has(name) { fail Problem.lost_cargo(name, ship) }
  }

  Cargo(name)
}

spec fn is_listed_by_no_ship(cargo: Name) -> Bool {
  last Store.ship_names returned names and every name in names {
    any Store.load_ship(_, read) returned ship { read == name and not ship.cargoes.has(cargo) }
  }
}

// An expiry is saved before anything relies on it. Otherwise, setting the clock back would revive
// an offer whose ship had been promised to someone else.
pub fn settle(store: Store, edit cargo: Cargo, now: Moment) -> Bool {
  claim if succeeds and cargo != old cargo { has_saved_expiry(old cargo) }
  claim cargo.name == old cargo.name and offers.keeps_its_word(old cargo.offers, cargo.offers)
  claim cargo.promise() == standing_promise(old cargo, now)
  claim before Store.save_cargo(_, saved) {
    saved.name == old cargo.name
      and saved.promise() is none
      and standing_promise(old cargo, now) is none
      and offers.keeps_its_word(old cargo.offers, saved.offers)
  }

  has_expired = cargo.expire(now)
  if has_expired { store.save_cargo(cargo) }
  has_expired
}

spec fn has_saved_expiry(cargo: Cargo) -> Bool {
  any Store.save_cargo(_, saved) returned _ {
    saved.name == cargo.name and saved.offers.last()?.status == :expired
  }
}

// Each offer of hers that's left out for its deadline has been saved as expired.
spec fn has_saved_expiries(ship: Name, now: Moment) -> Bool {
  after Store.load_cargo returned cargo {
    cargo.promise()?.ship != ship
      or promise_on(cargo, ship, now) is not none
      or has_saved_expiry(cargo)
  }
}

// The cargo's promise, unless its deadline has come.
pub spec fn standing_promise(cargo: Cargo, now: Moment) -> Offer? {
  latest = try cargo.offers.last()
  stands = latest.status is :agreed(_) or (latest.status is :open and now < latest.terms.deadline)
  if stands { latest } else { none }
}

spec fn promise_on(cargo: Cargo, ship: Name, now: Moment) -> Offer? {
  promise = try standing_promise(cargo, now)
  if promise.ship == ship { promise } else { none }
}

// The rest of this file has the terms in which claims elsewhere say how a schedule was loaded.

// It's for the clock's day, and has all the listed promises that were just read for its ship. She
// may be one that's being added, and so has no file yet.
pub spec fn uses_promises_just_read(schedule: Schedule) -> Bool {
  last Clock.now returned now
    and last listed_promises(_, ship, found_at) returned promises
    and found_at == now
    and is_schedule_of(schedule, ship, promises, now)
}

// As well as that, her position and her list of cargoes are the ones on file.
pub spec fn matches_her_file(schedule: Schedule) -> Bool {
  uses_promises_just_read(schedule)
    and last Store.load_ship returned filed
    and last listed_promises(_, ship, _) returned _
    and ship == filed
}

// It's by her file and the clock too, but also has her unlisted promises, which are all past.
pub spec fn includes_unlisted_promises(schedule: Schedule) -> Bool {
  last Clock.now returned now
    and last Store.load_ship returned ship
    and last listed_promises(_, ship, now) returned listed
    and last unlisted_promises(_, ship, now) returned unlisted
    and are_past_discharge(unlisted, time.date(now))
    and is_schedule_of(schedule, ship, listed + unlisted, now)
}

// This file of hers was just found to lack no promise, unless its discharge day is over.
pub spec fn hides_no_promise(ship: Ship) -> Bool {
  last Clock.now returned now
    and last unlisted_promises(_, searched, now) returned unlisted
    and searched.name == ship.name
    and searched.cargoes == ship.cargoes
    and are_past_discharge(unlisted, time.date(now))
}

pub spec fn is_filed_table(sailing: Table) -> Bool {
  last Store.load_table returned filed and identical(filed, sailing)
}

spec fn are_past_discharge(promises: [Offer], today: time.Date) -> Bool {
  every promise in promises { promise.terms.voyage.discharge.day < today }
}

spec fn is_schedule_of(schedule: Schedule, ship: Ship, promises: [Offer], now: Moment) -> Bool {
  if ship.is_late {
    last Schedule.running_late(
      _,
      ship.name,
      ship.position,
      promises,
      time.date(now),
      ship.last_loading,
    ) returned schedule
  } else {
    schedule == Schedule(ship.name, ship.position, promises, time.date(now), ship.needs_position)
  }
}
