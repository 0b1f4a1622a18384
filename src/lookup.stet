// Finds a cargo, or a ship's promises, in the desk's files.
import time
import ./names { Name }
import ./offers { Cargo, Offer }
import ./sailing { Table }
import ./schedules { Schedule }
import ./store { Problem, Ship, Store }

// Fails if a ship's file is lost, or is an old copy, so that it would hide one of her promises.
// Without her file, nothing says whether an old voyage was sailed or held back. This needs the
// whole desk's lock.
pub fn check_promises_are_listed(store: Store, now: Moment) {
  // The ship of each agreed voyage has a file, however old the voyage is.
  claim if succeeds {
    last Store.cargo_names returned names
      and every name in names { Store.load_cargo(_, name) returned _ }
  }

  claim if succeeds {
    last Store.ship_names returned filed
      and every Store.load_cargo returned cargo {
        if cargo.promise() is some(promise) and promise.status is :agreed(_) {
          filed.has(promise.ship)
        }
      }
  }

  found = store.ship_names()
  ships = Map.of(found, name => (name, store.load_ship(name)))
  prove every name: Name {
    if ships.has(name) { found.has(name) }
  }

  for name in store.cargo_names() {
    promise = store.load_cargo(name).promise() else continue
    is_hidden = match ships.get(promise.ship) {
      some(ship) => not ship.cargoes.has(name)
      none => promise.status is :agreed(_) or promise.terms.voyage.discharge.day >= time.date(now)
    }

    if is_hidden { fail Problem.unlisted(promise) }
  }
}

// Seeks her promises in the cargoes that her file doesn't list, as it may be an old copy. Fails
// with one whose voyage isn't over, and returns the rest. Her own lock is enough for this, since no
// other command can then give her a promise or take one away.
pub fn unlisted_voyages(store: Store, sailing: Table, ship: Ship, now: Moment) -> List<Offer> {
  // No cargo is passed over, unless its file is damaged and doesn't name her.
  claim if succeeds {
    last Store.cargo_names returned names and every name in names { is_sought(ship, name) }
  }

  // Each promise of hers is listed or returned, and each that's returned is past its discharge day.
  claim if succeeds {
    every Store.load_cargo returned cargo {
      if promise_on(cargo, ship.name, now) is some(promise) {
        ship.cargoes.has(cargo.name) or result.has(promise)
      }
    }
  }

  claim if succeeds {
    every promise in result {
      promise.terms.voyage.discharge.day < time.date(now)
        and any Store.load_cargo returned cargo { promise_on(cargo, ship.name, now) == promise }
    }
  }

  claim if succeeds { has_saved_expiries(ship.name, now) }

  listed = Set.of(ship.cargoes)
  var unlisted = List<Offer>()
  for name in store.cargo_names() {
    invariant every promise in unlisted {
      any Store.load_cargo returned cargo { promise_on(cargo, ship.name, now) == promise }
    }

    if listed.has(name) { continue }
    var cargo = store.load_cargo(name) catch Problem(damage) {
      if store.cargo_mentions(name, ship.name) { fail damage }
      continue
    }

    if cargo.promise()?.ship != ship.name { continue }
    _ = settle(store, edit cargo, now)
    if cargo.promise() is some(promise) { unlisted.push(promise) }
  }

  if unlisted.is_empty() { return [] }
  schedule = schedule_of(sailing, ship, promises_of(store, ship, now) + unlisted, now)
  for promise in unlisted {
    if not schedule.is_over(promise) { fail Problem.unlisted(promise) }
  }

  unlisted
}

spec fn is_sought(ship: Ship, cargo: Name) -> Bool {
  ship.cargoes.has(cargo)
    or Store.load_cargo(_, cargo) returned _
    or (Store.load_cargo(_, cargo) called
      and Store.cargo_mentions(_, cargo, ship.name) returned false)
}

pub spec fn hides_no_promise(ship: Ship) -> Bool {
  last Clock.now returned now
    and last unlisted_voyages(_, _, searched, now) returned _
    and searched.name == ship.name
    and searched.cargoes == ship.cargoes
}

// Fails if her file lacks a promise whose voyage isn't over.
pub fn load_current_ship(store: Store, sailing: Table, name: Name, now: Moment) -> Ship {
  ship = store.load_ship(name)
  _ = unlisted_voyages(store, sailing, ship, now)
  ship
}

pub fn find_cargoes_of(store: Store, ship: Name) -> List<Name> {
  claim if succeeds {
    last Store.cargo_names returned names
      and every name in names { Store.load_cargo(_, name) returned _ }
  }

  claim if succeeds {
    every Store.load_cargo returned cargo {
      cargo.promise()?.ship != ship or result.has(cargo.name)
    }
  }

  store.cargo_names().filter(name => store.load_cargo(name).promise()?.ship == ship)
}

// Only a late ship's schedule depends on the table, so others don't wait for it to be read.
pub fn table_for_marks(store: Store, ships: [Name]) -> Table {
  if ships.any(name => store.load_ship(name).is_late) { store.load_table() } else { Table.empty() }
}

// An expiry is saved before anything relies on it. Otherwise, setting the clock back would revive
// an offer whose ship had been promised to someone else.
pub fn settle(store: Store, edit cargo: Cargo, now: Moment) -> Bool {
  claim if succeeds and cargo != old cargo { has_saved_expiry(old cargo) }
  claim cargo.name == old cargo.name and offers.keeps_its_word(old cargo.offers, cargo.offers)
  claim cargo.promise() == standing_promise(old cargo, now)
  claim before Store.save_cargo(_, saved) {
    saved.name == old cargo.name
      and saved.promise() is none
      and standing_promise(old cargo, now) is none
      and offers.keeps_its_word(old cargo.offers, saved.offers)
  }

  has_expired = cargo.expire(now)
  if has_expired { store.save_cargo(cargo) }
  has_expired
}

spec fn has_saved_expiry(cargo: Cargo) -> Bool {
  any Store.save_cargo(_, saved) returned _ {
    saved.name == cargo.name and saved.offers.last()?.status == :expired
  }
}

// Each offer of hers that's left out for its deadline has been saved as expired.
spec fn has_saved_expiries(ship: Name, now: Moment) -> Bool {
  after Store.load_cargo returned cargo {
    cargo.promise()?.ship != ship
      or promise_on(cargo, ship, now) is not none
      or has_saved_expiry(cargo)
  }
}

pub fn find_cargo(store: Store, name: Name) -> Cargo {
  claim if succeeds {
    result.name == name
      and (Store.load_cargo(_, name) returned result
        or (result.offers.is_empty()
          and Store.has_cargo(_, name) returned false
          and is_listed_by_no_ship(name)))
  }

  if store.has_cargo(name) { return store.load_cargo(name) }

  // This needs no ship's lock, since a cargo is first listed only under its own.
  for ship in store.ship_names() {
    if store.load_ship(ship).cargoes.has(name) { fail Problem.lost_cargo(name, ship) }
  }

  Cargo(name)
}

spec fn is_listed_by_no_ship(cargo: Name) -> Bool {
  last Store.ship_names returned names and every name in names {
    any Store.load_ship(_, read) returned ship { read == name and not ship.cargoes.has(cargo) }
  }
}

pub fn cargoes_holding(store: Store, ship: Ship) -> List<Cargo> {
  claim if succeeds { has_read_cargoes(ship) }
  claim if succeeds {
    every Store.load_cargo returned cargo {
      cargo.promise()?.ship != ship.name or result.has(cargo)
    }
  }

  claim if succeeds {
    every cargo in result {
      cargo.promise()?.ship == ship.name
        and ship.cargoes.has(cargo.name)
        and Store.load_cargo returned cargo
    }
  }

  ship.cargoes
    .map(name => store.load_cargo(name))
    .filter(cargo => cargo.promise()?.ship == ship.name)
}

// The cargo's promise, unless its deadline has come.
pub spec fn standing_promise(cargo: Cargo, now: Moment) -> Offer? {
  latest = try cargo.offers.last()
  stands = latest.status is :agreed(_) or (latest.status is :open and now < latest.terms.deadline)
  if stands { latest } else { none }
}

spec fn promise_on(cargo: Cargo, ship: Name, now: Moment) -> Offer? {
  promise = try standing_promise(cargo, now)
  if promise.ship == ship { promise } else { none }
}

spec fn has_read_cargoes(ship: Ship) -> Bool {
  every name in ship.cargoes { Store.load_cargo(_, name) returned _ }
}

pub fn promises_of(store: Store, ship: Ship, now: Moment) -> List<Offer> {
  // Each cargo that she lists is read, and no promise there is left out.
  claim if succeeds { has_read_cargoes(ship) }
  claim if succeeds {
    every Store.load_cargo returned cargo {
      if promise_on(cargo, ship.name, now) is some(promise) { result.has(promise) }
    }
  }

  // Nor is any made up, or kept after its deadline.
  claim if succeeds {
    every promise in result {
      ship.cargoes.has(promise.id.cargo)
        and any Store.load_cargo returned cargo { promise_on(cargo, ship.name, now) == promise }
    }
  }

  claim if succeeds { has_saved_expiries(ship.name, now) }

  var cargoes = cargoes_holding(store, ship)
  spec found = cargoes
  for at, edit cargo in cargoes {
    invariant cargoes.size == found.size
    invariant every i in at..found.size { cargoes[i] == found[i] }
    invariant every i in 0..at { cargoes[i].promise() == promise_on(found[i], ship.name, now) }
    invariant every i in 0..at {
      cargoes[i].promise() is not none or has_saved_expiry(found[i])
    }

    _ = settle(store, edit cargo, now)
  }

  cargoes.filter_map(cargo => cargo.promise())
}

spec fn is_schedule_of(schedule: Schedule, ship: Ship, promises: [Offer], now: Moment) -> Bool {
  if ship.is_late {
    last Schedule.running_late(
      _,
      ship.name,
      ship.position,
      promises,
      time.date(now),
      ship.last_loading,
    ) returned schedule
  } else {
    schedule == Schedule(ship.name, ship.position, promises, time.date(now), ship.needs_position)
  }
}

// The schedule has all the promises that were just found for its ship, and is for the clock's day.
pub spec fn is_whole_schedule(schedule: Schedule) -> Bool {
  last Clock.now returned now
    and last promises_of(_, ship, found_at) returned promises
    and found_at == now
    and is_schedule_of(schedule, ship, promises, now)
}

// Its ship's position and cargoes are also those in her file.
pub spec fn is_filed_schedule(schedule: Schedule) -> Bool {
  is_whole_schedule(schedule)
    and last Store.load_ship returned filed
    and last promises_of(_, ship, _) returned _
    and ship == filed
}

// Like `is_filed_schedule`, but it also has those that were found in the cargoes her file lacks.
pub spec fn is_complete_schedule(schedule: Schedule) -> Bool {
  last Clock.now returned now
    and last Store.load_ship returned ship
    and last promises_of(_, ship, now) returned promises
    and last unlisted_voyages(_, _, ship, now) returned unlisted
    and is_schedule_of(schedule, ship, promises + unlisted, now)
}

pub spec fn is_filed_table(sailing: Table) -> Bool {
  last Store.load_table returned filed and identical(filed, sailing)
}

pub fn load_schedule(store: Store, sailing: Table, name: Name, now: Moment) -> Schedule {
  ship = store.load_ship(name)
  schedule_of(sailing, ship, promises_of(store, ship, now), now)
}

pub fn schedule_of(sailing: Table, ship: Ship, promises: [Offer], now: Moment) -> Schedule {
  claim result.ship == ship.name and result.is_late == ship.is_late

  today = time.date(now)
  if ship.is_late {
    Schedule.running_late(sailing, ship.name, ship.position, promises, today, ship.last_loading)
  } else {
    Schedule(ship.name, ship.position, promises, today, ship.needs_position)
  }
}
