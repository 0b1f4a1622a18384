// What each command locks, reads and saves, and in which order.
//
// Locks are taken in one order, so commands can't deadlock: the desk, then at most one cargo, then
// ships by name. An offer changes only under its ship's lock. So that lock is enough to read her
// schedule, and to expire her offers.
//
// A promise is in just one file, its cargo's, so every change to it takes effect in one rename.
import io
import time
import ./names { Name }
import ./offers { Cargo, Offer }
import ./requests { Request }
import ./sailing { Call, Table }
import ./schedules { Blocked, Schedule }
import ./store { Problem, Ship, Store }
import ./waiting { LateWait }

pub data UnknownPort { port: Name }

// The folder may already have ships and promises, if it's a desk whose table was lost. A ship whose
// file is lost too has to wait for `add_ship`, which needs the table.
pub fn create(store: Store, table_text: Str) {
  sailing = Table.parse(table_text)
  _desk_lock = store.lock_new_desk()
  _ = check_fleet(store, sailing, sailing)
  store.save_table(table_text)
}

pub fn replace_table(store: Store, table_text: Str) {
  sailing = Table.parse(table_text)
  _desk_lock = store.lock_desk(shared: false)
  check_promises_are_listed(store, begin(store))

  // A table that's damaged can still be replaced.
  current = table_for_marks(store, store.ship_names()) catch Problem(_) { copy sailing }
  for schedule in check_fleet(store, sailing, current) { record_last_loading(store, schedule) }
  store.save_table(table_text)
}

// This has to come before a new table is saved, or a slower one could mark a voyage that has begun.
fn record_last_loading(store: Store, schedule: Schedule) {
  ship = store.load_ship(schedule.ship)
  last_loading = last_loading_of(ship, schedule)
  if last_loading != ship.last_loading { store.save_ship(Ship { ..ship, last_loading }) }
}

// This is never earlier than the day on file, even if the clock has been set back.
fn last_loading_of(ship: Ship, schedule: Schedule) -> time.Date? {
  [ship.last_loading, schedule.last_begun?.terms.voyage.load.day].filter_map(day => day).max()
}

// Checks every ship with `sailing`, and returns the schedules of those that are late. `current` is
// the table that says which of their voyages have begun.
fn check_fleet(store: Store, sailing: Table, current: Table) -> List<Schedule> {
  claim if succeeds {
    last Store.ship_names returned ships and every ship in ships {
      any Schedule.check_all(schedule, checked) returned _ {
        schedule.ship == ship and identical(checked, sailing)
      }
    }
  }

  claim if succeeds {
    last Store.ship_names returned ships and every ship in ships {
      any waiting.late_waits(checked, schedule) returned found {
        schedule.ship == ship and identical(checked, sailing) and found.is_empty()
      }
    }
  }

  claim before Schedule.check_all(schedule, _) { is_filed_schedule(schedule) }
  claim before waiting.late_waits(_, schedule) { is_filed_schedule(schedule) }

  now = begin(store)
  ships = store.ship_names()
  var late = List<LateWait>(), running_late = List<Schedule>()
  for at, name in ships {
    invariant every ship in ships[..at] {
      any Schedule.check_all(schedule, checked) returned _ {
        schedule.ship == ship and identical(checked, sailing)
      }
    }

    invariant not late.is_empty() or every ship in ships[..at] {
      any waiting.late_waits(checked, schedule) returned found {
        schedule.ship == ship and identical(checked, sailing) and found.is_empty()
      }
    }

    schedule = load_schedule(store, current, name, now)
    schedule.check_all(sailing)
    late.append(waiting.late_waits(sailing, schedule))
    if schedule.is_late { running_late.push(schedule) }
  }

  waiting.refuse_any(late)
  running_late
}

// Fails if a ship's file is lost, or is an old copy, so that it would hide one of her promises.
// Without her file, nothing says whether an old voyage was sailed or held back. This needs the
// whole desk's lock.
fn check_promises_are_listed(store: Store, now: Moment) {
  // The ship of each agreed voyage has a file, however old the voyage is.
  claim if succeeds {
    last Store.cargo_names returned names
      and every name in names { Store.load_cargo(_, name) returned _ }
  }

  claim if succeeds {
    last Store.ship_names returned filed
      and every Store.load_cargo returned cargo {
        if cargo.promise() is some(promise) and promise.status is :agreed(_) {
          filed.has(promise.ship)
        }
      }
  }

  found = store.ship_names()
  ships = Map.of(found, name => (name, store.load_ship(name)))
  prove every name: Name {
    if ships.has(name) { found.has(name) }
  }

  for name in store.cargo_names() {
    promise = store.load_cargo(name).promise() else continue
    is_hidden = match ships.get(promise.ship) {
      some(ship) => not ship.cargoes.has(name)
      none => promise.status is :agreed(_) or promise.terms.voyage.discharge.day >= time.date(now)
    }

    if is_hidden { fail Problem.unlisted(promise) }
  }
}

// Seeks her promises in the cargoes that her file doesn't list, as it may be an old copy. Fails
// with one whose voyage isn't over, and returns the rest. Her own lock is enough for this, since no
// other command can then give her a promise or take one away.
fn unlisted_voyages(store: Store, sailing: Table, ship: Ship, now: Moment) -> List<Offer> {
  // No cargo is passed over, unless its file is damaged and doesn't name her.
  claim if succeeds {
    last Store.cargo_names returned names and every name in names { is_sought(ship, name) }
  }

  // Each promise of hers is listed or returned, and each that's returned is past its discharge day.
  claim if succeeds {
    every Store.load_cargo returned cargo {
      if promise_on(cargo, ship.name, now) is some(promise) {
        ship.cargoes.has(cargo.name) or result.has(promise)
      }
    }
  }

  claim if succeeds {
    every promise in result {
      promise.terms.voyage.discharge.day < time.date(now)
        and any Store.load_cargo returned cargo { promise_on(cargo, ship.name, now) == promise }
    }
  }

  claim if succeeds { has_saved_expiries(ship.name, now) }

  listed = Set.of(ship.cargoes)
  var unlisted = List<Offer>()
  for name in store.cargo_names() {
    invariant every promise in unlisted {
      any Store.load_cargo returned cargo { promise_on(cargo, ship.name, now) == promise }
    }

    if listed.has(name) { continue }
    var cargo = store.load_cargo(name) catch Problem(damage) {
      if store.cargo_mentions(name, ship.name) { fail damage }
      continue
    }

    if cargo.promise()?.ship != ship.name { continue }
    _ = settle(store, edit cargo, now)
    if cargo.promise() is some(promise) { unlisted.push(promise) }
  }

  if unlisted.is_empty() { return [] }
  schedule = schedule_of(sailing, ship, promises_of(store, ship, now) + unlisted, now)
  for promise in unlisted {
    if not schedule.is_over(promise) { fail Problem.unlisted(promise) }
  }

  unlisted
}

spec fn is_sought(ship: Ship, cargo: Name) -> Bool {
  ship.cargoes.has(cargo)
    or Store.load_cargo(_, cargo) returned _
    or (Store.load_cargo(_, cargo) called
      and Store.cargo_mentions(_, cargo, ship.name) returned false)
}

spec fn hides_no_promise(ship: Ship) -> Bool {
  last Clock.now returned now
    and last unlisted_voyages(_, _, searched, now) returned _
    and searched.name == ship.name
    and searched.cargoes == ship.cargoes
}

// Fails if her file lacks a promise whose voyage isn't over.
fn load_current_ship(store: Store, sailing: Table, name: Name, now: Moment) -> Ship {
  ship = store.load_ship(name)
  _ = unlisted_voyages(store, sailing, ship, now)
  ship
}

pub fn add_ship(store: Store, name: Name, position: Call) -> Schedule {
  _desk_lock = store.lock_desk(shared: true)
  _ship_lock = store.lock_ship(name)
  now = begin(store)
  if store.has_ship(name) { fail Problem.ship_exists(name) }

  // A ship that's added again, after her file was lost, still has her promises.
  save_position(
    store,
    Ship { name, position, cargoes: find_cargoes_of(store, name) },
    position,
    now,
  )
}

fn find_cargoes_of(store: Store, ship: Name) -> List<Name> {
  claim if succeeds {
    last Store.cargo_names returned names
      and every name in names { Store.load_cargo(_, name) returned _ }
  }

  claim if succeeds {
    every Store.load_cargo returned cargo {
      cargo.promise()?.ship != ship or result.has(cargo.name)
    }
  }

  store.cargo_names().filter(name => store.load_cargo(name).promise()?.ship == ship)
}

pub fn report_position(store: Store, name: Name, position: Call) -> Schedule {
  claim before Store.save_ship(_, saved) { hides_no_promise(saved) }

  _desk_lock = store.lock_desk(shared: true)
  _ship_locks = lock_ships(store, [name])
  now = begin(store)
  ship = load_current_ship(store, table_for_marks(store, [name]), name, now)
  save_position(store, ship, position, now)
}

// Like `report_position`, but if her upcoming promises stand in the way, she's recorded as late.
pub fn report_delay(store: Store, name: Name, position: Call) -> Schedule {
  claim before Store.save_ship(_, saved) { hides_no_promise(saved) }

  _desk_lock = store.lock_desk(shared: true)
  _ship_locks = lock_ships(store, [name])
  now = begin(store)
  ship = load_current_ship(store, table_for_marks(store, [name]), name, now)
  save_position(store, ship, position, now) catch Blocked(_) | LateWait(_) {
    save_delay(store, ship, position, now)
  }
}

fn save_position(store: Store, ship: Ship, position: Call, now: Moment) -> Schedule {
  sailing = store.load_table()
  check_ports(sailing, [position])
  promises = promises_of(store, ship, now)
  moved = schedule_of(sailing, ship, promises, now).with_position(sailing, position)
  waiting.refuse_any(waiting.late_waits(sailing, moved))
  reported = Ship { ..ship, position, needs_position: false, is_late: false, last_loading: none }
  store.save_ship(reported)

  // This differs from `moved` if a voyage that was held back has now begun.
  schedule_of(sailing, reported, promises, now)
}

fn save_delay(store: Store, ship: Ship, position: Call, now: Moment) -> Schedule {
  sailing = store.load_table()
  promises = promises_of(store, ship, now)
  schedule = schedule_of(sailing, ship, promises, now)
  schedule.check_begun_voyage(sailing, position)
  delayed = Ship { ..ship, position, is_late: true, last_loading: last_loading_of(ship, schedule) }
  store.save_ship(delayed)
  schedule_of(sailing, delayed, promises, now)
}

// Carries out a request, and returns the offer that it made or changed.
pub fn trade(store: Store, name: Name, request: Request) -> Offer {
  // No promise is saved until its ship is reserved, unless it already had that ship and those
  // terms, or it's a postponement that has passed its own check.
  claim before Store.save_cargo(_, saved) {
    if saved.promise() is some(promise) {
      reserve(promise: promise) returned _
        or (last find_cargo returned found
          and found.promise() is some(held)
          and held.ship == promise.ship
          and (held.terms == promise.terms
            or (promise.postpones(held) and is_postponed(held, promise))))
    }
  }

  // Nor is an agreed voyage moved, canceled or postponed until it's safe to release its ship.
  claim before Store.save_cargo(_, saved) {
    if saved.offers.last() is some(latest) and latest.status is not :expired {
      last find_cargo returned found
        and if found.promise() is some(held) and held.status is :agreed(_) and latest != held {
          may_give_up(request, held, saved.promise()) and needs_position_if_sailed(held)
        }
    }
  }

  // After its loading day, no voyage is canceled without the trader's word that it wasn't loaded.
  claim before Store.save_cargo(_, saved) {
    if saved.offers.last() is some(latest) and latest.status is :canceled(_) {
      request is :cancel(_, true)
        or (last Clock.now returned now and time.date(now) <= latest.terms.voyage.load.day)
        or (last find_cargo returned found and found.offers.has(latest))
    }
  }

  // The request is judged by the cargo's file and the clock as they are once it has all its locks.
  claim before Store.lock { Clock.now never called }
  claim before Request.apply {
    after Store.lock returned _ { find_cargo(_, name) returned _ }
  }

  // What's saved is what was asked for, and it keeps the terms and outcomes that were on file.
  claim if succeeds {
    last find_cargo returned found
      and last Clock.now returned now
      and request.is_met_by(standing_promise(found, now), result, now)
      and last Store.save_cargo(_, saved) returned _
      and saved.name == name
      and offers.keeps_its_word(found.offers, saved.offers)
  }

  // What the trader is told is what was saved. A repeated cancellation may be of an earlier offer.
  claim if succeeds {
    last Store.save_cargo(_, saved) returned _
      and (saved.offers.last() == result
        or (result.status is :canceled(_) and saved.offers.has(result)))
  }

  _locks = lock_cargo_and_ships(store, name, request.ship())
  now = begin(store)
  var cargo = find_cargo(store, name)
  _ = settle(store, edit cargo, now)

  was = cargo.promise()
  answer = request.apply(edit cargo, now)
  if was is some(held) and held.status is :agreed(_) and cargo.promise() != held {
    release(store, request, held, cargo.promise(), now)
  } else if cargo.promise() is some(promise) and not holds_same_ship(was, promise) {
    reserve(store, store.load_table(), promise, [], now)
  }

  store.save_cargo(cargo)
  answer
}

// Checks that a ship can give up an agreed voyage, and that whatever takes its place can be kept.
// An open offer needs no such check, since it's never what keeps another promise in reach.
fn release(store: Store, request: Request, held: Offer, successor: Offer?, now: Moment) {
  claim if succeeds {
    may_give_up(request, held, successor) and needs_position_if_sailed(held)
  }

  // A trade that's refused leaves no ship needing a position.
  claim before require_position { may_give_up(request, held, successor) }

  // Both checks compare her schedule with the one that she'll have without this voyage.
  claim before Schedule.check_release(_, _, rest) { is_schedule_without(held, rest) }
  claim before waiting.added_by_release(_, _, rest) { is_schedule_without(held, rest) }

  sailing = store.load_table()
  ship = store.load_ship(held.ship)

  // An old copy of her file doesn't keep a voyage from leaving her.
  stays = successor?.ship == held.ship
  unlisted = if stays { unlisted_voyages(store, sailing, ship, now) } else { List<Offer>() }
  promises = promises_of(store, ship, now)
  schedule = schedule_of(sailing, ship, promises + unlisted, now)
  if request is :cancel(_, true) {
    schedule.check_not_over(held)
  } else {
    schedule.check_not_begun(held)
  }

  has_sailed = schedule.may_have_sailed_for(sailing, held.terms.voyage)
  if stays and successor is some(later) {
    if not schedule.upcoming.has(held) { fail Problem.unlisted(held) }
    schedule.check_postponement(sailing, held, later)
  } else {
    rest = schedule_of(sailing, ship, schedules.all_but(held.id.cargo, promises), now)
    schedule.check_release(sailing, rest)
    left_behind = waiting.added_by_release(sailing, schedule, rest)
    match successor {
      some(moved) => reserve(store, sailing, moved, left_behind, now)
      none => waiting.refuse_any(left_behind)
    }
  }

  if has_sailed { require_position(store, held.ship) }
}

// The voyage hasn't begun, or it's canceled as not loaded and isn't over. And each ship that's
// concerned has passed her checks.
spec fn may_give_up(request: Request, held: Offer, successor: Offer?) -> Bool {
  is_in_time = Schedule.check_not_begun(_, held) returned _
    or (request is :cancel(_, true) and Schedule.check_not_over(_, held) returned _)
  is_in_time and match successor {
    some(later) if later.ship == held.ship => is_postponed(held, later)
    some(moved) => is_released_from(held) and reserve(promise: moved) returned _
    none => is_released_from(held)
  }
}

spec fn is_postponed(held: Offer, later: Offer) -> Bool {
  any Schedule.check_postponement(schedule, _, from, to) returned _ {
    from == held and to == later and schedule.upcoming.has(held)
  }
}

// Its ship has passed the checks without this voyage.
spec fn is_released_from(held: Offer) -> Bool {
  (any Schedule.check_release(schedule, _, _) returned _ { schedule.ship == held.ship })
    and any waiting.added_by_release(_, schedule, _) returned late {
      schedule.ship == held.ship and late.is_empty()
    }
}

// A late ship passes both checks whatever she's left with.
spec fn is_schedule_without(held: Offer, rest: Schedule) -> Bool {
  last promises_of(_, ship, now) returned promises
    and ship.name == held.ship
    and (ship.is_late
      or rest == Schedule(
        ship.name,
        ship.position,
        schedules.all_but(held.id.cargo, promises),
        time.date(now),
        ship.needs_position,
      ))
}

spec fn needs_position_if_sailed(held: Offer) -> Bool {
  any Schedule.may_have_sailed_for(schedule, _, voyage) returned has_sailed {
    schedule.ship == held.ship
      and voyage == held.terms.voyage
      and (not has_sailed or require_position(_, held.ship) returned _)
  }
}

fn holds_same_ship(was: Offer?, promise: Offer) -> Bool {
  was is some(held) and held.id == promise.id and held.ship == promise.ship
}

// Checks that the ship has room, and lists the cargo in her file. That has to come before the
// promise is saved, so that a crash can leave a spare entry but never a promise that she can't
// find. `left_behind` are the late waits that it would add on the ship that it leaves, which are
// reported only if this ship has room.
fn reserve(store: Store, sailing: Table, promise: Offer, left_behind: [LateWait], now: Moment) {
  claim if succeeds { Schedule.check_promise(promise: promise) returned _ }
  claim if succeeds {
    last waiting.added_by_promise(_, _, promise) returned late
      and late.is_empty()
      and left_behind.is_empty()
  }

  claim if succeeds {
    last Store.save_ship(_, saved) returned _
      and saved.name == promise.ship
      and saved.cargoes.has(promise.id.cargo)
  }

  check_ports(sailing, [promise.terms.voyage.load, promise.terms.voyage.discharge])
  ship = store.load_ship(promise.ship)
  unlisted = unlisted_voyages(store, sailing, ship, now)
  promises = promises_of(store, ship, now)
  schedule = schedule_of(sailing, ship, promises + unlisted, now)
  schedule.check_promise(sailing, promise)
  waiting.refuse_any(waiting.added_by_promise(sailing, schedule, promise) + left_behind)

  // Every listed cargo has a file, so a file that's lost can't pass for a ship that's free.
  name = promise.id.cargo
  if not store.has_cargo(name) { store.save_cargo(Cargo(name)) }

  var cargoes = promises.map(held => held.id.cargo)
  cargoes.push_unique(name)
  store.save_ship(Ship { ..ship, cargoes })
}

// This has to come after every check, so that a trade that's refused changes nothing, and before
// the trade is saved, so that a crash can't leave it made with her free to be offered.
fn require_position(store: Store, name: Name) {
  claim if succeeds {
    last Store.save_ship(_, saved) returned _ and saved.name == name and saved.needs_position
  }

  store.save_ship(Ship { ..store.load_ship(name), needs_position: true })
}

pub fn history(store: Store, name: Name) -> List<Offer> {
  _locks = lock_cargo_and_ships(store, name, none)
  now = begin(store)
  var cargo = find_cargo(store, name)
  _ = settle(store, edit cargo, now)
  cargo.offers
}

pub fn ship_names(store: Store) -> List<Name> {
  _desk_lock = store.lock_desk(shared: true)
  store.ship_names()
}

// Ends the ship's offers whose deadlines have come, and returns them.
pub fn expire(store: Store, name: Name) -> List<Offer> {
  _desk_lock = store.lock_desk(shared: true)
  _ship_locks = lock_ships(store, [name])
  now = begin(store)
  var cargoes = cargoes_holding(store, store.load_ship(name)), expired = List<Offer>()
  for edit cargo in cargoes {
    if settle(store, edit cargo, now) { expired.extend(cargo.offers.last_items(1)) }
  }

  expired
}

pub fn ship_schedule(store: Store, name: Name) -> Schedule {
  _desk_lock = store.lock_desk(shared: true)
  _ship_locks = lock_ships(store, [name])
  now = begin(store)
  sailing = table_for_marks(store, [name])
  ship = load_current_ship(store, sailing, name, now)
  schedule_of(sailing, ship, promises_of(store, ship, now), now)
}

// Locks the whole desk, so that the schedules are all from one moment.
pub fn fleet_schedules(store: Store) -> List<Schedule> {
  _desk_lock = store.lock_desk(shared: false)
  now = begin(store)
  check_promises_are_listed(store, now)
  ships = store.ship_names()
  sailing = table_for_marks(store, ships)
  ships.map(name => load_schedule(store, sailing, name, now))
}

// Only a late ship's schedule depends on the table, so others don't wait for it to be read.
fn table_for_marks(store: Store, ships: [Name]) -> Table {
  if ships.any(name => store.load_ship(name).is_late) { store.load_table() } else { Table.empty() }
}

// Read the cargo again after this, since its offer may be expired during the wait for its ship.
fn lock_cargo_and_ships(store: Store, name: Name, new_ship: Name?) -> List<io.Lock> {
  var locks: List<io.Lock> = [store.lock_desk(shared: true)]
  locks.push(store.lock_cargo(name))
  last_ship = find_cargo(store, name).offers.last()?.ship
  locks.append(lock_ships(store, [last_ship, new_ship].filter_map(ship => ship)))
  locks
}

fn lock_ships(store: Store, names: [Name]) -> List<io.Lock> {
  var ordered = names.sorted_by(name => name.text())
  ordered.dedup()
  ordered.map(name => {
    if not store.has_ship(name) { fail Problem.no_such_ship(name) }
    store.lock_ship(name)
  })
}

// Starts a command's turn, once it has its locks, and returns the time by which it's judged.
fn begin(store: Store) -> Moment {
  now = Clock.now()
  store.sync()
  now
}

// An expiry is saved before anything relies on it. Otherwise, setting the clock back would revive
// an offer whose ship had been promised to someone else.
fn settle(store: Store, edit cargo: Cargo, now: Moment) -> Bool {
  claim if succeeds and cargo != old cargo { has_saved_expiry(old cargo) }
  claim cargo.name == old cargo.name and offers.keeps_its_word(old cargo.offers, cargo.offers)
  claim cargo.promise() == standing_promise(old cargo, now)
  claim before Store.save_cargo(_, saved) {
    saved.name == old cargo.name
      and saved.promise() is none
      and standing_promise(old cargo, now) is none
      and offers.keeps_its_word(old cargo.offers, saved.offers)
  }

  has_expired = cargo.expire(now)
  if has_expired { store.save_cargo(cargo) }
  has_expired
}

spec fn has_saved_expiry(cargo: Cargo) -> Bool {
  any Store.save_cargo(_, saved) returned _ {
    saved.name == cargo.name and saved.offers.last()?.status == :expired
  }
}

// Each offer of hers that's left out for its deadline has been saved as expired.
spec fn has_saved_expiries(ship: Name, now: Moment) -> Bool {
  after Store.load_cargo returned cargo {
    cargo.promise()?.ship != ship
      or promise_on(cargo, ship, now) is not none
      or has_saved_expiry(cargo)
  }
}

fn find_cargo(store: Store, name: Name) -> Cargo {
  claim if succeeds {
    result.name == name
      and (Store.load_cargo(_, name) returned result
        or (result.offers.is_empty()
          and Store.has_cargo(_, name) returned false
          and is_listed_by_no_ship(name)))
  }

  if store.has_cargo(name) { return store.load_cargo(name) }

  // This needs no ship's lock, since a cargo is first listed only under its own.
  for ship in store.ship_names() {
    if store.load_ship(ship).cargoes.has(name) { fail Problem.lost_cargo(name, ship) }
  }

  Cargo(name)
}

spec fn is_listed_by_no_ship(cargo: Name) -> Bool {
  last Store.ship_names returned names and every name in names {
    any Store.load_ship(_, read) returned ship { read == name and not ship.cargoes.has(cargo) }
  }
}

fn cargoes_holding(store: Store, ship: Ship) -> List<Cargo> {
  claim if succeeds { has_read_cargoes(ship) }
  claim if succeeds {
    every Store.load_cargo returned cargo {
      cargo.promise()?.ship != ship.name or result.has(cargo)
    }
  }

  claim if succeeds {
    every cargo in result {
      cargo.promise()?.ship == ship.name
        and ship.cargoes.has(cargo.name)
        and Store.load_cargo returned cargo
    }
  }

  ship.cargoes
    .map(name => store.load_cargo(name))
    .filter(cargo => cargo.promise()?.ship == ship.name)
}

// The cargo's promise, unless its deadline has come.
spec fn standing_promise(cargo: Cargo, now: Moment) -> Offer? {
  latest = try cargo.offers.last()
  stands = latest.status is :agreed(_) or (latest.status is :open and now < latest.terms.deadline)
  if stands { latest } else { none }
}

spec fn promise_on(cargo: Cargo, ship: Name, now: Moment) -> Offer? {
  promise = try standing_promise(cargo, now)
  if promise.ship == ship { promise } else { none }
}

spec fn has_read_cargoes(ship: Ship) -> Bool {
  every name in ship.cargoes { Store.load_cargo(_, name) returned _ }
}

fn promises_of(store: Store, ship: Ship, now: Moment) -> List<Offer> {
  // Each cargo that she lists is read, and no promise there is left out.
  claim if succeeds { has_read_cargoes(ship) }
  claim if succeeds {
    every Store.load_cargo returned cargo {
      if promise_on(cargo, ship.name, now) is some(promise) { result.has(promise) }
    }
  }

  // Nor is any made up, or kept after its deadline.
  claim if succeeds {
    every promise in result {
      ship.cargoes.has(promise.id.cargo)
        and any Store.load_cargo returned cargo { promise_on(cargo, ship.name, now) == promise }
    }
  }

  claim if succeeds { has_saved_expiries(ship.name, now) }

  var cargoes = cargoes_holding(store, ship)
  spec found = cargoes
  for at, edit cargo in cargoes {
    invariant cargoes.size == found.size
    invariant every i in at..found.size { cargoes[i] == found[i] }
    invariant every i in 0..at { cargoes[i].promise() == promise_on(found[i], ship.name, now) }
    invariant every i in 0..at {
      cargoes[i].promise() is not none or has_saved_expiry(found[i])
    }

    _ = settle(store, edit cargo, now)
  }

  cargoes.filter_map(cargo => cargo.promise())
}

spec fn is_schedule_of(schedule: Schedule, ship: Ship, promises: [Offer], now: Moment) -> Bool {
  if ship.is_late {
    last Schedule.running_late(
      _,
      ship.name,
      ship.position,
      promises,
      time.date(now),
      ship.last_loading,
    ) returned schedule
  } else {
    schedule == Schedule(ship.name, ship.position, promises, time.date(now), ship.needs_position)
  }
}

// The schedule has all the promises that were just found for its ship, and is for the clock's day.
pub spec fn is_whole_schedule(schedule: Schedule) -> Bool {
  last Clock.now returned now
    and last promises_of(_, ship, found_at) returned promises
    and found_at == now
    and is_schedule_of(schedule, ship, promises, now)
}

// Its ship's position and cargoes are also those in her file.
pub spec fn is_filed_schedule(schedule: Schedule) -> Bool {
  is_whole_schedule(schedule)
    and last Store.load_ship returned filed
    and last promises_of(_, ship, _) returned _
    and ship == filed
}

// Like `is_filed_schedule`, but it also has those that were found in the cargoes her file lacks.
pub spec fn is_complete_schedule(schedule: Schedule) -> Bool {
  last Clock.now returned now
    and last Store.load_ship returned ship
    and last promises_of(_, ship, now) returned promises
    and last unlisted_voyages(_, _, ship, now) returned unlisted
    and is_schedule_of(schedule, ship, promises + unlisted, now)
}

pub spec fn is_filed_table(sailing: Table) -> Bool {
  last Store.load_table returned filed and identical(filed, sailing)
}

fn load_schedule(store: Store, sailing: Table, name: Name, now: Moment) -> Schedule {
  ship = store.load_ship(name)
  schedule_of(sailing, ship, promises_of(store, ship, now), now)
}

fn schedule_of(sailing: Table, ship: Ship, promises: [Offer], now: Moment) -> Schedule {
  claim result.ship == ship.name and result.is_late == ship.is_late

  today = time.date(now)
  if ship.is_late {
    Schedule.running_late(sailing, ship.name, ship.position, promises, today, ship.last_loading)
  } else {
    Schedule(ship.name, ship.position, promises, today, ship.needs_position)
  }
}

fn check_ports(sailing: Table, calls: [Call]) {
  for call in calls {
    if not sailing.has_port(call.port) { fail UnknownPort { port: call.port } }
  }
}
