// The commands that aren't trades: what each locks, reads and saves, and in which order.
import time
import ./locks
import ./lookup { LoadedShip }
import ./names { Name }
import ./offers { Offer }
import ./sailing { Call, Table }
import ./schedules { Blocked, Schedule }
import ./store { Problem, Ship, Store }
import ./waiting { LateWait }

// The folder may already have ships and promises, if it's a desk whose table was lost. A ship whose
// file is lost too has to wait for `add_ship`, which needs the table.
pub fn create(store: Store, table_text: Str) {
  sailing = Table.parse(table_text)
  _desk_lock = store.lock_new_desk()
  prepare_fleet(store, sailing, outgoing: none)
  store.save_table(table_text)
}

pub fn replace_table(store: Store, table_text: Str) {
  sailing = Table.parse(table_text)
  _desk_lock = store.lock_desk(shared: false)
  lookup.check_promises_are_listed(store, locks.begin(store))

  // A table that's damaged can still be replaced, and the new one then stands in for it.
  outgoing = lookup.table_for_marks(store, store.ship_names()) catch Problem(_) { copy sailing }
  prepare_fleet(store, sailing, outgoing)
  store.save_table(table_text)
}

// Fails unless every ship passes her checks with the new table, `sailing`. If that replaces an
// `outgoing` one, the voyages that late ships have begun by it are then recorded, so that a slower
// table can't take them back. Without one, the new table says which have begun.
fn prepare_fleet(store: Store, sailing: Table, outgoing: read Table?) {
  claim if succeeds {
    last Store.ship_names returned ships and every ship in ships {
      any Schedule.check_all(schedule, checked) returned _ {
        schedule.ship == ship and identical(checked, sailing)
      }
    }
  }

  claim if succeeds {
    last Store.ship_names returned ships and every ship in ships {
      any waiting.late_waits(checked, schedule) returned found {
        schedule.ship == ship and identical(checked, sailing) and found.is_empty()
      }
    }
  }

  claim before Schedule.check_all(schedule, _) { lookup.matches_her_file(schedule) }
  claim before waiting.late_waits(_, schedule) { lookup.matches_her_file(schedule) }

  now = locks.begin(store)
  for_marks = outgoing else sailing
  ships = store.ship_names()
  var waits = List<LateWait>(), to_record = List<Schedule>()
  for at, name in ships {
    invariant every ship in ships[..at] {
      any Schedule.check_all(schedule, checked) returned _ {
        schedule.ship == ship and identical(checked, sailing)
      }
    }

    invariant not waits.is_empty() or every ship in ships[..at] {
      any waiting.late_waits(checked, schedule) returned found {
        schedule.ship == ship and identical(checked, sailing) and found.is_empty()
      }
    }

    schedule = lookup.by_listed_cargoes(store, for_marks, store.load_ship(name), now).schedule
    schedule.check_all(sailing)
    waits.append(waiting.late_waits(sailing, schedule))
    if schedule.is_late and outgoing is not none { to_record.push(schedule) }
  }

  waiting.refuse_any(waits)
  for schedule in to_record { record_last_loading(store, schedule) }
}

fn record_last_loading(store: Store, schedule: Schedule) {
  ship = store.load_ship(schedule.ship)
  last_loading = last_loading_of(ship, schedule)
  if last_loading != ship.last_loading { store.save_ship(Ship { ..ship, last_loading }) }
}

// This is never earlier than the day on file, even if the clock has been set back.
fn last_loading_of(ship: Ship, schedule: Schedule) -> time.Date? {
  [ship.last_loading, schedule.last_begun?.terms.voyage.load.day].filter_map(day => day).max()
}

pub fn add_ship(store: Store, name: Name, position: Call) -> Schedule {
  _desk_lock = store.lock_desk(shared: true)
  _ship_lock = store.lock_ship(name)
  now = locks.begin(store)
  if store.has_ship(name) { fail Problem.ship_exists(name) }

  // A ship that's added again, after her file was lost, still has her promises.
  ship = Ship { name, position, cargoes: lookup.find_cargoes_of(store, name) }
  save_position(store, ship, position, :position, now)
}

// If her upcoming promises stand in the way, a position is refused, and a delay makes her late.
pub type Report = position | delay

pub fn report_position(store: Store, name: Name, position: Call, report: Report) -> Schedule {
  claim before Store.save_ship(_, saved) { lookup.hides_no_promise(saved) }

  _locks = locks.on_ship(store, name)
  now = locks.begin(store)
  ship = lookup.load_up_to_date_ship(store, lookup.table_for_marks(store, [name]), name, now)
  save_position(store, ship, position, report, now)
}

fn save_position(
  store: Store,
  take ship: Ship,
  position: Call,
  report: Report,
  now: Moment,
) -> Schedule {
  sailing = store.load_table()
  sailing.check_ports([position])
  loaded = lookup.by_listed_cargoes(store, sailing, ship, now)
  reported = match report {
    :position => in_time_at(sailing, loaded, position)
    :delay => in_time_at(sailing, loaded, position) catch Blocked(_) | LateWait(_) {
      late_at(sailing, loaded, position)
    }
  }

  store.save_ship(reported)

  // The new position may let a voyage begin that was held back.
  loaded.schedule_as(sailing, reported)
}

// Returns her file with this position, or fails if it would strand a promise.
fn in_time_at(sailing: Table, loaded: LoadedShip, position: Call) -> Ship {
  moved = loaded.schedule.with_position(sailing, position)
  waiting.refuse_any(waiting.late_waits(sailing, moved))
  Ship { ..loaded.ship, position, needs_position: false, is_late: false, last_loading: none }
}

// Returns her file as a late ship's, or fails if a voyage that has begun rules the position out.
fn late_at(sailing: Table, loaded: LoadedShip, position: Call) -> Ship {
  loaded.schedule.check_begun_voyage(sailing, position)
  last_loading = last_loading_of(loaded.ship, loaded.schedule)
  Ship { ..loaded.ship, position, is_late: true, last_loading }
}

pub fn history(store: Store, name: Name) -> List<Offer> {
  _locks = locks.on_cargo_and_ships(store, name, none)
  now = locks.begin(store)
  var cargo = lookup.find_cargo(store, name)
  _ = lookup.settle(store, edit cargo, now)
  cargo.offers
}

pub fn ship_names(store: Store) -> List<Name> {
  _desk_lock = store.lock_desk(shared: true)
  store.ship_names()
}

// Ends the ship's offers whose deadlines have come, and returns them.
pub fn expire(store: Store, name: Name) -> List<Offer> {
  _locks = locks.on_ship(store, name)
  now = locks.begin(store)
  var cargoes = lookup.cargoes_holding(store, store.load_ship(name)), expired = List<Offer>()
  for edit cargo in cargoes {
    if lookup.settle(store, edit cargo, now) { expired.extend(cargo.offers.last_items(1)) }
  }

  expired
}

pub fn ship_schedule(store: Store, name: Name) -> Schedule {
  _locks = locks.on_ship(store, name)
  now = locks.begin(store)
  sailing = lookup.table_for_marks(store, [name])
  ship = lookup.load_up_to_date_ship(store, sailing, name, now)
  lookup.by_listed_cargoes(store, sailing, ship, now).schedule
}

// Locks the whole desk, so that the schedules are all from one moment.
pub fn fleet_schedules(store: Store) -> List<Schedule> {
  _desk_lock = store.lock_desk(shared: false)
  now = locks.begin(store)
  lookup.check_promises_are_listed(store, now)
  ships = store.ship_names()
  sailing = lookup.table_for_marks(store, ships)
  ships.map(name => lookup.by_listed_cargoes(store, sailing, store.load_ship(name), now).schedule)
}
