// What each command locks, reads and saves, and in which order.
import time
import ./names { Name }
import ./sailing { Call, Table }
import ./schedules { Schedule }
import ./store { Problem, Ship, Store }

pub data UnknownPort { port: Name }

pub fn create(store: Store, table_text: Str) {
  _ = Table.parse(table_text)
  store.create(table_text)
}

pub fn add_ship(store: Store, name: Name, position: Call) {
  _desk_lock = store.lock_desk(shared: true)
  check_ports(store.load_table(), [position])
  _ship_lock = store.lock_ship(name)
  if store.has_ship(name) { fail Problem.ship_exists(name) }
  store.save_ship(Ship { name, position })
}

// Locks the whole desk, so that the schedules are all from one moment.
pub fn fleet_schedules(store: Store) -> List<Schedule> {
  _desk_lock = store.lock_desk(shared: false)
  now = begin(store)
  store.ship_names().map(name => schedule_of(store.load_ship(name), now))
}

// Starts a command's turn, once it has its locks, and returns the time by which it's judged.
fn begin(store: Store) -> Moment {
  now = Clock.now()
  store.sync()
  now
}

fn schedule_of(ship: Ship, now: Moment) -> Schedule {
  Schedule(ship.name, ship.position, [], time.date(now))
}

fn check_ports(sailing: Table, calls: [Call]) {
  for call in calls {
    if not sailing.has_port(call.port) { fail UnknownPort { port: call.port } }
  }
}
