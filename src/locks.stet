// How commands take turns.
//
// Locks are taken in one order, so commands can't deadlock: the desk, then at most one cargo, then
// ships by name. An offer changes only under its ship's lock. So that lock is enough to read her
// schedule, and to expire her offers.
import io
import ./lookup
import ./names { Name }
import ./store { Problem, Store }

// For a command that concerns one ship and no cargo.
pub fn on_ship(store: Store, name: Name) -> List<io.Lock> {
  var locks: List<io.Lock> = [store.lock_desk(shared: true)]
  locks.append(on_ships(store, [name]))
  locks
}

// Read the cargo again after this, since its offer may be expired during the wait for its ship.
pub fn on_cargo_and_ships(store: Store, name: Name, new_ship: Name?) -> List<io.Lock> {
  var locks: List<io.Lock> = [store.lock_desk(shared: true)]
  locks.push(store.lock_cargo(name))
  last_ship = lookup.find_cargo(store, name).offers.last()?.ship
  locks.append(on_ships(store, [last_ship, new_ship].filter_map(ship => ship)))
  locks
}

fn on_ships(store: Store, names: [Name]) -> List<io.Lock> {
  var ordered = names.sorted_by(name => name.text())
  ordered.dedup()
  ordered.map(name => {
    if not store.has_ship(name) { fail Problem.no_such_ship(name) }
    store.lock_ship(name)
  })
}

// Starts a command's turn, once it has its locks, and returns the time by which it's judged.
pub fn begin(store: Store) -> Moment {
  now = Clock.now()
  store.sync()
  now
}
