// The files in a desk's folder, and their locks. Each save replaces one whole file, durably.
import io
import json { Json }
import time
import ./names { Name }
import ./offers { Cargo, Offer }
import ./sailing { Call, Table }

// `wait` is how long to wait for each lock.
pub data Store { folder: Path, wait: Duration }

// `cargoes` has every cargo that holds the ship, and may have others. Only a cargo's own file says
// what has been promised for it. She needs a position if she may have sailed for a voyage that was
// then moved off her, canceled or postponed. She's late if her position was recorded by `delay`
// in spite of her promises. Her voyages that load by `last_loading` are then known to have begun.
pub data Ship {
  name: Name,
  position: Call,
  cargoes: List<Name>,
  needs_position: Bool = false,
  is_late: Bool = false,
  last_loading: time.Date? = none,
}

Ship is Json { is_saved = true }

pub type Problem =
  | no_desk
  | desk_exists
  | no_such_ship(Name)
  | ship_exists(Name)
  | busy(what: Text)
  | damaged(file: Text, reason: Text)
  | lost_cargo(cargo: Name, listed_by: Name)
  | unlisted(promise: Offer)

// Makes a desk's folders and locks it. It counts as a desk once its table is saved.
pub fn Store.lock_new_desk(self) -> io.Lock {
  io.make_folders("{@folder}/ships")
  io.make_folders("{@folder}/cargoes")
  lock = @lock("{@folder}/", "the desk")
  if io.exists(@table_path()) { fail Problem.desk_exists }
  lock
}

pub fn Store.save_table(self, text: Str) { io.save(@table_path(), text) }

pub fn Store.load_table(self) -> Table {
  text = io.read_text(@table_path())
  Table.parse(text) catch e { fail Problem.damaged("sailing-days.csv", e.reason) }
}

pub fn Store.ship_names(self) -> List<Name> { names_in("{@folder}/ships") }
pub fn Store.cargo_names(self) -> List<Name> { names_in("{@folder}/cargoes") }

fn names_in(folder: Path) -> List<Name> {
  io.list_names(folder).filter_map(file => Name.read(try file.strip_suffix(".json")))
}

pub fn Store.has_ship(self, name: Name) -> Bool { io.exists(@ship_path(name)) }

pub fn Store.load_ship(self, name: Name) -> Ship {
  claim if succeeds { result.name == name }

  file = "ships/{name}.json"
  saved = io.read(@ship_path(name))
  ship = json.decode_saved<Ship>(saved) catch e { fail Problem.damaged(file, "{e}") }
  if ship.name != name { fail Problem.damaged(file, "it describes {ship.name}") }
  ship
}

pub fn Store.save_ship(self, ship: Ship) {
  io.save(@ship_path(ship.name), "{json.pretty(json.encode(ship))}\n")
}

pub fn Store.has_cargo(self, name: Name) -> Bool { io.exists(@cargo_path(name)) }

pub fn Store.load_cargo(self, name: Name) -> Cargo {
  file = "cargoes/{name}.json"
  saved = io.read(@cargo_path(name))
  cargo = json.decode_saved<Cargo>(saved) catch e { fail Problem.damaged(file, "{e}") }
  if cargo.name != name { fail Problem.damaged(file, "it describes {cargo.name}") }
  cargo
}

// Whether the ship's name is anywhere in the cargo's file, which may be too damaged to load.
pub fn Store.cargo_mentions(self, name: Name, ship: Name) -> Bool {
  io.read(@cargo_path(name)).contains(json.encode(ship.text()))
}

pub fn Store.save_cargo(self, cargo: Cargo) {
  io.save(@cargo_path(cargo.name), "{json.pretty(json.encode(cargo))}\n")
}

// A command that was killed during a save may have left a file that can be read, but that a power
// cut would take back. Call this after locking, before relying on what the files say.
pub fn Store.sync(self) {
  io.sync(@folder)
  io.sync("{@folder}/ships")
  io.sync("{@folder}/cargoes")
}

pub fn Store.lock_desk(self, shared: Bool) -> io.Lock {
  if not io.exists(@table_path()) { fail Problem.no_desk }
  @lock("{@folder}/", "the desk", shared)
}

pub fn Store.lock_cargo(self, name: Name) -> io.Lock {
  @lock("{@folder}/locks/cargoes/{name}/", "the cargo {name}")
}

pub fn Store.lock_ship(self, name: Name) -> io.Lock {
  @lock("{@folder}/locks/ships/{name}/", "the ship {name}")
}

// A lock is an flock on a folder. One on the data file would be lost when a save replaced that, and
// a lock file would belong to the first trader who used it.
fn Store.lock(self, folder: Path, what: Str, shared: Bool = false) -> io.Lock {
  io.make_folders(folder, durable: false)
  io.lock(folder, @wait, shared) catch io.Error { reason: :busy, .. } { fail Problem.busy(what) }
}

fn Store.table_path(self) -> Path { "{@folder}/sailing-days.csv" }
fn Store.ship_path(self, name: Name) -> Path { "{@folder}/ships/{name}.json" }
fn Store.cargo_path(self, name: Name) -> Path { "{@folder}/cargoes/{name}.json" }
