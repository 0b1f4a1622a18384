// Where a ship may be waiting while an offer is open, and whether she could still load in time.
import time
import ./names { Name }
import ./offers { Offer, Voyage }
import ./sailing { Call, Table }
import ./schedules { Schedule }

// A port that the ship may have to leave while an offer to load at `load` is still open. `leave_by`
// is none if no day would do, and `promises` are the standing ones that are part of the clash.
pub data LateWait {
  ship: Name,
  port: Name,
  leave_by: time.Date?,
  load: Call,
  promises: List<Offer>,
}

// Fails with the wait that has to end soonest, if there are any.
pub fn refuse_any(waits: [LateWait]) {
  if waits.min_by(wait => soonest_first(wait.leave_by)) is some(soonest) { fail soonest }
}

fn soonest_first(day: time.Date?) -> Int { day?.day_number() else Int.min_value() }

// Every open offer is judged from every port, as for a new table or position.
pub fn late_waits(sailing: Table, schedule: Schedule) -> List<LateWait> {
  schedule.upcoming.filter_map(offer => late_wait(sailing, schedule, offer, none))
}

// The promise is judged from every port, and her other offers from any port that it adds.
pub fn added_by_promise(sailing: Table, schedule: Schedule, promise: Offer) -> List<LateWait> {
  after = Schedule { ..schedule, upcoming: schedule.without(promise.id.cargo).upcoming + [promise] }
  after.upcoming.filter_map(offer => late_wait(sailing, after, offer, schedule))
}

// Her other offers are judged from the ports that she's back at without this cargo.
pub fn added_by_release(sailing: Table, schedule: Schedule, cargo: Name) -> List<LateWait> {
  after = schedule.without(cargo)
  after.upcoming.filter_map(offer => late_wait(sailing, after, offer, schedule))
}

// Returns the port that she'd have to leave soonest, of those that she can't wait at for this
// offer. For a trade, `before` is her schedule without it, and a wait that she already had doesn't
// count.
fn late_wait(
  sailing: Table,
  schedule: Schedule,
  offer: Offer,
  before: read Schedule?,
) -> LateWait? {
  if offer.status is not :open { return none }

  (voyage, last_day) = (offer.terms.voyage, offer.terms.last_day())
  var late = waiting_ports(schedule, voyage)
  late.retain(port => not sailing.allows(Call { port, day: last_day }, voyage.load))
  if late.is_empty() { return none }
  if before is some(was) and was.upcoming.has(offer) {
    late = late.difference(waiting_ports(was, voyage))
  }

  ports = late.keys()
  port = try ports.min_by(port => soonest_first(sailing.last_departure(port, voyage.load)))
  var promises = [promise_ending_at(schedule, port, voyage), offer].filter_map(promise => promise)
  if before is some(was) {
    promises.retain(promise => was.upcoming.has(promise) or was.last_begun == promise)
  }

  leave_by = sailing.last_departure(port, voyage.load)
  LateWait { ship: schedule.ship, port, leave_by, load: voyage.load, promises }
}

fn waiting_ports(schedule: Schedule, voyage: Voyage) -> Set<Name> {
  since = last_agreed_loading(schedule.upcoming, voyage)
  var ports = Set<Name>()
  if since is none { _ = ports.add(schedule.free_at().port) }
  for promise in schedule.upcoming {
    if is_between(since, promise, voyage) { _ = ports.add(promise.terms.voyage.discharge.port) }
  }

  ports
}

// The promise that leaves her waiting at this port, unless she's only there by her position.
fn promise_ending_at(schedule: Schedule, port: Name, voyage: Voyage) -> Offer? {
  since = last_agreed_loading(schedule.upcoming, voyage)
  for promise in schedule.upcoming {
    if is_between(since, promise, voyage) and promise.terms.voyage.discharge.port == port {
      return promise
    }
  }

  begun = try schedule.last_begun
  end = begun.terms.voyage.discharge
  if end == schedule.free_at() and end.day >= schedule.today { begun } else { none }
}

// The loading day of the last agreed voyage before this one.
fn last_agreed_loading(promises: [Offer], voyage: Voyage) -> time.Date? {
  var latest: time.Date? = none
  for promise in promises {
    if promise.status is :agreed(_) and is_between(latest, promise, voyage) {
      latest = promise.terms.voyage.load.day
    }
  }

  latest
}

fn is_between(since: time.Date?, promise: Offer, voyage: Voyage) -> Bool {
  day = promise.terms.voyage.load.day
  (since else day) <= day < voyage.load.day
}
