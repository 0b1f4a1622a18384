// Where a ship may be waiting while an offer is open, and whether she could still load in time.
// None of that is asked of a ship that's running late.
import time
import ./honoring { can_go_on, can_honor, follows_agreed_voyage }
import ./names { Name }
import ./offers { Offer, Voyage }
import ./sailing { Call, Table }
import ./schedules { Schedule }

// A port that the ship may have to leave while an offer to load at `load` is still open. `leave_by`
// is none if no day would do, and `promises` are the standing ones that are part of the clash.
pub data LateWait {
  ship: Name,
  port: Name,
  leave_by: time.Date?,
  load: Call,
  promises: List<Offer>,
}

// `start` is the port where she's next free, and `promises` are her upcoming ones.
pub spec fn may_wait_at(start: Name, promises: [Offer], port: Name, voyage: Voyage) -> Bool {
  (port == start and not follows_agreed_voyage(voyage, promises)) or any earlier in promises {
    earlier.terms.voyage.discharge.port == port and may_come_just_before(promises, earlier, voyage)
  }
}

pub spec fn may_come_just_before(promises: [Offer], earlier: Offer, voyage: Voyage) -> Bool {
  earlier.terms.voyage.load.day < voyage.load.day and every other in promises {
    not (other.status is :agreed(_)
      and earlier.terms.voyage.load.day < other.terms.voyage.load.day < voyage.load.day)
  }
}

pub spec fn is_late_wait(
  sailing: Table,
  start: Name,
  promises: [Offer],
  port: Name,
  offer: Offer,
) -> Bool {
  voyage = offer.terms.voyage
  offer.status is :open
    and may_wait_at(start, promises, port, voyage)
    and not sailing.arrives_in_time(Call { port, day: offer.terms.last_day() }, voyage.load)
}

pub spec fn can_wait(sailing: Table, start: Name, promises: [Offer]) -> Bool {
  every offer in promises {
    every port: Name { not is_late_wait(sailing, start, promises, port, offer) }
  }
}

// She was next free at `old_start` with the promises `before`.
pub spec fn adds_no_late_wait(
  sailing: Table,
  old_start: Name,
  before: [Offer],
  start: Name,
  after: [Offer],
) -> Bool {
  every offer in after {
    every port: Name {
      if is_late_wait(sailing, start, after, port, offer) {
        before.has(offer) and is_late_wait(sailing, old_start, before, port, offer)
      }
    }
  }
}

// What `can_wait` means for a customer: whenever they accept, and whichever other offers are taken
// up beside the agreed voyages, the ship can still set out from where those leave her and load in
// time.
pub proof fn no_answer_comes_too_late(
  sailing: Table,
  start: Name,
  promises: [Offer],
  taken: [Offer],
  offer: Offer,
  now: Moment,
) {
  require can_wait(sailing, start, promises), promises.has(offer)
  require offer.status is :open, now < offer.terms.deadline
  require every promise in taken { promises.has(promise) }
  require every promise in promises {
    if promise.status is :agreed(_) { taken.has(promise) }
  }

  spec load = offer.terms.voyage.load
  spec previous = taken
    .filter(promise => promise.terms.voyage.load.day < load.day)
    .max_by(promise => promise.terms.voyage.load.day)
  spec port = previous?.terms.voyage.discharge.port else start
  claim sailing.arrives_in_time(Call { port, day: time.date(now) }, load)

  prove may_wait_at(start, promises, port, offer.terms.voyage)
  prove not is_late_wait(sailing, start, promises, port, offer)
}

// An open offer may be accepted, end or move at any time, so none of those needs a check.
pub proof fn answers_add_no_late_wait(
  sailing: Table,
  start: Name,
  before: [Offer],
  after: [Offer],
) {
  require every promise in before { promise.status is :open or after.has(promise) }
  require every promise in after {
    before.has(promise)
      or (promise.status is :agreed(_) and before.has(Offer { ..promise, status: :open }))
  }

  claim adds_no_late_wait(sailing, start, before, start, after)
}

// Nor do the passing days, though they change where she's next free.
pub proof fn passing_days_add_no_late_wait(
  sailing: Table,
  ship: Name,
  position: Call,
  promises: [Offer],
  earlier: time.Date,
  later: time.Date,
) {
  require earlier <= later

  spec before = Schedule(ship, position, promises, earlier)
  spec after = Schedule(ship, position, promises, later)
  claim if can_honor(sailing, before.free_at(), before.upcoming)
      and can_wait(sailing, before.free_at().port, before.upcoming) {
    can_wait(sailing, after.free_at().port, after.upcoming)
  }

  if not can_honor(sailing, before.free_at(), before.upcoming) { return }
  prove every promise in after.upcoming { before.upcoming.has(promise) }
  if before.upcoming.first_where(promise => promise.terms.voyage.load.day < later) is some(begun) {
    prove before.free_at().day < begun.terms.voyage.discharge.day
    latest = after.last_begun else begun
    prove before.upcoming.has(latest) and after.free_at() == latest.terms.voyage.discharge
    prove every promise in before.upcoming {
      after.upcoming.has(promise) or promise.terms.voyage.load.day <= latest.terms.voyage.load.day
    }

    prove every offer in after.upcoming {
      follows_agreed_voyage(offer.terms.voyage, after.upcoming)
        or may_come_just_before(before.upcoming, latest, offer.terms.voyage)
    }
  } else {
    prove promises.filter(promise => promise.terms.voyage.load.day < later)
      == promises.filter(promise => promise.terms.voyage.load.day < earlier)
    prove after.free_at() == before.free_at()
    prove every promise in before.upcoming { after.upcoming.has(promise) }
  }

  prove every offer in after.upcoming {
    every port: Name {
      if may_wait_at(after.free_at().port, after.upcoming, port, offer.terms.voyage) {
        may_wait_at(before.free_at().port, before.upcoming, port, offer.terms.voyage)
      }
    }
  }
}

// Nor does a postponement, since her voyages keep their order and their ports.
pub proof fn postponing_adds_no_late_wait(
  sailing: Table,
  start: Name,
  held: Offer,
  later: Offer,
  others: [Offer],
) {
  require later.postpones(held), can_go_on(sailing, held, later, others)

  claim adds_no_late_wait(sailing, start, others + [held], start, others + [later])
}

// Fails with the wait that has to end soonest, if there are any.
pub fn refuse_any(waits: [LateWait]) {
  claim succeeds == waits.is_empty()

  if waits.min_by(wait => soonest_first(wait.leave_by)) is some(soonest) { fail soonest }
}

fn soonest_first(day: time.Date?) -> Int { day?.day_number() else Int.min_value() }

// Every open offer is judged from every port, as for a new table or position.
pub fn late_waits(sailing: Table, schedule: Schedule) -> List<LateWait> {
  claim result.is_empty()
    == (schedule.is_late or can_wait(sailing, schedule.free_at().port, schedule.upcoming))

  if schedule.is_late { return [] }
  schedule.upcoming.filter_map(offer => late_wait(sailing, schedule, offer, none))
}

// The promise is judged from every port, and her other offers from any port that it adds.
pub fn added_by_promise(sailing: Table, schedule: Schedule, promise: Offer) -> List<LateWait> {
  spec left = schedule.without(promise.id.cargo).upcoming
  spec start = schedule.free_at().port
  claim result.is_empty()
    == adds_no_late_wait(sailing, start, schedule.upcoming, start, left + [promise])

  after = Schedule { ..schedule, upcoming: schedule.without(promise.id.cargo).upcoming + [promise] }
  after.upcoming.filter_map(offer => late_wait(sailing, after, offer, schedule))
}

// Her other offers are judged from the ports that she's back at in `rest`, which is her schedule
// without the voyage that she gives up.
pub fn added_by_release(sailing: Table, schedule: Schedule, rest: Schedule) -> List<LateWait> {
  spec old_start = schedule.free_at().port
  spec start = rest.free_at().port
  claim result.is_empty()
    == (schedule.is_late
      or adds_no_late_wait(sailing, old_start, schedule.upcoming, start, rest.upcoming))

  if schedule.is_late { return [] }
  rest.upcoming.filter_map(offer => late_wait(sailing, rest, offer, schedule))
}

// Returns the port that she'd have to leave soonest, of those that she can't wait at for this
// offer. For a trade, `before` is her schedule without it, and a wait that she already had doesn't
// count.
fn late_wait(
  sailing: Table,
  schedule: Schedule,
  offer: Offer,
  before: read Schedule?,
) -> LateWait? {
  claim (result is none) == every port: Name {
    if is_late_wait(sailing, schedule.free_at().port, schedule.upcoming, port, offer) {
      before is some(was)
        and was.upcoming.has(offer)
        and is_late_wait(sailing, was.free_at().port, was.upcoming, port, offer)
    }
  }

  if offer.status is not :open { return none }

  (voyage, last_day) = (offer.terms.voyage, offer.terms.last_day())
  var late = waiting_ports(schedule, voyage)
  late.retain(port => not sailing.allows(Call { port, day: last_day }, voyage.load))
  if late.is_empty() { return none }
  if before is some(was) and was.upcoming.has(offer) {
    late = late.difference(waiting_ports(was, voyage))
  }

  ports = late.keys()
  port = try ports.min_by(port => soonest_first(sailing.last_departure(port, voyage.load)))
  var promises = [promise_ending_at(schedule, port, voyage), offer].filter_map(promise => promise)
  if before is some(was) {
    promises.retain(promise => was.upcoming.has(promise) or was.last_begun == promise)
  }

  leave_by = sailing.last_departure(port, voyage.load)
  LateWait { ship: schedule.ship, port, leave_by, load: voyage.load, promises }
}

fn waiting_ports(schedule: Schedule, voyage: Voyage) -> Set<Name> {
  claim every port: Name {
    result.has(port) == may_wait_at(schedule.free_at().port, schedule.upcoming, port, voyage)
  }

  since = last_agreed_loading(schedule.upcoming, voyage)
  var ports = Set<Name>()
  if since is none { _ = ports.add(schedule.free_at().port) }
  for at, promise in schedule.upcoming {
    invariant every port: Name {
      ports.has(port)
        == ((since is none and port == schedule.free_at().port)
          or any earlier in schedule.upcoming[..at] {
            earlier.terms.voyage.discharge.port == port and is_between(since, earlier, voyage)
          })
    }

    if is_between(since, promise, voyage) { _ = ports.add(promise.terms.voyage.discharge.port) }
  }

  ports
}

// The promise that leaves her waiting at this port, unless she's only there by her position.
fn promise_ending_at(schedule: Schedule, port: Name, voyage: Voyage) -> Offer? {
  since = last_agreed_loading(schedule.upcoming, voyage)
  for promise in schedule.upcoming {
    if is_between(since, promise, voyage) and promise.terms.voyage.discharge.port == port {
      return promise
    }
  }

  begun = try schedule.voyage_under_way()
  if begun.terms.voyage.discharge == schedule.free_at() { begun } else { none }
}

// The loading day of the last agreed voyage before this one.
fn last_agreed_loading(promises: [Offer], voyage: Voyage) -> time.Date? {
  claim (result is none) == not follows_agreed_voyage(voyage, promises)
  claim every promise in promises {
    is_between(result, promise, voyage) == may_come_just_before(promises, promise, voyage)
  }

  var latest: time.Date? = none
  for promise in promises {
    if promise.status is :agreed(_) and is_between(latest, promise, voyage) {
      latest = promise.terms.voyage.load.day
    }
  }

  latest
}

fn is_between(since: time.Date?, promise: Offer, voyage: Voyage) -> Bool {
  day = promise.terms.voyage.load.day
  (since else day) <= day < voyage.load.day
}
