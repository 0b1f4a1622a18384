// What it means for a ship to honor her promises. Only claims use these terms, and they share no
// code with the checks that they describe.
import time
import ./offers { Offer, Voyage }
import ./sailing { Call, Table }

// Every two voyages have to fit, and not just neighbors. An offer between them may lapse, and the
// table needn't make the direct passage as quick as the detour.
pub spec fn can_honor(sailing: Table, start: Call, promises: [Offer]) -> Bool {
  (every promise in promises { can_sail(sailing, start, promise.terms.voyage) })
    and every first in promises {
      every second in promises {
        first == second or can_sail_both(sailing, first.terms.voyage, second.terms.voyage)
      }
    }
}

// What's left of `can_honor` for a ship that's late, wherever she is.
pub spec fn fit_together(sailing: Table, promises: [Offer]) -> Bool {
  every promise in promises { fits_among(sailing, promise, promises) }
}

pub spec fn fits_among(sailing: Table, promise: Offer, promises: [Offer]) -> Bool {
  voyage = promise.terms.voyage
  sailing.arrives_in_time(voyage.load, voyage.discharge) and every other in promises {
    other == promise or can_sail_both(sailing, other.terms.voyage, voyage)
  }
}

pub spec fn can_sail(sailing: Table, start: Call, voyage: Voyage) -> Bool {
  sailing.arrives_in_time(start, voyage.load)
    and sailing.arrives_in_time(voyage.load, voyage.discharge)
}

pub spec fn can_sail_both(sailing: Table, a: Voyage, b: Voyage) -> Bool {
  sailing.arrives_in_time(a.discharge, b.load) or sailing.arrives_in_time(b.discharge, a.load)
}

// The ship can honor her promises in the days that are left.
pub spec fn can_still_honor(
  sailing: Table,
  start: Call,
  promises: [Offer],
  today: time.Date,
) -> Bool {
  can_honor(sailing, start, promises) and every promise in promises {
    is_in_reach(sailing, leaving_today(start, today), promise, promises)
  }
}

// She sets out today from the port where she's free, however long she has been there.
pub spec fn leaving_today(free: Call, today: time.Date) -> Call { Call { ..free, day: today } }

// Only an agreed voyage, and whatever follows it, may rely on her having set out before `now`.
pub spec fn is_in_reach(sailing: Table, now: Call, promise: Offer, promises: [Offer]) -> Bool {
  promise.status is :agreed(_)
    or follows_agreed_voyage(promise.terms.voyage, promises)
    or sailing.arrives_in_time(now, promise.terms.voyage.load)
}

pub spec fn follows_agreed_voyage(voyage: Voyage, promises: [Offer]) -> Bool {
  any promise in promises {
    promise.status is :agreed(_) and promise.terms.voyage.load.day < voyage.load.day
  }
}

// Of the promises that are left, none was in reach from `was_free` and is out of reach from `free`,
// whether she sets out on that day or today.
pub spec fn strands_nothing(
  sailing: Table,
  was_free: Call,
  before: [Offer],
  free: Call,
  left: [Offer],
  today: time.Date,
) -> Bool {
  every promise in left {
    load = promise.terms.voyage.load
    (not sailing.arrives_in_time(was_free, load) or sailing.arrives_in_time(free, load))
      and if is_in_reach(sailing, leaving_today(was_free, today), promise, before) {
        is_in_reach(sailing, leaving_today(free, today), promise, left)
      }
  }
}

// The later voyage can be sailed, and leaves time for each promise that came after `held`.
pub spec fn can_go_on(sailing: Table, held: Offer, later: Offer, others: [Offer]) -> Bool {
  voyage = later.terms.voyage
  sailing.arrives_in_time(voyage.load, voyage.discharge) and every promise in others {
    promise.terms.voyage.load.day < held.terms.voyage.load.day
      or sailing.arrives_in_time(voyage.discharge, promise.terms.voyage.load)
  }
}
