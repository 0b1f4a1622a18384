// Which promises a ship that's running late would miss, and by how much.
import time
import ./offers { Offer }
import ./sailing { Call, Table }

pub type Mark = days_late(Int) | out_of_reach
pub data Miss { promise: Offer, mark: Mark }

// How many days late she loads the promise at `at`, or none from a missing route on.
pub spec fn lateness(sailing: Table, start: Call, ordered: [Offer], at: Int) -> Int? {
  claim if result is some(days) { days >= 0 }

  promise = try ordered.get(at)
  from = if at == 0 { start } else { ordered[at - 1].terms.voyage.discharge }
  behind = if at == 0 { 0 } else { try lateness(sailing, start, ordered, at - 1) }
  free = from.day.day_number() + behind
  sets_out = match promise.status {
    :open => max(free, promise.terms.last_day().day_number())
    :agreed(accepted) => max(free, time.date(accepted).day_number())
    else => free
  }

  arrives = sets_out + try sailing.days(from.port, promise.terms.voyage.load.port)
  due = promise.terms.voyage.load.day.day_number()
  if arrives > due { arrives - due } else { 0 }
}

// What no mark means for a customer: she gets there in time from where she's free before it, and
// can wait for the answer if it's an open offer.
pub proof fn no_mark_means_in_time(sailing: Table, start: Call, ordered: [Offer], at: Int) {
  require 0 <= at < ordered.size, lateness(sailing, start, ordered, at) == 0

  spec from = if at == 0 { start } else { ordered[at - 1].terms.voyage.discharge }
  spec terms = ordered[at].terms
  claim sailing.arrives_in_time(from, terms.voyage.load)
  claim if ordered[at].status is :open {
    sailing.arrives_in_time(Call { ..from, day: terms.last_day() }, terms.voyage.load)
  }
}

// With a mark or without, she can make the day that's shown though she doesn't leave for an agreed
// voyage until it has been accepted.
pub proof fn no_mark_counts_on_leaving_early(
  sailing: Table,
  start: Call,
  ordered: [Offer],
  at: Int,
) {
  require 0 <= at < ordered.size

  spec port = if at == 0 { start.port } else { ordered[at - 1].terms.voyage.discharge.port }
  spec load = ordered[at].terms.voyage.load
  claim if ordered[at].status is :agreed(accepted)
      and lateness(sailing, start, ordered, at) is some(days) {
    sailing.days(port, load.port) is some(passage)
      and time.date(accepted).day_number() + passage <= load.day.day_number() + days
  }
}

pub spec fn Miss.shows(self, promise: Offer, days_late: Int?) -> Bool {
  @promise == promise and match @mark {
    :days_late(days) => days > 0 and days_late == days
    :out_of_reach => days_late is none
  }
}

// Sails the promises in order from `start`, and returns those that she wouldn't load in time.
pub fn misses(sailing: Table, start: Call, promises: [Offer]) -> List<Miss> {
  spec ordered = in_order(promises)
  claim every miss in result { promises.has(miss.promise) }
  claim every miss in result {
    any i in 0..ordered.size { miss.shows(ordered[i], lateness(sailing, start, ordered, i)) }
  }

  claim every i in 0..ordered.size {
    lateness(sailing, start, ordered, i) == 0 or any miss in result { miss.promise == ordered[i] }
  }

  var missed = List<Miss>(), from = start
  var days_late: Int? = 0
  for at, promise in in_order(promises) {
    invariant from == if at == 0 { start } else { ordered[at - 1].terms.voyage.discharge }
    invariant if at == 0 {
      days_late == 0
    } else {
      days_late == lateness(sailing, start, ordered, at - 1)
    }

    invariant every miss in missed {
      any i in 0..at { miss.shows(ordered[i], lateness(sailing, start, ordered, i)) }
    }

    invariant every i in 0..at {
      lateness(sailing, start, ordered, i) == 0 or any miss in missed { miss.promise == ordered[i] }
    }

    if days_late is some(behind) { days_late = days_late_for(sailing, from, behind, promise) }
    match days_late {
      some(days) => if days > 0 { missed.push(Miss { promise, mark: :days_late(days) }) }
      none => missed.push(Miss { promise, mark: :out_of_reach })
    }

    from = promise.terms.voyage.discharge
  }

  missed
}

fn in_order(promises: [Offer]) -> List<Offer> {
  claim is_permutation(result, promises)
  claim every i in 1..result.size {
    result[i - 1].terms.voyage.load.day <= result[i].terms.voyage.load.day
  }

  promises.sorted_by(promise => promise.terms.voyage.load.day)
}

// How late she loads if she's free `behind` days after `from`, or none if there's no route. This
// counts in numbers, since a slow enough passage ends after the last date that there is.
fn days_late_for(sailing: Table, from: Call, behind: Int, promise: Offer) -> Int? {
  var sets_out: Int = from.day.day_number() + behind
  if promise.status is :open {
    sets_out = max(sets_out, promise.terms.last_day().day_number())
  } else if promise.status is :agreed(accepted) {
    sets_out = max(sets_out, time.date(accepted).day_number())
  }

  load = promise.terms.voyage.load
  passage = try sailing.days(from.port, load.port)
  max(sets_out + passage - load.day.day_number(), 0)
}
