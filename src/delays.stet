// Which promises a ship that's running late would miss, and by how much.
import ./offers { Offer }
import ./sailing { Call, Table }

pub type Mark = days_late(Int) | out_of_reach
pub data Miss { promise: Offer, mark: Mark }

// Sails the promises in order from `start`, and returns those that she wouldn't load in time.
pub fn misses(sailing: Table, start: Call, promises: [Offer]) -> List<Miss> {
  var missed = List<Miss>(), from = start
  var days_late: Int? = 0
  for promise in promises.sorted_by(each => each.terms.voyage.load.day) {
    if days_late is some(behind) { days_late = days_late_for(sailing, from, behind, promise) }
    match days_late {
      some(days) => if days > 0 { missed.push(Miss { promise, mark: :days_late(days) }) }
      none => missed.push(Miss { promise, mark: :out_of_reach })
    }

    from = promise.terms.voyage.discharge
  }

  missed
}

// How late she loads if she's free `behind` days after `from`, or none if there's no route. This
// counts in numbers, since a slow enough passage ends after the last date that there is.
fn days_late_for(sailing: Table, from: Call, behind: Int, promise: Offer) -> Int? {
  var sets_out: Int = from.day.day_number() + behind
  if promise.status is :open {
    sets_out = max(sets_out, promise.terms.last_day().day_number())
  }

  load = promise.terms.voyage.load
  passage = try sailing.days(from.port, load.port)
  max(sets_out + passage - load.day.day_number(), 0)
}
