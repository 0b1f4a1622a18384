// A ship's schedule: what she has promised, and where she's next free. The checks on it are in this
// module's parts, in schedules/.
import time
import ./delays { Miss }
import ./honoring {
  can_go_on, can_honor, can_sail, can_sail_both, can_still_honor, fit_together, fits_among,
  follows_agreed_voyage, is_in_reach, leaving_today, strands_nothing,
}
import ./names { Name }
import ./offers { Offer, Refusal, Voyage }
import ./sailing { Call, Table }

part schedules/checks, schedules/lemmas, schedules/obstacles, schedules/under_way

// A ship's schedule as it stands on one day. A voyage is upcoming until its loading day has passed,
// and for as long after that as it or an earlier one is marked.
pub data Schedule {
  ship: Name,
  today: time.Date,
  position: Call,
  last_begun: Offer?,
  upcoming: List<Offer>,
  needs_position: Bool,
  is_late: Bool = false,
  missed: List<Miss> = [],  // Only a late ship's promises are marked.
}

pub fn Schedule.new(
  ship: Name,
  position: Call,
  promises: [Offer],
  today: time.Date,
  needs_position: Bool = false,
) -> Schedule {
  // No promise is overlooked: each is upcoming, or is over by the time that the ship is free.
  claim every promise in promises {
    result.upcoming.has(promise) or promise.terms.voyage.discharge.day <= result.free_at().day
  }

  claim result.ship == ship and result.position == position and result.today == today
  claim result.needs_position == needs_position and not result.is_late
  claim every promise in result.upcoming {
    promises.has(promise) and promise.terms.voyage.load.day >= today
  }

  claim every promise in promises {
    if promise.terms.voyage.load.day >= today {
      result.upcoming.has(promise)
    } else {
      result.last_begun is some(latest)
        and promise.terms.voyage.discharge.day <= latest.terms.voyage.discharge.day
    }
  }

  claim if result.last_begun is some(latest) {
    promises.has(latest) and latest.terms.voyage.load.day < today
  }

  (last_begun, upcoming) = split_at(today, promises)
  Schedule { ship, today, position, last_begun, upcoming, needs_position }
}

// The voyages that load by `last_loading` have begun. Of the rest, none begins from the first
// that's marked on.
pub fn Schedule.running_late(
  sailing: Table,
  ship: Name,
  position: Call,
  promises: [Offer],
  today: time.Date,
  last_loading: time.Date?,
) -> Schedule {
  claim result.ship == ship and result.position == position and result.today == today
  claim result.is_late
  claim every promise in result.upcoming { promises.has(promise) }
  claim every promise in promises {
    result.upcoming.has(promise) or promise.terms.voyage.discharge.day <= result.free_at().day
  }

  // After its loading day, a voyage is upcoming exactly when it or an earlier one is marked.
  claim every promise in promises {
    result.upcoming.has(promise)
      == (promise.terms.voyage.load.day >= today or any miss in result.missed {
        miss.promise.terms.voyage.load.day <= promise.terms.voyage.load.day
      })
  }

  // Whatever the position and the table, one that's known to have begun stays begun.
  claim if last_loading is some(day) and day < today {
    every promise in result.upcoming { promise.terms.voyage.load.day > day }
  }

  // Only the voyages that are known to have begun say where her marks are counted from. Any other
  // may turn out to be marked, even if its loading day has passed.
  pending = promises.filter(promise => loads_after(promise, last_loading))
  (known_begun, to_sail) = split_at(first_loading(pending, today), promises)
  missed = delays.misses(sailing, next_free(position, known_begun), to_sail)

  // Her voyages then begin as usual, but only up to the first that's marked.
  held_back_from = first_loading(missed.map(miss => miss.promise), today)
  (last_begun, upcoming) = split_at(held_back_from, promises)
  Schedule {
    ship,
    today,
    position,
    last_begun,
    upcoming,
    needs_position: false,
    is_late: true,
    missed,
  }
}

// Takes the voyages that load before `day` to have begun. Returns the last of those, and the rest.
fn split_at(day: time.Date, promises: [Offer]) -> (Offer?, List<Offer>) {
  begun = promises.filter(promise => promise.terms.voyage.load.day < day)
  upcoming = promises.filter(promise => promise.terms.voyage.load.day >= day)
  (begun.max_by(promise => promise.terms.voyage.discharge.day), upcoming)
}

fn loads_after(promise: Offer, day: time.Date?) -> Bool {
  promise.terms.voyage.load.day > (day else return true)
}

// The first day on which one of these promises loads, or `latest` if that's sooner.
fn first_loading(promises: [Offer], latest: time.Date) -> time.Date {
  claim result <= latest and every promise in promises { result <= promise.terms.voyage.load.day }
  claim result == latest or any promise in promises { result == promise.terms.voyage.load.day }

  var first = latest
  for promise in promises {
    if promise.terms.voyage.load.day < first { first = promise.terms.voyage.load.day }
  }

  first
}

// Where and when the ship is free to sail for her upcoming voyages.
pub fn Schedule.free_at(self) -> Call {
  claim result.day >= @position.day
  claim result == @position
    or (result == @last_begun?.terms.voyage.discharge and result.day > @position.day)
  claim if @last_begun is some(begun) { result.day >= begun.terms.voyage.discharge.day }

  next_free(@position, @last_begun)
}

// Where and when she sets out if she leaves today from the port where she's next free.
fn Schedule.setting_out_today(self) -> Call { Call { port: @free_at().port, day: @today } }

fn next_free(position: Call, last_begun: read Offer?) -> Call {
  end = last_begun?.terms.voyage.discharge else return position
  if end.day > position.day { end } else { position }
}

// A voyage that's held back hasn't begun, so it isn't over even after its discharge day.
pub fn Schedule.is_over(self, promise: Offer) -> Bool {
  promise.terms.voyage.discharge.day < @today and not @upcoming.has(promise)
}

pub fn Schedule.without(self, cargo: Name) -> Schedule {
  claim every promise in @upcoming { result.upcoming.has(promise) == (promise.id.cargo != cargo) }
  claim every promise in result.upcoming { @upcoming.has(promise) }
  claim result == Schedule { ..self, upcoming: result.upcoming }

  Schedule { ..self, upcoming: all_but(cargo, @upcoming) }
}

pub fn all_but(cargo: Name, promises: [Offer]) -> List<Offer> {
  claim every promise in promises { result.has(promise) == (promise.id.cargo != cargo) }
  claim every promise in result { promises.has(promise) }

  promises.filter(promise => promise.id.cargo != cargo)
}
