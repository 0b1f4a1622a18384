// What a trader can ask for a cargo. Whether the ship has room is for her schedule to say.
import time
import ./names { Name }
import ./offers { Cargo, Terms, Voyage }
import ./sailing { Call }

pub type Request =
  | offer(ship: Name, terms: Terms)
  | accept(number: Int)
  | decline(number: Int)
  | counter(number: Int, changes: Changes)
  | substitute(number: Int, ship: Name)

// What a counteroffer leaves out stays as it was.
pub data Changes { load: Call?, discharge: Call?, rate: Text?, deadline: Moment? }

pub table BadDates       | message: Str {
  deadline_passed        | "the deadline has already passed"
  deadline_after_loading | "the deadline is after the loading day"
  discharge_too_early    | "discharge has to be on a later day than loading"
}

// The ship that a request brings in, beside the one that the cargo was last offered on.
pub fn Request.ship(self) -> Name? {
  match self {
    :offer(ship, _) | :substitute(_, ship) => ship
    :accept(_) | :decline(_) | :counter(_, _) => none
  }
}

pub fn Request.apply(self, edit cargo: Cargo, now: Moment) {
  match self {
    :offer(ship, terms) => {
      check_deadline(terms, now)
      cargo.offer(ship, terms)
    }
    :accept(number) => cargo.accept(number, now)
    :decline(number) => cargo.decline(number)
    :counter(number, changes) => {
      terms = changes.applied_to(cargo.promise_numbered(number).terms)
      check_deadline(terms, now)
      cargo.counter(number, terms)
    }
    :substitute(number, ship) => cargo.substitute(number, ship, time.date(now))
  }
}

fn Changes.applied_to(self, terms: Terms) -> Terms {
  Terms {
    customer: terms.customer,
    voyage: voyage_between(@load else terms.voyage.load, @discharge else terms.voyage.discharge),
    rate: @rate else terms.rate,
    deadline: @deadline else terms.deadline,
  }
}

pub fn voyage_between(load: Call, discharge: Call) -> Voyage {
  if discharge.day <= load.day { fail BadDates.discharge_too_early }
  Voyage { load, discharge }
}

fn check_deadline(terms: Terms, now: Moment) {
  if terms.deadline <= now { fail BadDates.deadline_passed }
  if terms.deadline > terms.voyage.load.day.start_of_day() + 24h {
    fail BadDates.deadline_after_loading
  }
}
