// What a trader can ask for a cargo. Whether the ship has room is for her schedule to say.
import time
import ./names { Name }
import ./offers { Cargo, Offer, Refusal, Terms, Voyage }
import ./sailing { Call }

pub type Request =
  | offer(ship: Name, terms: Terms)
  | accept(number: Int)
  | decline(number: Int)
  | counter(number: Int, changes: Changes)
  | substitute(number: Int, ship: Name)
  | cancel(number: Int, not_loaded: Bool)
  | postpone(number: Int, loading: time.Date, discharge: time.Date)

// What a counteroffer leaves out stays as it was.
pub data Changes { load: Call?, discharge: Call?, rate: Text?, deadline: Moment? }

pub table BadDates       | message: Str {
  deadline_passed        | "the deadline has already passed"
  deadline_after_loading | "the deadline is after the loading day"
  discharge_too_early    | "discharge has to be on a later day than loading"
  loading_not_later      | "loading has to be on a later day than before"
}

// The ship that a request brings in, beside the one that the cargo was last offered on.
pub fn Request.ship(self) -> Name? {
  match self {
    :offer(ship, _) | :substitute(_, ship) => ship
    :accept(_) | :decline(_) | :counter(_, _) | :cancel(_, _) | :postpone(_, _, _) => none
  }
}

// Returns the offer that it made or changed.
pub fn Request.apply(self, edit cargo: Cargo, now: Moment) -> Offer {
  claim if fails { cargo == old cargo }
  claim cargo.name == old cargo.name and offers.keeps_its_word(old cargo.offers, cargo.offers)
  claim if succeeds { @is_met_by((old cargo).promise(), result, now) }
  claim if succeeds {
    if result.status is :canceled(_) and (old cargo).offers.has(result) {
      cargo == old cargo
    } else {
      cargo.offers.last() == result
    }
  }

  // No promise goes to another ship after its loading day.
  claim if succeeds and (old cargo).promise() is some(was) and cargo.promise() is some(promise) {
    promise.ship == was.ship or time.date(now) <= promise.terms.voyage.load.day
  }

  // An open offer can be accepted or countered exactly when the dates allow it.
  claim if (old cargo).promise() is some(was) and was.status is :open {
    match self {
      :accept(number) => succeeds == (number == was.id.number and now < was.terms.deadline)
      :counter(number, changes) =>
        succeeds == (number == was.id.number and changes.leaves_valid_dates(was.terms, now))
      else => true
    }
  }

  match self {
    :offer(ship, terms) => {
      check_deadline(terms, now)
      cargo.offer(ship, terms)
    }
    :accept(number) => cargo.accept(number, now)
    :decline(number) => cargo.decline(number)
    :counter(number, changes) => {
      terms = changes.applied_to(cargo.promise_numbered(number).terms)
      check_deadline(terms, now)
      cargo.counter(number, terms)
    }
    :substitute(number, ship) => cargo.substitute(number, ship, time.date(now))
    :cancel(number, not_loaded) => {
      offer = cargo.offer_numbered(number)
      if offer.status is :agreed(_) and not not_loaded { offer.check_loading_day(time.date(now)) }
      cargo.cancel(number)
      return cargo.offer_numbered(number)
    }
    :postpone(number, loading, discharge) => {
      offer = cargo.offer_numbered(number)
      if offer.status is not :agreed(_) { fail Refusal.is_not_agreed(offer) }
      cargo.postpone(number, on_later_days(offer.terms.voyage, loading, discharge))
    }
  }

  cargo.offers.last() else panic("a request that succeeds has an offer")
}

// `made` is what the request asks for, given that `before` was the cargo's promise.
pub spec fn Request.is_met_by(self, before: Offer?, made: Offer, now: Moment) -> Bool {
  match self {
    :offer(ship, terms) => before is none
      and made.ship == ship
      and made.terms == terms
      and made.status is :open
      and is_valid_deadline(terms.deadline, terms.voyage.load, now)
    :accept(number) => before is some(was)
      and was.id.number == number
      and made == if was.status is :open { Offer { ..was, status: :agreed(now) } } else { was }
    :decline(number) => before is some(was)
      and was.id.number == number
      and was.status is :open
      and made == Offer { ..was, status: :declined }
    :counter(number, changes) => before is some(was)
      and was.id.number == number
      and was.status is :open
      and made.id.number == number + 1
      and made.ship == was.ship
      and made.status is :open
      and changes.are_all_that_differs(was.terms, made.terms)
    :substitute(number, ship) => before is some(was)
      and was.id.number == number
      and made == Offer { ..was, ship }
    :cancel(number, _) => made.id.number == number
      and made.status is :canceled(at)
      and if before is some(was) and was.id.number == number {
        was == Offer { ..made, status: :agreed(at) }
      }
    :postpone(number, loading, discharge) => before is some(was)
      and was.id.number == number
      and made.postpones(was)
      and made.terms.voyage.load.day == loading
      and made.terms.voyage.discharge.day == discharge
  }
}

// A counteroffer keeps the customer, and each term that it doesn't give.
pub spec fn Changes.are_all_that_differs(self, before: Terms, after: Terms) -> Bool {
  after.customer == before.customer
    and after.voyage.load == (@load else before.voyage.load)
    and after.voyage.discharge == (@discharge else before.voyage.discharge)
    and after.deadline == (@deadline else before.deadline)
    and after.rate == if @rate is none { before.rate } else { @rate }
}

pub spec fn Changes.leaves_valid_dates(self, before: Terms, now: Moment) -> Bool {
  load = @load else before.voyage.load
  load.day < (@discharge else before.voyage.discharge).day
    and is_valid_deadline(@deadline else before.deadline, load, now)
}

pub spec fn is_valid_deadline(deadline: Moment, load: Call, now: Moment) -> Bool {
  now < deadline <= load.day.start_of_day() + 24h
}

fn Changes.applied_to(self, terms: Terms) -> Terms {
  Terms {
    customer: terms.customer,
    voyage: voyage_between(@load else terms.voyage.load, @discharge else terms.voyage.discharge),
    rate: @rate else terms.rate,
    deadline: @deadline else terms.deadline,
  }
}

fn on_later_days(voyage: Voyage, loading: time.Date, discharge: time.Date) -> Voyage {
  if loading <= voyage.load.day { fail BadDates.loading_not_later }
  voyage_between(Call { ..voyage.load, day: loading }, Call { ..voyage.discharge, day: discharge })
}

pub fn voyage_between(load: Call, discharge: Call) -> Voyage {
  if discharge.day <= load.day { fail BadDates.discharge_too_early }
  Voyage { load, discharge }
}

fn check_deadline(terms: Terms, now: Moment) {
  if terms.deadline <= now { fail BadDates.deadline_passed }
  if terms.deadline > terms.voyage.load.day.start_of_day() + 24h {
    fail BadDates.deadline_after_loading
  }
}
