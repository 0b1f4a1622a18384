// The firm offers that are made for a cargo, and how each one ends.
import json { Json }
import time
import ./names { Name }
import ./sailing { Call }

// The ship has to be at the first call to load, and is free again at the second.
pub data Voyage { load: Call, discharge: Call }
  where load.day < discharge.day, "discharge has to be on a later day than loading"

// A cargo's offers are numbered from 1, so that an answer says which terms it's about.
pub data OfferId { cargo: Name, number: Int }

pub OfferId is Shown {
  fn text(self) -> Text { "{@cargo}/{@number}" }
}

pub OfferId is FromText {
  misfit = "must be a cargo and an offer's number, such as crude/1"

  fn read(typed: Str) -> OfferId? {
    (cargo, number) = typed.cut('/')
    OfferId { cargo: try Name.read(cargo), number: try (try number).to_int() }
  }
}

pub data Terms { customer: Text, voyage: Voyage, rate: Text?, deadline: Moment }

// The last day on which the offer can be accepted. A deadline at midnight ends the day before.
pub fn Terms.last_day(self) -> time.Date {
  claim if time.min_millis < @deadline.ms() <= time.max_millis {
    result.start_of_day() < @deadline <= result.start_of_day() + 24h
  }

  time.date(@deadline - 1us)
}

// `at` is always when the customer accepted.
pub type Status =
  | open
  | agreed(at: Moment)
  | expired
  | declined
  | countered
  | canceled(at: Moment)
  | postponed(at: Moment)

// A voyage that's agreed in place of a postponed one keeps that one's deadline and acceptance.
pub data Offer {
  id: OfferId,
  ship: Name,
  terms: Terms,
  status: Status,
  in_place_of: OfferId? = none,
}

// A promise is an offer that holds its ship.
pub fn Offer.is_promise(self) -> Bool {
  claim result == (@status is :open | :agreed(_))

  match @status {
    :open | :agreed(_) => true
    :expired | :declined | :countered | :canceled(_) | :postponed(_) => false
  }
}

// Fails with "the loading day has passed", going by the calendar alone.
// - A substitution and a plain cancellation always ask this, since a late ship may have loaded even
//   a voyage that her schedule holds back.
// - A postponement asks it only if the voyage isn't upcoming, by `Schedule.check_not_begun`.
// - A cancellation as not loaded never asks it, and is limited by `Schedule.check_not_over`.
pub fn Offer.check_loading_day(self, today: time.Date) {
  claim succeeds == (today <= @terms.voyage.load.day)

  if @terms.voyage.load.day < today { fail Refusal.has_loaded(self) }
}

// It's agreed in the other's place, under the next number. It loads later, and only its days
// differ.
pub spec fn Offer.postpones(self, was: Offer) -> Bool {
  (voyage, earlier) = (@terms.voyage, was.terms.voyage)
  was.status is :agreed(_)
    and self == Offer { ..was, id: @id, terms: Terms { ..was.terms, voyage }, in_place_of: was.id }
    and @id.cargo == was.id.cargo
    and @id.number == was.id.number + 1
    and voyage.load.port == earlier.load.port
    and voyage.discharge.port == earlier.discharge.port
    and voyage.load.day > earlier.load.day
}

pub type Refusal =
  | cargo_is_promised(Offer)
  | no_such_offer(OfferId)
  | has_ended(Offer)
  | has_loaded(Offer)
  | is_over(Offer)
  | is_not_agreed(Offer)

pub type Cargo { pub readonly name: Name, pub readonly offers: List<Offer> }
  claim every i, offer in @offers { offer.id.cargo == @name and offer.id.number == i + 1 }

  // A cargo is never promised twice.
  claim every i, offer in @offers {
    if offer.is_promise() { i == @offers.size - 1 }
  }

  // Nothing is agreed at or after its deadline.
  claim every offer in @offers {
    if offer.status is :agreed(at) | :canceled(at) | :postponed(at) { at < offer.terms.deadline }
  }

  // No offer is lost or has its terms changed, and the first outcome stays on record. So an
  // acceptance and an expiry never both win, whatever times they're given.
  claim every method { keeps_its_word(old @offers, @offers) }

pub Cargo is Json { is_saved = true }

pub spec fn keeps_its_word(before: [Offer], after: [Offer]) -> Bool {
  before.size <= after.size and every i, offer in before {
    after[i].terms == offer.terms
      and after[i].in_place_of == offer.in_place_of
      and may_become(offer.status, after[i].status)
      and (offer.status is :open | :agreed(_) or after[i].ship == offer.ship)
  }
}

pub spec fn may_become(before: Status, after: Status) -> Bool {
  before is :open
    or after == before
    or (before is :agreed(at) and (after == :canceled(at) or after == :postponed(at)))
}

pub fn Cargo.new(name: Name) -> Cargo { Cargo { name, offers: [] } }

pub fn Cargo.promise(self) -> Offer? {
  claim every offer in @offers {
    if offer.is_promise() { result == offer }
  }

  claim if result is some(offer) { offer.is_promise() and @offers.last() == offer }

  latest = try @offers.last()
  if latest.is_promise() { latest } else { none }
}

pub fn Cargo.offer(edit self, ship: Name, terms: Terms) {
  claim fails == ((old self).promise() is not none)

  if @promise() is some(promise) { fail Refusal.cargo_is_promised(promise) }
  id = OfferId { cargo: @name, number: @offers.size + 1 }
  @offers.push(Offer { id, ship, terms, status: :open })
}

// Ends the open offer if its deadline has come, and returns whether it did.
pub fn Cargo.expire(edit self, now: Moment) -> Bool {
  claim result
    == ((old self).promise() is some(was) and was.status is :open and was.terms.deadline <= now)
  claim if result { @offers.last()?.status == :expired } else { self == old self }

  promise = @promise() else return false
  if promise.status is not :open or now < promise.terms.deadline { return false }
  @offers[@offers.size - 1].status = :expired
  true
}

// Accepting again changes nothing, so a trader who never saw the answer can safely repeat it.
pub fn Cargo.accept(edit self, number: Int, now: Moment) {
  claim if succeeds { @offers[number - 1].status is :agreed(_) }
  claim every was in old @offers {
    if was.id.number == number and was.status is :open { succeeds == (now < was.terms.deadline) }
  }

  promise = @promise_numbered(number)
  if promise.status is :agreed(_) { return }
  if now >= promise.terms.deadline {
    fail Refusal.has_ended(Offer { ..promise, status: :expired })
  }

  @offers[number - 1].status = :agreed(now)
}

pub fn Cargo.decline(edit self, number: Int) {
  claim if succeeds { @promise() is none }

  promise = @promise_numbered(number)
  if promise.status is not :open { fail Refusal.has_ended(promise) }
  @offers[number - 1].status = :declined
}

// Replaces an open offer with a new one on the same ship.
pub fn Cargo.counter(edit self, number: Int, terms: Terms) {
  claim if fails { self == old self }
  claim if succeeds {
    (old self).promise() is some(was)
      and was.status is :open
      and @promise() is some(promise)
      and promise.id.number == number + 1
      and promise.ship == was.ship
      and promise.terms == terms
  }

  promise = @promise_numbered(number)
  if promise.status is not :open { fail Refusal.has_ended(promise) }
  @offers[number - 1].status = :countered
  @offer(promise.ship, terms)
}

// Moves an open offer or an agreed voyage to another ship. It keeps its number.
pub fn Cargo.substitute(edit self, number: Int, ship: Name, today: time.Date) {
  // Either the whole promise moves, or the original stands.
  claim if fails { self == old self }
  claim if succeeds {
    (old self).promise() is some(was) and @promise() == Offer { ..was, ship }
  }

  claim if (old self).promise() is some(was) and was.id.number == number and was.ship != ship {
    succeeds == (today <= was.terms.voyage.load.day)
  }

  promise = @promise_numbered(number)
  if promise.ship == ship { return }
  promise.check_loading_day(today)
  @offers[number - 1].ship = ship
}

// Canceling again changes nothing, even if the cargo has been offered since.
pub fn Cargo.cancel(edit self, number: Int) {
  claim if fails { self == old self } else { @offers[number - 1].status is :canceled(_) }
  claim succeeds
    == (1 <= number <= old @offers.size
      and (old @offers)[number - 1].status is :agreed(_) | :canceled(_))

  offer = @offer_numbered(number)
  if offer.status is :canceled(_) { return }
  :agreed(at) = offer.status else fail Refusal.is_not_agreed(offer)
  @offers[number - 1].status = :canceled(at)
}

// Replaces an agreed voyage with another that's agreed on the same ship and terms.
pub fn Cargo.postpone(edit self, number: Int, voyage: Voyage) {
  claim if fails { self == old self }
  claim if succeeds {
    (old self).promise() is some(was)
      and was.status is :agreed(at)
      and @offers[number - 1] == Offer { ..was, status: :postponed(at) }
      and @promise()?.in_place_of == was.id
  }

  offer = @offer_numbered(number)
  :agreed(at) = offer.status else fail Refusal.is_not_agreed(offer)
  @offers[number - 1].status = :postponed(at)
  id = OfferId { cargo: @name, number: number + 1 }
  @offers.push(Offer { ..offer, id, terms: Terms { ..offer.terms, voyage }, in_place_of: offer.id })
}

pub fn Cargo.promise_numbered(self, number: Int) -> Offer {
  offer = @offer_numbered(number)
  if not offer.is_promise() { fail Refusal.has_ended(offer) }
  offer
}

pub fn Cargo.offer_numbered(self, number: Int) -> Offer {
  if not (1 <= number <= @offers.size) {
    fail Refusal.no_such_offer(OfferId { cargo: @name, number })
  }

  @offers[number - 1]
}
