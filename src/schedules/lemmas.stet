// What the checks mean for a ship's customers.
part of schedules

// What `can_honor` means for customers: whichever promises are taken up, the ship can sail them in
// order of loading, and reach each one in time from the one before.
pub proof fn nobody_is_let_down(sailing: Table, start: Call, promises: [Offer], taken: [Offer]) {
  require can_honor(sailing, start, promises), every promise in taken { promises.has(promise) }
  require every i in 1..taken.size {
    taken[i - 1] != taken[i]
      and taken[i - 1].terms.voyage.load.day <= taken[i].terms.voyage.load.day
  }

  claim every i, promise in taken {
    can_sail(
      sailing,
      if i == 0 { start } else { taken[i - 1].terms.voyage.discharge },
      promise.terms.voyage,
    )
  }
}

// What `can_still_honor` adds for customers: whichever open offers are taken up beside the agreed
// voyages, the ship needn't have left before today, unless it's for an agreed voyage.
pub proof fn no_offer_needs_days_gone_by(
  sailing: Table,
  start: Call,
  promises: [Offer],
  today: time.Date,
  taken: [Offer],
  first: Offer,
) {
  require can_still_honor(sailing, start, promises, today), promises.has(first)
  require every promise in promises {
    if promise.status is :agreed(_) { taken.has(promise) }
  }

  require every promise in taken { first.terms.voyage.load.day <= promise.terms.voyage.load.day }

  claim first.status is :agreed(_)
    or sailing.arrives_in_time(leaving_today(start, today), first.terms.voyage.load)
}

// Once a voyage has begun, the ship can honor the rest from where it ends.
pub proof fn voyages_that_begin_strand_nothing(
  sailing: Table,
  ship: Name,
  position: Call,
  promises: [Offer],
  earlier: time.Date,
  later: time.Date,
) {
  require earlier <= later

  spec before = Schedule(ship, position, promises, earlier)
  spec after = Schedule(ship, position, promises, later)
  claim if can_honor(sailing, before.free_at(), before.upcoming) {
    can_honor(sailing, after.free_at(), after.upcoming)
  }

  if not can_honor(sailing, before.free_at(), before.upcoming) { return }
  prove every promise in after.upcoming { before.upcoming.has(promise) }
  if before.upcoming.first_where(promise => promise.terms.voyage.load.day < later) is some(begun) {
    prove before.free_at().day < begun.terms.voyage.discharge.day
    prove after.last_begun is some(latest)
      and before.upcoming.has(latest)
      and after.free_at() == latest.terms.voyage.discharge
    prove every promise in after.upcoming {
      can_sail(sailing, after.free_at(), promise.terms.voyage)
    }
  } else {
    prove promises.filter(promise => promise.terms.voyage.load.day < later)
      == promises.filter(promise => promise.terms.voyage.load.day < earlier)
    prove after.free_at() == before.free_at()
  }
}

// Only giving up an agreed voyage needs a check. An open offer may end or move at any time.
pub proof fn losing_open_offers_strands_nothing(
  sailing: Table,
  start: Call,
  before: [Offer],
  left: [Offer],
  today: time.Date,
) {
  require every promise in left { before.has(promise) }
  require every promise in before { promise.status is :open or left.has(promise) }

  claim strands_nothing(sailing, start, before, start, left, today)
  claim if can_still_honor(sailing, start, before, today) {
    can_still_honor(sailing, start, left, today)
  }
}

// What passing `check_release` means for her other customers: a ship that could honor all her
// promises can honor the rest, from wherever she's next free without this cargo.
pub proof fn releasing_strands_nothing(
  sailing: Table,
  ship: Name,
  position: Call,
  promises: [Offer],
  today: time.Date,
  cargo: Name,
) {
  spec before = Schedule(ship, position, promises, today)
  spec rest = Schedule(ship, position, all_but(cargo, promises), today)
  claim if can_still_honor(sailing, before.free_at(), before.upcoming, today)
      and strands_nothing(
        sailing,
        before.free_at(),
        before.upcoming,
        rest.free_at(),
        rest.upcoming,
        today,
      ) {
    can_still_honor(sailing, rest.free_at(), rest.upcoming, today)
  }
}

// A voyage that wasn't loaded neither holds her nor says where she's free once it's canceled, and
// she always counts as having sailed for it.
pub proof fn unloaded_voyage_leaves_her_unplaced(
  sailing: Table,
  ship: Name,
  position: Call,
  promises: [Offer],
  today: time.Date,
  held: Offer,
) {
  require held.terms.voyage.load.day < today

  spec rest = Schedule(ship, position, all_but(held.id.cargo, promises), today)
  claim rest.last_begun != held and not rest.upcoming.has(held)
  claim rest.free_at() == position or any other in promises {
    other.id.cargo != held.id.cargo and rest.free_at() == other.terms.voyage.discharge
  }

  claim Schedule(ship, position, promises, today).may_have_sailed_for(sailing, held.terms.voyage)
}

// What `can_go_on` means for her other customers: a postponement makes no two promises clash, and a
// ship that could honor them all still can.
pub proof fn postponing_strands_nothing(
  sailing: Table,
  start: Call,
  today: time.Date,
  held: Offer,
  later: Offer,
  others: [Offer],
) {
  require later.postpones(held), can_go_on(sailing, held, later, others)

  claim if fit_together(sailing, others + [held]) { fit_together(sailing, others + [later]) }
  claim if can_still_honor(sailing, start, others + [held], today) {
    can_still_honor(sailing, start, others + [later], today)
  }
}
