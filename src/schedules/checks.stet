// Whether her schedule allows a new promise, giving up a voyage, a postponement, a table or a
// position.
part of schedules

pub data NeedsPosition { ship: Name }
pub data RunningLate { ship: Name }

// Fails unless the ship can keep this promise along with those that she has made for other cargoes.
pub fn Schedule.check_promise(self, sailing: Table, promise: Offer) {
  spec others = @without(promise.id.cargo)
  claim succeeds
    == (not @is_late
      and not @needs_position
      and others.has_room(sailing, promise.terms.voyage)
      and @can_finish_before(sailing, promise.terms.voyage))
  claim if succeeds and can_honor(sailing, @free_at(), @upcoming) {
    can_honor(sailing, @free_at(), others.upcoming + [promise])
  }

  // The same holds in the days that are left, if what it replaces, if anything, is an open offer.
  claim if succeeds
      and can_still_honor(sailing, @free_at(), @upcoming, @today)
      and every held in @upcoming { held.id.cargo != promise.id.cargo or held.status is :open } {
    can_still_honor(sailing, @free_at(), others.upcoming + [promise], @today)
  }

  if @is_late { fail RunningLate { ship: @ship } }
  if @needs_position { fail NeedsPosition { ship: @ship } }
  if @without(promise.id.cargo).obstacle_to_new_voyage(sailing, promise.terms.voyage)
      is some(obstacle) {
    fail @blocked_by(sailing, obstacle)
  }

  @check_follows_voyage_under_way(sailing, promise.terms.voyage)
}

// Fails with a promise that the ship would no longer reach if she gave up a voyage, which would
// leave her with the schedule `rest`. She could then no longer be taken to have left for that
// voyage, or to be where it ends. A promise that's already out of reach doesn't count, as keeping
// the voyage wouldn't help it. Nothing holds a late ship to a cargo.
pub fn Schedule.check_release(self, sailing: Table, rest: Schedule) {
  require rest.today == @today

  claim succeeds
    == (@is_late
      or strands_nothing(sailing, @free_at(), @upcoming, rest.free_at(), rest.upcoming, @today))

  if @is_late { return }

  for promise in rest.upcoming {
    if rest.obstacle_if_she_leaves_today(sailing, promise) is some(found)
        and @obstacle_if_she_leaves_today(sailing, promise) is none {
      fail @blocked_by(sailing, found)
    }

    load = promise.terms.voyage.load
    if sailing.allows(@free_at(), load) {
      @check_passage(sailing, :promise(promise), rest.free_at(), load)
    }
  }
}

// Whether this agreed voyage is her first, and she'd be late for it unless she has already left.
pub fn Schedule.may_have_sailed_for(self, sailing: Table, voyage: Voyage) -> Bool {
  claim result
    == not (follows_agreed_voyage(voyage, @upcoming)
      or sailing.arrives_in_time(leaving_today(@free_at(), @today), voyage.load))

  not @is_on_her_way_before(voyage) and not sailing.allows(@setting_out_today(), voyage.load)
}

// For a cancellation. Only one as not loaded can come this late.
pub fn Schedule.check_not_over(self, promise: Offer) {
  claim succeeds == (@upcoming.has(promise) or promise.terms.voyage.discharge.day >= @today)

  if @is_over(promise) { fail Refusal.is_over(promise) }
}

// For a postponement. A voyage that's held back is still upcoming after its loading day.
pub fn Schedule.check_not_begun(self, promise: Offer) {
  claim succeeds == (@upcoming.has(promise) or promise.terms.voyage.load.day >= @today)

  if not @upcoming.has(promise) { promise.check_loading_day(@today) }
}

// Fails unless the later voyage can be sailed, and she can go on from it to each promise that came
// after the one that it replaces. It then fails with its mark, if it would have one.
pub fn Schedule.check_postponement(self, sailing: Table, held: Offer, later: Offer) {
  spec others = @without(held.id.cargo).upcoming
  claim succeeds
    == (can_go_on(sailing, held, later, others)
      and (not @is_late or every miss in delays.misses(sailing, @free_at(), others + [later]) {
        miss.promise != later
      }))

  rest = @without(held.id.cargo)
  rest.check_going_on(sailing, held, later)
  if not @is_late { return }

  missed = delays.misses(sailing, @free_at(), rest.upcoming + [later])
  if missed.first_where(miss => miss.promise == later) is some(found) { fail found }
}

fn Schedule.check_going_on(self, sailing: Table, held: Offer, later: Offer) {
  claim succeeds == can_go_on(sailing, held, later, @upcoming)

  voyage = later.terms.voyage
  @check_passage(sailing, :own_dates, voyage.load, voyage.discharge)
  for promise in @upcoming {
    load = promise.terms.voyage.load
    if load.day >= held.terms.voyage.load.day {
      @check_passage(sailing, :promise(promise), voyage.discharge, load)
    }
  }
}

// Fails with a promise that the ship couldn't keep, as after a change of table or position.
pub fn Schedule.check_all(self, sailing: Table) {
  claim succeeds
    == ((@is_late or can_still_honor(sailing, @free_at(), @upcoming, @today))
      and fit_together(sailing, @upcoming)
      and @can_be_free_at(sailing, @free_at()))

  if @obstacle_to_finishing(sailing) is some(found) { fail @blocked_by(sailing, found) }
  for promise in @upcoming {
    obstacle = if @is_late {
      @obstacle_wherever_she_is(sailing, promise)
    } else {
      @obstacle_to_standing_promise(sailing, promise)
    }

    if obstacle is some(found) { fail @blocked_by(sailing, found) }
  }
}

// A trader's report of where the ship is free is believed, unless it contradicts a promise.
pub fn Schedule.with_position(self, sailing: Table, position: Call) -> Schedule {
  claim if succeeds { result.free_at() == position }
  claim if succeeds {
    result == Schedule { ..self, position, needs_position: false, is_late: false }
  }

  claim succeeds
    == (can_still_honor(sailing, position, @upcoming, @today)
      and @can_be_free_at(sailing, position)
      and not @cuts_voyage_short(sailing, position))

  @check_begun_voyage(sailing, position)
  moved = Schedule { ..self, position, needs_position: false, is_late: false }
  moved.check_all(sailing)
  moved
}
