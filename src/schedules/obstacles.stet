// Finds the passage that keeps a ship from a voyage, for the checks to refuse it with.
part of schedules

// A passage that a voyage would need and the table doesn't allow, and what makes it necessary.
pub data Obstacle { cause: Cause, from: Call, to: Call }

pub type Cause = own_dates | position | promise(Offer)

// `sailing_days` is what the table gives for the obstacle's passage, if it has that route.
pub data Blocked { ship: Name, obstacle: Obstacle, sailing_days: Size? }

// For a voyage that she hasn't promised yet: its own days, her promises, and the way to its
// loading.
fn Schedule.obstacle_to_new_voyage(self, sailing: Table, voyage: Voyage) -> Obstacle? {
  claim (result is none) == @has_room(sailing, voyage)
  claim if result is none { can_sail(sailing, @free_at(), voyage) }
  claim if result is some(found) { not sailing.arrives_in_time(found.from, found.to) }
  claim if result is some(found) and found.cause is :promise(named) {
    (@upcoming.has(named) and not can_sail_both(sailing, named.terms.voyage, voyage))
      or (@last_begun == named and not can_sail(sailing, named.terms.voyage.discharge, voyage))
  }

  passage(sailing, :own_dates, voyage.load, voyage.discharge)
    else first_clash(sailing, @upcoming, voyage)
    else @obstacle_before_loading(sailing, voyage)
}

pub spec fn Schedule.has_room(self, sailing: Table, voyage: Voyage) -> Bool {
  can_sail(sailing, @free_at(), voyage)
    and (follows_agreed_voyage(voyage, @upcoming)
      or sailing.arrives_in_time(leaving_today(@free_at(), @today), voyage.load))
    and every promise in @upcoming { can_sail_both(sailing, promise.terms.voyage, voyage) }
}

// For a promise that she already has. An open offer is judged as a new one would be, but she's
// taken to have left in time for an agreed voyage.
fn Schedule.obstacle_to_standing_promise(self, sailing: Table, promise: Offer) -> Obstacle? {
  claim (result is none)
    == (can_sail(sailing, @free_at(), promise.terms.voyage)
      and is_in_reach(sailing, leaving_today(@free_at(), @today), promise, @upcoming)
      and every other in @upcoming {
        other == promise or can_sail_both(sailing, other.terms.voyage, promise.terms.voyage)
      })

  voyage = promise.terms.voyage
  start = if promise.status is :agreed(_) { @free_at() } else { @departure(voyage) }
  passage(sailing, :promise(promise), start, voyage.load)
    else @obstacle_wherever_she_is(sailing, promise)
}

// Only a promise's own days and her other promises, which even a late ship has to fit.
fn Schedule.obstacle_wherever_she_is(self, sailing: Table, promise: Offer) -> Obstacle? {
  claim (result is none) == fits_among(sailing, promise, @upcoming)

  voyage = promise.terms.voyage
  passage(sailing, :promise(promise), voyage.load, voyage.discharge)
    else first_clash(sailing, @upcoming.filter(other => other != promise), voyage)
}

// Only the way to an open offer's loading, where no agreed voyage lets her have left before today.
fn Schedule.obstacle_if_she_leaves_today(self, sailing: Table, promise: Offer) -> Obstacle? {
  claim (result is none)
    == is_in_reach(sailing, leaving_today(@free_at(), @today), promise, @upcoming)
  claim if result is some(found) {
    found.cause == :promise(promise) and not sailing.arrives_in_time(found.from, found.to)
  }

  voyage = promise.terms.voyage
  if promise.status is :agreed(_) or @is_on_her_way_before(voyage) { return none }
  passage(sailing, :promise(promise), @setting_out_today(), voyage.load)
}

// Only the way to a new voyage's loading. It's blamed on her last voyage if she sets out straight
// from the end of that, and otherwise on her position.
fn Schedule.obstacle_before_loading(self, sailing: Table, voyage: Voyage) -> Obstacle? {
  from = @departure(voyage)
  cause: Cause = match @last_begun {
    some(begun) if begun.terms.voyage.discharge == from => :promise(begun)
    else => :position
  }

  passage(sailing, cause, from, voyage.load)
}

// A ship that has lain idle can't sail in the days that have gone by. But if she has agreed to an
// earlier voyage, she's taken to have left in time for that.
fn Schedule.departure(self, voyage: Voyage) -> Call {
  claim result.port == @free_at().port
  claim result.day == @free_at().day or (result.day == @today and @today > @free_at().day)
  claim result.day >= @today or follows_agreed_voyage(voyage, @upcoming)

  free = @free_at()
  if free.day >= @today or @is_on_her_way_before(voyage) { return free }
  @setting_out_today()
}

fn Schedule.is_on_her_way_before(self, voyage: Voyage) -> Bool {
  @upcoming.any(promise => {
    promise.status is :agreed(_) and promise.terms.voyage.load.day < voyage.load.day
  })
}

fn first_clash(sailing: Table, promises: [Offer], voyage: Voyage) -> Obstacle? {
  for promise in promises {
    if clash(sailing, promise, voyage) is some(obstacle) { return obstacle }
  }

  none
}

fn clash(sailing: Table, promise: Offer, voyage: Voyage) -> Obstacle? {
  claim (result is none) == can_sail_both(sailing, promise.terms.voyage, voyage)

  promised = promise.terms.voyage
  if promised.load.day <= voyage.load.day {
    passage(sailing, :promise(promise), promised.discharge, voyage.load)
  } else {
    passage(sailing, :promise(promise), voyage.discharge, promised.load)
  }
}

fn passage(sailing: Table, cause: Cause, from: Call, to: Call) -> Obstacle? {
  if sailing.allows(from, to) { none } else { Obstacle { cause, from, to } }
}

fn Schedule.check_passage(self, sailing: Table, cause: Cause, from: Call, to: Call) {
  claim succeeds == sailing.arrives_in_time(from, to)

  if passage(sailing, cause, from, to) is some(found) { fail @blocked_by(sailing, found) }
}

fn Schedule.blocked_by(self, sailing: Table, obstacle: Obstacle) -> Blocked {
  Blocked {
    ship: @ship,
    obstacle,
    sailing_days: sailing.days(obstacle.from.port, obstacle.to.port),
  }
}
