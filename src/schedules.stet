// What a ship has promised, and whether she can promise one more voyage.
import time
import ./delays { Miss }
import ./honoring {
  can_go_on, can_honor, can_sail, can_sail_both, can_still_honor, fit_together, fits_among,
  follows_agreed_voyage, is_in_reach, strands_nothing,
}
import ./names { Name }
import ./offers { Offer, Refusal, Voyage }
import ./sailing { Call, Table }

part schedules/lemmas

// A ship's schedule as it stands on one day. A voyage is upcoming until its loading day has passed,
// and for as long after that as it or an earlier one is marked.
pub data Schedule {
  ship: Name,
  today: time.Date,
  position: Call,
  last_begun: Offer?,
  upcoming: List<Offer>,
  needs_position: Bool,
  is_late: Bool = false,
  missed: List<Miss> = [],  // Only a late ship's promises are marked.
}

// A passage that a voyage would need and the table doesn't allow, and what makes it necessary.
pub data Obstacle { cause: Cause, from: Call, to: Call }

pub type Cause = own_dates | position | promise(Offer)

// `sailing_days` is what the table gives for the obstacle's passage, if it has that route.
pub data Blocked { ship: Name, obstacle: Obstacle, sailing_days: Size? }

pub data NeedsPosition { ship: Name }
pub data RunningLate { ship: Name }

pub fn Schedule.new(
  ship: Name,
  position: Call,
  promises: [Offer],
  today: time.Date,
  needs_position: Bool = false,
) -> Schedule {
  // No promise is overlooked: each is upcoming, or is over by the time that the ship is free.
  claim every promise in promises {
    result.upcoming.has(promise) or promise.terms.voyage.discharge.day <= result.free_at().day
  }

  claim result.ship == ship and result.position == position and result.today == today
  claim result.needs_position == needs_position and not result.is_late
  claim every promise in result.upcoming {
    promises.has(promise) and promise.terms.voyage.load.day >= today
  }

  claim every promise in promises {
    if promise.terms.voyage.load.day >= today {
      result.upcoming.has(promise)
    } else {
      result.last_begun is some(latest)
        and promise.terms.voyage.discharge.day <= latest.terms.voyage.discharge.day
    }
  }

  claim if result.last_begun is some(latest) {
    promises.has(latest) and latest.terms.voyage.load.day < today
  }

  begun = promises.filter(promise => promise.terms.voyage.load.day < today)
  upcoming = promises.filter(promise => promise.terms.voyage.load.day >= today)
  last_begun = begun.max_by(promise => promise.terms.voyage.discharge.day)
  Schedule { ship, today, position, last_begun, upcoming, needs_position }
}

// The voyages that load by `last_loading` have begun. Of the rest, none begins from the first
// that's marked on.
pub fn Schedule.running_late(
  sailing: Table,
  ship: Name,
  position: Call,
  promises: [Offer],
  today: time.Date,
  last_loading: time.Date?,
) -> Schedule {
  claim result.ship == ship and result.position == position and result.today == today
  claim result.is_late
  claim every promise in result.upcoming { promises.has(promise) }
  claim every promise in promises {
    result.upcoming.has(promise) or promise.terms.voyage.discharge.day <= result.free_at().day
  }

  // After its loading day, a voyage is upcoming exactly when it or an earlier one is marked.
  claim every promise in promises {
    result.upcoming.has(promise)
      == (promise.terms.voyage.load.day >= today or any miss in result.missed {
        miss.promise.terms.voyage.load.day <= promise.terms.voyage.load.day
      })
  }

  // Whatever the position and the table, one that's known to have begun stays begun.
  claim if last_loading is some(day) and day < today {
    every promise in result.upcoming { promise.terms.voyage.load.day > day }
  }

  pending = promises.filter(promise => loads_after(promise, last_loading))
  reported = Schedule(ship, position, promises, first_loading(pending, today))
  missed = delays.misses(sailing, reported.free_at(), reported.upcoming)
  held_since = first_loading(missed.map(miss => miss.promise), today)
  Schedule { ..Schedule(ship, position, promises, held_since), today, is_late: true, missed }
}

fn loads_after(promise: Offer, day: time.Date?) -> Bool {
  promise.terms.voyage.load.day > (day else return true)
}

// The first day on which one of these promises loads, or `latest` if that's sooner.
fn first_loading(promises: [Offer], latest: time.Date) -> time.Date {
  claim result <= latest and every promise in promises { result <= promise.terms.voyage.load.day }
  claim result == latest or any promise in promises { result == promise.terms.voyage.load.day }

  var first = latest
  for promise in promises {
    if promise.terms.voyage.load.day < first { first = promise.terms.voyage.load.day }
  }

  first
}

// Where and when the ship is free to sail for her upcoming voyages.
pub fn Schedule.free_at(self) -> Call {
  claim result.day >= @position.day
  claim result == @position
    or (result == @last_begun?.terms.voyage.discharge and result.day > @position.day)
  claim if @last_begun is some(begun) { result.day >= begun.terms.voyage.discharge.day }

  @voyage_since_position()?.terms.voyage.discharge else @position
}

fn Schedule.voyage_since_position(self) -> Offer? {
  begun = try @last_begun
  if begun.terms.voyage.discharge.day > @position.day { begun } else { none }
}

// Fails unless the ship can keep this promise along with those that she has made for other cargoes.
pub fn Schedule.check_promise(self, sailing: Table, promise: Offer) {
  spec others = @without(promise.id.cargo)
  claim succeeds
    == (not @is_late
      and not @needs_position
      and others.has_room(sailing, promise.terms.voyage)
      and @can_finish_before(sailing, promise.terms.voyage))
  claim if succeeds and can_honor(sailing, @free_at(), @upcoming) {
    can_honor(sailing, @free_at(), others.upcoming + [promise])
  }

  // The same holds in the days that are left, if what it replaces, if anything, is an open offer.
  claim if succeeds
      and can_still_honor(sailing, @free_at(), @upcoming, @today)
      and every held in @upcoming { held.id.cargo != promise.id.cargo or held.status is :open } {
    can_still_honor(sailing, @free_at(), others.upcoming + [promise], @today)
  }

  if @is_late { fail RunningLate { ship: @ship } }
  if @needs_position { fail NeedsPosition { ship: @ship } }
  if @without(promise.id.cargo).obstacle(sailing, promise.terms.voyage) is some(obstacle) {
    fail @blocked_by(sailing, obstacle)
  }

  // An old copy of her file may have a position that she can't reach from a voyage under way.
  if @last_begun is some(begun) and @obstacle_to_finishing(sailing) is not none {
    @check_passage(
      sailing,
      :promise(begun),
      begun.terms.voyage.discharge,
      promise.terms.voyage.load,
    )
  }
}

// She can go on from a voyage under way by way of where she's next free, or else straight to this
// one.
pub spec fn Schedule.can_finish_before(self, sailing: Table, voyage: Voyage) -> Bool {
  end = @last_begun?.terms.voyage.discharge else return true
  @can_be_free_at(sailing, @free_at()) or sailing.arrives_in_time(end, voyage.load)
}

// For a postponement. A voyage that's held back is still upcoming after its loading day.
pub fn Schedule.check_not_begun(self, promise: Offer) {
  claim succeeds == (@upcoming.has(promise) or promise.terms.voyage.load.day >= @today)

  if not @upcoming.has(promise) { promise.check_loading_day(@today) }
}

// A voyage that's held back hasn't begun, so it isn't over even after its discharge day.
pub fn Schedule.is_over(self, promise: Offer) -> Bool {
  promise.terms.voyage.discharge.day < @today and not @upcoming.has(promise)
}

// For a cancellation. Only one as not loaded can come this late.
pub fn Schedule.check_not_over(self, promise: Offer) {
  claim succeeds == (@upcoming.has(promise) or promise.terms.voyage.discharge.day >= @today)

  if @is_over(promise) { fail Refusal.is_over(promise) }
}

// Fails with a promise that the ship would no longer reach if she gave up a voyage, which would
// leave her with the schedule `rest`. She could then no longer be taken to have left for that
// voyage, or to be where it ends. A promise that's already out of reach doesn't count, as keeping
// the voyage wouldn't help it. Nothing holds a late ship to a cargo.
pub fn Schedule.check_release(self, sailing: Table, rest: Schedule) {
  require rest.today == @today

  claim succeeds
    == (@is_late
      or strands_nothing(sailing, @free_at(), @upcoming, rest.free_at(), rest.upcoming, @today))

  if @is_late { return }

  for promise in rest.upcoming {
    if rest.obstacle_to_reaching(sailing, promise) is some(found)
        and @obstacle_to_reaching(sailing, promise) is none {
      fail @blocked_by(sailing, found)
    }

    load = promise.terms.voyage.load
    if sailing.allows(@free_at(), load) {
      @check_passage(sailing, :promise(promise), rest.free_at(), load)
    }
  }
}

// Fails unless the later voyage can be sailed, and she can go on from it to each promise that came
// after the one that it replaces. It then fails with its mark, if it would have one.
pub fn Schedule.check_postponement(self, sailing: Table, held: Offer, later: Offer) {
  spec others = @without(held.id.cargo).upcoming
  claim succeeds
    == (can_go_on(sailing, held, later, others)
      and (not @is_late or every miss in delays.misses(sailing, @free_at(), others + [later]) {
        miss.promise != later
      }))

  rest = @without(held.id.cargo)
  rest.check_going_on(sailing, held, later)
  if not @is_late { return }

  missed = delays.misses(sailing, @free_at(), rest.upcoming + [later])
  if missed.first_where(miss => miss.promise == later) is some(found) { fail found }
}

fn Schedule.check_going_on(self, sailing: Table, held: Offer, later: Offer) {
  claim succeeds == can_go_on(sailing, held, later, @upcoming)

  voyage = later.terms.voyage
  @check_passage(sailing, :own_dates, voyage.load, voyage.discharge)
  for promise in @upcoming {
    load = promise.terms.voyage.load
    if load.day >= held.terms.voyage.load.day {
      @check_passage(sailing, :promise(promise), voyage.discharge, load)
    }
  }
}

fn Schedule.check_passage(self, sailing: Table, cause: Cause, from: Call, to: Call) {
  claim succeeds == sailing.arrives_in_time(from, to)

  if passage(sailing, cause, from, to) is some(found) { fail @blocked_by(sailing, found) }
}

// Whether this agreed voyage is her first, and she'd be late for it unless she has already left.
pub fn Schedule.may_have_sailed_for(self, sailing: Table, voyage: Voyage) -> Bool {
  claim result
    == not (follows_agreed_voyage(voyage, @upcoming)
      or sailing.arrives_in_time(Call { port: @free_at().port, day: @today }, voyage.load))

  now = Call { port: @free_at().port, day: @today }
  not @is_on_her_way_before(voyage) and not sailing.allows(now, voyage.load)
}

fn Schedule.obstacle_to_reaching(self, sailing: Table, promise: Offer) -> Obstacle? {
  claim (result is none)
    == is_in_reach(sailing, Call { port: @free_at().port, day: @today }, promise, @upcoming)
  claim if result is some(found) {
    found.cause == :promise(promise) and not sailing.arrives_in_time(found.from, found.to)
  }

  voyage = promise.terms.voyage
  if promise.status is :agreed(_) or @is_on_her_way_before(voyage) { return none }
  passage(sailing, :promise(promise), Call { port: @free_at().port, day: @today }, voyage.load)
}

// If she has a voyage under way, there's time to sail it, to discharge, and to go on to `free`.
pub spec fn Schedule.can_be_free_at(self, sailing: Table, free: Call) -> Bool {
  voyage = @last_begun?.terms.voyage else return true
  if voyage.discharge.day < @today { return true }

  port = voyage.discharge.port
  laden = sailing.days(voyage.load.port, port) else return false
  onward = (if free.port == port { 0 } else { sailing.days(port, free.port) }) else return false
  voyage.load.day.day_number() + laden + onward <= free.day.day_number()
    and voyage.discharge.day.day_number() + onward <= free.day.day_number()
}

// Fails with a promise that the ship couldn't keep, as after a change of table or position.
pub fn Schedule.check_all(self, sailing: Table) {
  claim succeeds
    == ((@is_late or can_still_honor(sailing, @free_at(), @upcoming, @today))
      and fit_together(sailing, @upcoming)
      and @can_be_free_at(sailing, @free_at()))

  if @obstacle_to_finishing(sailing) is some(found) { fail @blocked_by(sailing, found) }
  for promise in @upcoming {
    obstacle = if @is_late {
      @misfit(sailing, promise)
    } else {
      @obstacle_to_keeping(sailing, promise)
    }

    if obstacle is some(found) { fail @blocked_by(sailing, found) }
  }
}

// A voyage that's under way may end late only if her position already allows for that.
fn Schedule.obstacle_to_finishing(self, sailing: Table) -> Obstacle? {
  claim (result is none) == @can_be_free_at(sailing, @free_at())

  begun = try @last_begun
  (load, discharge) = (begun.terms.voyage.load, begun.terms.voyage.discharge)
  if discharge.day < @today { return none }

  free = @free_at()
  if free.port == discharge.port { return passage(sailing, :promise(begun), load, free) }

  arrival = sailing.arrival(load, discharge.port)
    else return Obstacle { cause: :promise(begun), from: load, to: discharge }
  end = if arrival.day > discharge.day { arrival } else { discharge }
  passage(sailing, :promise(begun), end, free)
}

// An open offer is judged as a new one would be, but she's taken to have left in time for an agreed
// voyage.
fn Schedule.obstacle_to_keeping(self, sailing: Table, promise: Offer) -> Obstacle? {
  claim (result is none)
    == (can_sail(sailing, @free_at(), promise.terms.voyage)
      and is_in_reach(sailing, Call { port: @free_at().port, day: @today }, promise, @upcoming)
      and every other in @upcoming {
        other == promise or can_sail_both(sailing, other.terms.voyage, promise.terms.voyage)
      })

  voyage = promise.terms.voyage
  start = if promise.status is :agreed(_) { @free_at() } else { @departure(voyage) }
  passage(sailing, :promise(promise), start, voyage.load) else @misfit(sailing, promise)
}

// What keeps a promise from being sailed, or from fitting with her others.
fn Schedule.misfit(self, sailing: Table, promise: Offer) -> Obstacle? {
  claim (result is none) == fits_among(sailing, promise, @upcoming)

  voyage = promise.terms.voyage
  passage(sailing, :promise(promise), voyage.load, voyage.discharge)
    else first_clash(sailing, @upcoming.filter(other => other != promise), voyage)
}

// A trader's report of where the ship is free is believed, unless it contradicts a promise.
pub fn Schedule.with_position(self, sailing: Table, position: Call) -> Schedule {
  claim if succeeds { result.free_at() == position }
  claim if succeeds {
    result == Schedule { ..self, position, needs_position: false, is_late: false }
  }

  claim succeeds
    == (can_still_honor(sailing, position, @upcoming, @today)
      and @can_be_free_at(sailing, position)
      and not @cuts_voyage_short(sailing, position))

  @check_begun_voyage(sailing, position)
  moved = Schedule { ..self, position, needs_position: false, is_late: false }
  moved.check_all(sailing)
  moved
}

// Fails if a voyage that has begun rules the position out, which not even a delay can get past.
pub fn Schedule.check_begun_voyage(self, sailing: Table, position: Call) {
  claim succeeds
    == (@can_be_free_at(sailing, position) and not @cuts_voyage_short(sailing, position))

  // If a table is taken with her free where her schedule has her, she can be reported there.
  claim if position == @free_at() and @can_be_free_at(sailing, position) { succeeds }

  if @last_begun is some(begun) {
    end = begun.terms.voyage.discharge
    needs_passage = end.day >= @today and position.port != end.port
    if position.day < end.day or (needs_passage and not sailing.allows(end, position)) {
      fail @blocked_by(sailing, Obstacle { cause: :promise(begun), from: end, to: position })
    }
  }

  moved = Schedule { ..self, position }
  if moved.obstacle_to_finishing(sailing) is some(found) { fail @blocked_by(sailing, found) }
}

// The position is before the end of a voyage that has begun, or too far from one that's under way.
pub spec fn Schedule.cuts_voyage_short(self, sailing: Table, position: Call) -> Bool {
  end = @last_begun?.terms.voyage.discharge else return false
  if end.day < @today or position.port == end.port { return position.day < end.day }
  not sailing.arrives_in_time(end, position)
}

pub fn Schedule.without(self, cargo: Name) -> Schedule {
  claim every promise in @upcoming { result.upcoming.has(promise) == (promise.id.cargo != cargo) }
  claim every promise in result.upcoming { @upcoming.has(promise) }
  claim result == Schedule { ..self, upcoming: result.upcoming }

  Schedule { ..self, upcoming: all_but(cargo, @upcoming) }
}

pub fn all_but(cargo: Name, promises: [Offer]) -> List<Offer> {
  claim every promise in promises { result.has(promise) == (promise.id.cargo != cargo) }
  claim every promise in result { promises.has(promise) }

  promises.filter(promise => promise.id.cargo != cargo)
}

fn Schedule.blocked_by(self, sailing: Table, obstacle: Obstacle) -> Blocked {
  Blocked {
    ship: @ship,
    obstacle,
    sailing_days: sailing.days(obstacle.from.port, obstacle.to.port),
  }
}

// Returns what keeps the ship from promising this voyage too, or none if nothing does.
fn Schedule.obstacle(self, sailing: Table, voyage: Voyage) -> Obstacle? {
  claim (result is none) == @has_room(sailing, voyage)
  claim if result is none { can_sail(sailing, @free_at(), voyage) }
  claim if result is some(found) { not sailing.arrives_in_time(found.from, found.to) }
  claim if result is some(found) and found.cause is :promise(named) {
    (@upcoming.has(named) and not can_sail_both(sailing, named.terms.voyage, voyage))
      or (@last_begun == named and not can_sail(sailing, named.terms.voyage.discharge, voyage))
  }

  passage(sailing, :own_dates, voyage.load, voyage.discharge)
    else first_clash(sailing, @upcoming, voyage)
    else @approach(sailing, @departure(voyage), voyage)
}

pub spec fn Schedule.has_room(self, sailing: Table, voyage: Voyage) -> Bool {
  can_sail(sailing, @free_at(), voyage)
    and (follows_agreed_voyage(voyage, @upcoming)
      or sailing.arrives_in_time(Call { port: @free_at().port, day: @today }, voyage.load))
    and every promise in @upcoming { can_sail_both(sailing, promise.terms.voyage, voyage) }
}

// A ship that has lain idle can't sail in the days that have gone by. But if she has agreed to an
// earlier voyage, she's taken to have left in time for that.
fn Schedule.departure(self, voyage: Voyage) -> Call {
  claim result.port == @free_at().port
  claim result.day == @free_at().day or (result.day == @today and @today > @free_at().day)
  claim result.day >= @today or follows_agreed_voyage(voyage, @upcoming)

  free = @free_at()
  if free.day >= @today or @is_on_her_way_before(voyage) { return free }
  Call { port: free.port, day: @today }
}

fn Schedule.is_on_her_way_before(self, voyage: Voyage) -> Bool {
  @upcoming.any(promise => {
    promise.status is :agreed(_) and promise.terms.voyage.load.day < voyage.load.day
  })
}

fn Schedule.approach(self, sailing: Table, from: Call, voyage: Voyage) -> Obstacle? {
  cause: Cause = match @last_begun {
    some(begun) if begun.terms.voyage.discharge == from => :promise(begun)
    else => :position
  }

  passage(sailing, cause, from, voyage.load)
}

fn first_clash(sailing: Table, promises: [Offer], voyage: Voyage) -> Obstacle? {
  for promise in promises {
    if clash(sailing, promise, voyage) is some(obstacle) { return obstacle }
  }

  none
}

fn clash(sailing: Table, promise: Offer, voyage: Voyage) -> Obstacle? {
  claim (result is none) == can_sail_both(sailing, promise.terms.voyage, voyage)

  promised = promise.terms.voyage
  if promised.load.day <= voyage.load.day {
    passage(sailing, :promise(promise), promised.discharge, voyage.load)
  } else {
    passage(sailing, :promise(promise), voyage.discharge, promised.load)
  }
}

fn passage(sailing: Table, cause: Cause, from: Call, to: Call) -> Obstacle? {
  if sailing.allows(from, to) { none } else { Obstacle { cause, from, to } }
}
