// What a voyage that has begun rules out: a table, a position or a new promise that leaves her too
// little time to finish it.
part of schedules

// A voyage that has begun is under way through its discharge day.
pub fn Schedule.voyage_under_way(self) -> Offer? {
  begun = try @last_begun
  if begun.terms.voyage.discharge.day >= @today { begun } else { none }
}

// For a table or a position. A voyage that's under way may end late only if her position already
// allows for that.
fn Schedule.obstacle_to_finishing(self, sailing: Table) -> Obstacle? {
  claim (result is none) == @can_be_free_at(sailing, @free_at())

  begun = try @voyage_under_way()
  (load, discharge) = (begun.terms.voyage.load, begun.terms.voyage.discharge)
  free = @free_at()
  if free.port == discharge.port { return passage(sailing, :promise(begun), load, free) }

  arrival = sailing.arrival(load, discharge.port)
    else return Obstacle { cause: :promise(begun), from: load, to: discharge }
  end = if arrival.day > discharge.day { arrival } else { discharge }
  passage(sailing, :promise(begun), end, free)
}

// If she has a voyage under way, there's time to sail it, to discharge, and to go on to `free`.
pub spec fn Schedule.can_be_free_at(self, sailing: Table, free: Call) -> Bool {
  voyage = @last_begun?.terms.voyage else return true
  if voyage.discharge.day < @today { return true }

  port = voyage.discharge.port
  laden = sailing.days(voyage.load.port, port) else return false
  onward = (if free.port == port { 0 } else { sailing.days(port, free.port) }) else return false
  voyage.load.day.day_number() + laden + onward <= free.day.day_number()
    and voyage.discharge.day.day_number() + onward <= free.day.day_number()
}

// Fails if a voyage that has begun rules the position out, which not even a delay can get past.
pub fn Schedule.check_begun_voyage(self, sailing: Table, position: Call) {
  claim succeeds
    == (@can_be_free_at(sailing, position) and not @cuts_voyage_short(sailing, position))

  // If a table is taken with her free where her schedule has her, she can be reported there.
  claim if position == @free_at() and @can_be_free_at(sailing, position) { succeeds }

  if @last_begun is some(begun) {
    end = begun.terms.voyage.discharge
    needs_passage = @voyage_under_way() is not none and position.port != end.port
    if position.day < end.day or (needs_passage and not sailing.allows(end, position)) {
      fail @blocked_by(sailing, Obstacle { cause: :promise(begun), from: end, to: position })
    }
  }

  moved = Schedule { ..self, position }
  if moved.obstacle_to_finishing(sailing) is some(found) { fail @blocked_by(sailing, found) }
}

// The position is before the end of a voyage that has begun, or too far from one that's under way.
pub spec fn Schedule.cuts_voyage_short(self, sailing: Table, position: Call) -> Bool {
  end = @last_begun?.terms.voyage.discharge else return false
  if end.day < @today or position.port == end.port { return position.day < end.day }
  not sailing.arrives_in_time(end, position)
}

// For a new promise. An old copy of her file may have a position that she can't reach from a voyage
// under way, and then it isn't enough that the new voyage is in reach from that position.
fn Schedule.check_follows_voyage_under_way(self, sailing: Table, voyage: Voyage) {
  claim succeeds == @can_finish_before(sailing, voyage)

  begun = @voyage_under_way() else return
  if @obstacle_to_finishing(sailing) is none { return }
  @check_passage(sailing, :promise(begun), begun.terms.voyage.discharge, voyage.load)
}

// She can go on from a voyage under way by way of where she's next free, or else straight to this
// one.
pub spec fn Schedule.can_finish_before(self, sailing: Table, voyage: Voyage) -> Bool {
  end = @last_begun?.terms.voyage.discharge else return true
  @can_be_free_at(sailing, @free_at()) or sailing.arrives_in_time(end, voyage.load)
}
