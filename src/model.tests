// A slow, plain desk for the tests to compare the program with. It shares none of the program's
// code. Ships, cargoes, ports and days are numbers, and each ship starts at port 0 on day 1.

pub data Trip { from: Int, load: Int, to: Int, discharge: Int }

// An open deal lapses once the day `due` is over.
pub data Deal {
  cargo: Int,
  number: Int,
  ship: Int,
  trip: Trip,
  due: Int,
  customer: Text = "Acme",
  rate: Text? = none,
  state: State = :open,
}

pub type State = open | agreed | expired | declined | replaced

pub data Model {
  today: Int = 1,
  deals: List<Deal> = [],
  positions: [(Int, Int); 2] = [(0, 1), (0, 1)],            // each ship's port and day
  days: [[Int; 3]; 3] = [[0, 2, 9], [2, 0, 3], [9, 3, 0]],  // ports a, b and c of samples.tests
  needs_position: [Bool; 2] = [false, false],
}

fn Model.comes_before(self, first: Trip, second: Trip) -> Bool {
  first.discharge + @days[first.to][second.from] <= second.load
}

pub fn Deal.is_live(self) -> Bool { @state is :open | :agreed }

fn Model.has_room(self, deal: Deal, has_left: Bool = false) -> Bool {
  trip = deal.trip
  var (port, free) = @positions[deal.ship]
  var is_idle = not has_left
  for other in @deals.sorted_by(each => each.trip.load) {
    if not other.is_live() or other.ship != deal.ship or other.cargo == deal.cargo { continue }
    if other.trip.load < @today {
      if other.trip.discharge > free { (port, free) = (other.trip.to, other.trip.discharge) }
    } else if @comes_before(other.trip, trip) {
      if other.state is :agreed { is_idle = false }
    } else if not @comes_before(trip, other.trip) {
      return false
    }
  }

  if is_idle { free = max(free, @today) }
  free + @days[port][trip.from] <= trip.load
    and trip.load + @days[trip.from][trip.to] <= trip.discharge
}

// Each open offer could be made anew today, and the ship has left in time for each agreed voyage.
fn Model.strands_nothing(self, ship: Int) -> Bool {
  @deals.filter(deal => deal.ship == ship and deal.is_live()).all(deal => {
    if deal.trip.load < @today { return @ends_in_time(deal) }
    @has_room(deal, has_left: deal.state is :agreed)
  })
}

// A voyage that has begun is over, or ends by its own day, or by what her later position allows.
fn Model.ends_in_time(self, deal: Deal) -> Bool {
  trip = deal.trip
  if trip.discharge < @today { return true }

  (port, free) = @positions[deal.ship]
  ends = max(trip.discharge, trip.load + @days[trip.from][trip.to])
  if free < trip.discharge { return ends == trip.discharge }
  if port == trip.to { ends <= free } else { ends + @days[trip.to][port] <= free }
}

// Each of these returns whether the desk should agree to the request.
pub fn Model.offer(
  edit self,
  cargo: Int,
  ship: Int,
  trip: Trip,
  due: Int,
  customer: Str = "Acme",
  rate: Text? = none,
) -> Bool {
  earlier = @deals.filter(deal => deal.cargo == cargo)
  made = Deal { cargo, number: earlier.size + 1, ship, trip, due, customer, rate }
  if earlier.any(deal => deal.is_live()) or not @has_room(made) { return false }
  @take_trade(Model { ..self, deals: @deals + [made] }, ship)
}

// The trade gives `ship` a promise. It isn't held up by a wait that was too long before it.
fn Model.take_trade(edit self, changed: Model, ship: Int) -> Bool {
  if @needs_position[ship] or not @late_waits().has_all(changed.late_waits()) { return false }
  self = changed
  true
}

// `changed` is the deal at `at`, with whichever terms the counteroffer gives.
pub fn Model.counter(edit self, at: Int, changed: Deal) -> Bool {
  made = Deal { ..changed, number: changed.number + 1 }
  if made.state is not :open or @has_bad_dates(made) or not @has_room(made) { return false }

  var changed_desk = copy self
  changed_desk.deals[at].state = :replaced
  changed_desk.deals.push(made)
  @take_trade(changed_desk, made.ship)
}

pub fn Model.has_bad_dates(self, deal: Deal) -> Bool {
  not (@today <= deal.due <= deal.trip.load < deal.trip.discharge)
}

pub fn Model.substitute(edit self, at: Int, ship: Int) -> Bool {
  moved = Deal { ..@deals[at], ship }
  if not moved.is_live() { return false }
  if moved == @deals[at] { return true }
  if moved.trip.load < @today or not @has_room(moved) { return false }

  var changed = copy self
  changed.deals[at] = moved
  for deal in @deals {
    is_left_open = deal.ship == @deals[at].ship and deal.state is :open and deal != @deals[at]
    if is_left_open and @has_room(deal) and not changed.has_room(deal) { return false }
  }

  if @has_sailed_for(@deals[at]) { changed.needs_position[@deals[at].ship] = true }
  @take_trade(changed, ship)
}

// A ship heads for her next agreed voyage, and leaves on the last day that gets her there.
fn Model.has_sailed_for(self, deal: Deal) -> Bool {
  (port, _, upcoming) = @outlook(deal.ship)
  upcoming.first_where(next => next.state is :agreed) == deal
    and deal.trip.load - @days[port][deal.trip.from] < @today
}

pub fn Model.accept(edit self, at: Int) -> Bool {
  if not @deals[at].is_live() { return false }
  @deals[at].state = :agreed
  true
}

pub fn Model.decline(edit self, at: Int) -> Bool {
  if @deals[at].state is not :open { return false }
  @deals[at].state = :declined
  true
}

pub fn Model.change_passage(edit self, from: Int, to: Int, days: Int) -> Bool {
  var changed = copy self
  changed.days[from][to] = days
  if not (changed.strands_nothing(0) and changed.strands_nothing(1)) { return false }
  if not changed.late_waits().is_empty() { return false }
  self = changed
  true
}

pub fn Model.report_position(edit self, ship: Int, port: Int, day: Int) -> Bool {
  for deal in @deals {
    trip = deal.trip
    if deal.ship != ship or not deal.is_live() or trip.load >= @today { continue }
    onward = if trip.discharge >= @today { @days[trip.to][port] } else { 0 }
    if day < trip.discharge + onward { return false }
  }

  var changed = copy self
  changed.positions[ship] = (port, day)
  changed.needs_position[ship] = false
  if not changed.strands_nothing(ship) { return false }
  if changed.late_waits().any(wait => wait.deal.ship == ship) { return false }
  self = changed
  true
}

pub fn Model.pass_a_day(edit self) {
  @today += 1
  for edit deal in @deals {
    if deal.state is :open and deal.due < @today { deal.state = :expired }
  }
}

// Sails the ship from day 1, once for each way that her customers could answer their open offers.
pub fn Model.can_keep_every_promise(self, ship: Int) -> Bool {
  promised =
    @deals.filter(deal => deal.ship == ship and deal.is_live()).sorted_by(deal => deal.trip.load)
  @can_sail_on(0, 1, promised)
}

fn Model.can_sail_on(self, port: Int, day: Int, promised: [Deal]) -> Bool {
  next = promised.first() else return true
  if next.state is :open and not @can_sail_on(port, day, promised[1..]) { return false }
  day + @days[port][next.trip.from] <= next.trip.load
    and next.trip.load + @days[next.trip.from][next.trip.to] <= next.trip.discharge
    and @can_sail_on(next.trip.to, next.trip.discharge, promised[1..])
}

// The cargoes that some ship would be late for, for some way that the open offers could be
// answered. Unlike `can_keep_every_promise`, this lets her leave before today only once she has an
// agreed voyage to sail for.
pub fn Model.missed_from_today(self) -> Set<Int> {
  var missed = Set<Int>()
  for ship in 0..2 {
    (port, free, upcoming) = @outlook(ship)
    @find_missed(port, free, upcoming, edit missed)
  }

  missed
}

// The port and the day that the ship is next free, and the deals that are ahead of her, in order.
fn Model.outlook(self, ship: Int) -> (Int, Int, List<Deal>) {
  var (port, free) = @positions[ship]
  var upcoming = List<Deal>()
  for deal in @deals.sorted_by(each => each.trip.load) {
    if deal.ship != ship or not deal.is_live() { continue }
    if deal.trip.load >= @today {
      upcoming.push(deal)
    } else if deal.trip.discharge > free {
      (port, free) = (deal.trip.to, deal.trip.discharge)
    }
  }

  (port, free, upcoming)
}

fn Model.find_missed(self, port: Int, free: Int, upcoming: [Deal], edit missed: Set<Int>) {
  next = upcoming.first() else return
  if next.state is :open { @find_missed(port, free, upcoming[1..], edit missed) }

  trip = next.trip
  leaves = if next.state is :agreed { free } else { max(free, @today) }
  is_in_time = leaves + @days[port][trip.from] <= trip.load
    and trip.load + @days[trip.from][trip.to] <= trip.discharge
  if not is_in_time { _ = missed.add(next.cargo) }
  @find_missed(trip.to, trip.discharge, upcoming[1..], edit missed)
}

data Wait { deal: Deal, port: Int }

// Each open deal and port from which its ship would be late, setting out on the day that it's due.
fn Model.late_waits(self) -> Set<Wait> {
  var late = Set<Wait>()
  for ship in 0..2 {
    (start, _, upcoming) = @outlook(ship)
    var ports: List<Int> = [start]
    for deal in upcoming {
      if deal.state is :agreed { ports.clear() }
      for port in ports {
        if deal.due + @days[port][deal.trip.from] > deal.trip.load {
          _ = late.add(Wait { deal, port })
        }
      }

      ports.push(deal.trip.to)
    }
  }

  late
}
