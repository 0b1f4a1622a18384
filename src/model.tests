// A slow, plain desk for the tests to compare the program with. It shares none of the program's
// code. Ships, cargoes, ports and days are numbers, and each ship starts at port 0 on day 1.

pub data Trip { from: Int, load: Int, to: Int, discharge: Int }

// An open deal lapses once the day `due` is over.
pub data Deal {
  cargo: Int,
  number: Int,
  ship: Int,
  trip: Trip,
  due: Int,
  customer: Text = "Acme",
  rate: Text? = none,
  state: State = :open,
  accepted_on: Int = 0,
  has_begun: Bool = false,
  is_in_place_of_last: Bool = false,
}

pub type State = open | agreed | expired | declined | replaced | canceled | postponed

pub data Model {
  today: Int = 1,
  deals: List<Deal> = [],
  positions: [(Int, Int); 2] = [(0, 1), (0, 1)],            // each ship's port and day
  days: [[Int; 3]; 3] = [[0, 2, 9], [2, 0, 3], [9, 3, 0]],  // ports a, b and c of samples.tests
  needs_position: [Bool; 2] = [false, false],
  is_late: [Bool; 2] = [false, false],
}

fn Model.comes_before(self, first: Trip, second: Trip) -> Bool {
  first.discharge + @days[first.to][second.from] <= second.load
}

pub fn Deal.is_live(self) -> Bool { @state is :open | :agreed }

pub fn Model.is_under_way(self, deal: Deal) -> Bool {
  deal.is_live() and deal.has_begun and deal.trip.discharge >= @today
}

fn Model.has_room(self, deal: Deal, has_left: Bool = false) -> Bool {
  trip = deal.trip
  var (port, free) = @positions[deal.ship]
  var is_idle = not has_left
  for other in @deals.sorted_by(each => each.trip.load) {
    if not other.is_live() or other.ship != deal.ship or other.cargo == deal.cargo { continue }
    if other.has_begun {
      if not @ends_in_time(other) and not @comes_before(other.trip, trip) { return false }
      if other.trip.discharge > free { (port, free) = (other.trip.to, other.trip.discharge) }
    } else if @comes_before(other.trip, trip) {
      if other.state is :agreed { is_idle = false }
    } else if not @comes_before(trip, other.trip) {
      return false
    }
  }

  if is_idle { free = max(free, @today) }
  free + @days[port][trip.from] <= trip.load
    and trip.load + @days[trip.from][trip.to] <= trip.discharge
}

// Each open offer could be made anew today, and the ship has left in time for each agreed voyage.
fn Model.strands_nothing(self, ship: Int) -> Bool {
  @deals.filter(deal => deal.ship == ship and deal.is_live()).all(deal => {
    if deal.has_begun { return @ends_in_time(deal) }
    if @is_late[ship] { return @fits(deal) }
    @has_room(deal, has_left: deal.state is :agreed)
  })
}

// It can be sailed, and leaves time for each other deal that's ahead of its ship.
pub fn Model.fits(self, deal: Deal) -> Bool {
  trip = deal.trip
  trip.load + @days[trip.from][trip.to] <= trip.discharge and @outlook(deal.ship).2.all(other => {
    other == deal or @comes_before(other.trip, trip) or @comes_before(trip, other.trip)
  })
}

// A voyage that has begun is over, or ends by its own day, or by what her later position allows.
fn Model.ends_in_time(self, deal: Deal) -> Bool {
  trip = deal.trip
  if trip.discharge < @today { return true }

  (port, free) = @positions[deal.ship]
  ends = max(trip.discharge, trip.load + @days[trip.from][trip.to])
  if free < trip.discharge { return ends == trip.discharge }
  if port == trip.to { ends <= free } else { ends + @days[trip.to][port] <= free }
}

// Each of these returns whether the desk should agree to the request.
pub fn Model.offer(
  edit self,
  cargo: Int,
  ship: Int,
  trip: Trip,
  due: Int,
  customer: Str = "Acme",
  rate: Text? = none,
) -> Bool {
  earlier = @deals.filter(deal => deal.cargo == cargo)
  made = Deal { cargo, number: earlier.size + 1, ship, trip, due, customer, rate }
  if earlier.any(deal => deal.is_live()) or not @has_room(made) { return false }
  @take_trade(Model { ..self, deals: @deals + [made] }, ship)
}

// The trade gives `ship` a promise. It isn't held up by a wait that was too long before it.
fn Model.take_trade(edit self, changed: Model, ship: Int) -> Bool {
  if @is_late[ship] { return false }
  if @needs_position[ship] or not @late_waits().has_all(changed.late_waits()) { return false }
  self = changed
  true
}

// `changed` is the deal at `at`, with whichever terms the counteroffer gives.
pub fn Model.counter(edit self, at: Int, changed: Deal) -> Bool {
  made = Deal { ..changed, number: changed.number + 1 }
  if made.state is not :open or @has_bad_dates(made) or not @has_room(made) { return false }

  var changed_desk = copy self
  changed_desk.deals[at].state = :replaced
  changed_desk.deals.push(made)
  @take_trade(changed_desk, made.ship)
}

pub fn Model.has_bad_dates(self, deal: Deal) -> Bool {
  not (@today <= deal.due <= deal.trip.load < deal.trip.discharge)
}

pub fn Model.substitute(edit self, at: Int, ship: Int) -> Bool {
  moved = Deal { ..@deals[at], ship }
  if not moved.is_live() { return false }
  if moved == @deals[at] { return true }
  if moved.trip.load < @today or not @has_room(moved) { return false }

  var changed = copy self
  changed.deals[at] = moved
  @release(at, edit changed) and @take_trade(changed, ship)
}

// Whether the deal's ship can do without it, as in `changed`, where she may then need a position.
fn Model.release(self, at: Int, edit changed: Model) -> Bool {
  if @is_late[@deals[at].ship] { return true }
  for deal in @deals {
    if deal.ship != @deals[at].ship or deal == @deals[at] { continue }
    if not deal.is_live() or deal.has_begun { continue }
    has_left = deal.state is :agreed
    if @has_room(deal, has_left) and not changed.has_room(deal, has_left) { return false }
  }

  if @has_sailed_for(@deals[at]) { changed.needs_position[@deals[at].ship] = true }
  true
}

pub fn Model.cancel(edit self, at: Int, not_loaded: Bool = false) -> Bool {
  if @deals[at].state is :canceled { return true }
  if @deals[at].state is not :agreed { return false }
  if @deals[at].trip.load < @today and not not_loaded { return false }
  if @deals[at].has_begun and not @is_under_way(@deals[at]) { return false }

  var changed = copy self
  changed.deals[at].state = :canceled
  if not @release(at, edit changed) { return false }
  if not @late_waits().has_all(changed.late_waits()) { return false }
  self = changed
  @begin_voyages()
  true
}

// `trip` has the same ports, and later days.
pub fn Model.postpone(edit self, at: Int, trip: Trip) -> Bool {
  was = @deals[at]
  if was.state is not :agreed or was.has_begun { return false }
  if trip.load + @days[trip.from][trip.to] > trip.discharge { return false }

  upcoming = @outlook(was.ship).2
  place = upcoming.find(was) else panic("it hasn't begun")
  if not upcoming[place + 1..].all(next => @comes_before(trip, next.trip)) { return false }

  var changed = copy self
  changed.deals[at].state = :postponed
  changed.deals.push(Deal { ..was, number: was.number + 1, trip, is_in_place_of_last: true })
  if changed.marks(was.ship)[place] > 0 { return false }
  if @has_sailed_for(was) { changed.needs_position[was.ship] = true }
  self = changed
  @begin_voyages()
  true
}

// A ship heads for her next agreed voyage, and leaves on the last day that gets her there.
fn Model.has_sailed_for(self, deal: Deal) -> Bool {
  if deal.has_begun { return true }

  (port, _, upcoming) = @outlook(deal.ship)
  upcoming.first_where(next => next.state is :agreed) == deal
    and deal.trip.load - @days[port][deal.trip.from] < @today
}

pub fn Model.accept(edit self, at: Int) -> Bool {
  if not @deals[at].is_live() { return false }
  if @deals[at].state is :open { @deals[at].accepted_on = @today }
  @deals[at].state = :agreed
  true
}

pub fn Model.decline(edit self, at: Int) -> Bool {
  if @deals[at].state is not :open { return false }
  @deals[at].state = :declined
  true
}

pub fn Model.change_passage(edit self, from: Int, to: Int, days: Int) -> Bool {
  var changed = copy self
  changed.days[from][to] = days
  if not (changed.strands_nothing(0) and changed.strands_nothing(1)) { return false }
  if not changed.late_waits().is_empty() { return false }
  self = changed
  @begin_voyages()
  true
}

// The desk with this position, or none if a voyage that has begun rules it out.
fn Model.with_position(self, ship: Int, port: Int, day: Int) -> Model? {
  var changed = copy self
  changed.positions[ship] = (port, day)
  for deal in @deals {
    trip = deal.trip
    if deal.ship != ship or not deal.is_live() or not deal.has_begun { continue }
    onward = if trip.discharge >= @today and port != trip.to { @days[trip.to][port] } else { 0 }
    if day < trip.discharge + onward or not changed.ends_in_time(deal) { return none }
  }

  changed
}

pub fn Model.report_position(edit self, ship: Int, port: Int, day: Int) -> Bool {
  var changed = @with_position(ship, port, day) else return false
  changed.is_late[ship] = false
  changed.needs_position[ship] = false
  if not changed.strands_nothing(ship) { return false }
  if changed.late_waits().any(wait => wait.deal.ship == ship) { return false }
  self = changed
  @begin_voyages()
  true
}

pub fn Model.report_delay(edit self, ship: Int, port: Int, day: Int) -> Bool {
  if @report_position(ship, port, day) { return true }
  self = @with_position(ship, port, day) else return false
  @is_late[ship] = true
  @begin_voyages()
  true
}

// The days by which she's marked late for each deal that's ahead of her, in order.
pub fn Model.marks(self, ship: Int) -> List<Int> {
  (start, free, upcoming) = @outlook(ship)
  var port = start, day = free, marks = List<Int>()
  for deal in upcoming {
    day = max(day, if deal.state is :open { deal.due } else { deal.accepted_on })
    loads = max(day + @days[port][deal.trip.from], deal.trip.load)
    marks.push(if @is_late[ship] { loads - deal.trip.load } else { 0 })
    (port, day) = (deal.trip.to, loads + deal.trip.discharge - deal.trip.load)
  }

  marks
}

// Unlike the program, the model remembers each voyage that begins, so none can be taken back.
fn Model.begin_voyages(edit self) {
  for ship in 0..2 {
    marks = @marks(ship)
    for place, deal in @outlook(ship).2 {
      if marks[place] > 0 or deal.trip.load >= @today { break }
      @deals[@deals.find(deal) else panic("it's one of them")].has_begun = true
    }
  }
}

pub fn Model.pass_a_day(edit self) {
  @today += 1
  for edit deal in @deals {
    if deal.state is :open and deal.due < @today { deal.state = :expired }
  }

  @begin_voyages()
}

// Sails the ship from day 1, once for each way that her customers could answer their open offers.
pub fn Model.can_keep_every_promise(self, ship: Int) -> Bool {
  promised =
    @deals.filter(deal => deal.ship == ship and deal.is_live()).sorted_by(deal => deal.trip.load)
  @can_sail_on(0, 1, promised)
}

fn Model.can_sail_on(self, port: Int, day: Int, promised: [Deal]) -> Bool {
  next = promised.first() else return true
  if next.state is :open and not @can_sail_on(port, day, promised[1..]) { return false }
  day + @days[port][next.trip.from] <= next.trip.load
    and next.trip.load + @days[next.trip.from][next.trip.to] <= next.trip.discharge
    and @can_sail_on(next.trip.to, next.trip.discharge, promised[1..])
}

// The cargoes that some ship would be late for, for some way that the open offers could be
// answered. Unlike `can_keep_every_promise`, this lets her leave before today only once she has an
// agreed voyage to sail for. It leaves out a ship that's shown as late.
pub fn Model.missed_from_today(self) -> Set<Int> {
  var missed = Set<Int>()
  for ship in 0..2 {
    if @is_late[ship] { continue }
    (port, free, upcoming) = @outlook(ship)
    @find_missed(port, free, upcoming, edit missed)
  }

  missed
}

// The port and the day that the ship is next free, and the deals that are ahead of her, in order.
pub fn Model.outlook(self, ship: Int) -> (Int, Int, List<Deal>) {
  var (port, free) = @positions[ship]
  var upcoming = List<Deal>()
  for deal in @deals.sorted_by(each => each.trip.load) {
    if deal.ship != ship or not deal.is_live() { continue }
    if not deal.has_begun {
      upcoming.push(deal)
    } else if deal.trip.discharge > free {
      (port, free) = (deal.trip.to, deal.trip.discharge)
    }
  }

  (port, free, upcoming)
}

fn Model.find_missed(self, port: Int, free: Int, upcoming: [Deal], edit missed: Set<Int>) {
  next = upcoming.first() else return
  if next.state is :open { @find_missed(port, free, upcoming[1..], edit missed) }

  trip = next.trip
  leaves = if next.state is :agreed { free } else { max(free, @today) }
  is_in_time = leaves + @days[port][trip.from] <= trip.load
    and trip.load + @days[trip.from][trip.to] <= trip.discharge
  if not is_in_time { _ = missed.add(next.cargo) }
  @find_missed(trip.to, trip.discharge, upcoming[1..], edit missed)
}

data Wait { deal: Deal, port: Int }

// Each open deal and port from which its ship would be late, setting out on the day that it's due.
fn Model.late_waits(self) -> Set<Wait> {
  var late = Set<Wait>()
  for ship in 0..2 {
    if @is_late[ship] { continue }
    (start, _, upcoming) = @outlook(ship)
    var ports: List<Int> = [start]
    for deal in upcoming {
      if deal.state is :agreed { ports.clear() }
      for port in ports {
        if deal.due + @days[port][deal.trip.from] > deal.trip.load {
          _ = late.add(Wait { deal, port })
        }
      }

      ports.push(deal.trip.to)
    }
  }

  late
}
