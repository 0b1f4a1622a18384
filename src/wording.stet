// What the program says to a trader.
import printf
import time
import ./delays { Mark }
import ./offers { Offer, Refusal }
import ./schedules { Blocked, Schedule }
import ./store { Problem }
import ./names { Name }
import ./waiting { LateWait }

pub fn offer(shown: Offer) -> Text {
  terms = shown.terms
  rate = if terms.rate is some(given) { " at {given}" } else { "" }
  voyage = "{terms.voyage.load} to {terms.voyage.discharge}"
  printf.replace_control_chars(
    "{shown.id}: {shown.ship} for {terms.customer}{rate}, {voyage}, {status(shown)}"
  )
}

fn status(of: Offer) -> Text {
  match of.status {
    :open => "open until {moment(of.terms.deadline)}"
    :agreed(at) => agreement(of, at)
    :expired => "expired at {moment(of.terms.deadline)}"
    :declined => "declined"
    :countered => replacement(of)
    :canceled(at) => "{agreement(of, at)}, canceled"
    :postponed(at) => "{agreement(of, at)}, {replacement(of)}"
  }
}

fn agreement(of: Offer, at: Moment) -> Text {
  match of.in_place_of {
    some(postponed) => "agreed in place of {postponed}"
    none => "agreed at {moment(at)}"
  }
}

fn replacement(of: Offer) -> Text { "replaced by {of.id.cargo}/{of.id.number + 1}" }

fn moment(at: Moment) -> Text { "{time.format(at).cut('.').0}Z" }

pub fn history(cargo: Name, made: [Offer]) -> Text {
  if made.is_empty() { "{cargo}: no offers" } else { made.map(offer).join("\n") }
}

pub fn schedule(shown: Schedule) -> Text {
  state = if shown.is_late {
    "running late, free"
  } else if shown.needs_position {
    "needs a new position, last free"
  } else {
    "free"
  }

  var text = "{shown.ship}: {state} at {shown.free_at()}"
  if shown.voyage_under_way() is some(begun) { text.add("\n  {offer(begun)}") }

  marks = Map.of(shown.missed, miss => (miss.promise.id.cargo, miss.mark))
  for promise in shown.upcoming.sorted_by(held => held.terms.voyage.load.day) {
    text.add("\n  {offer(promise)}")
    if marks.get(promise.id.cargo) is some(found) { text.add(", {mark(found)}") }
  }

  text
}

pub fn mark(shown: Mark) -> Text {
  match shown {
    :days_late(days) => if days == 1 { "1 day late" } else { "{days} days late" }
    :out_of_reach => "out of reach"
  }
}

pub fn refusal(met: Refusal) -> Text {
  match met {
    :cargo_is_promised(promise) => "the cargo is already promised\n  {offer(promise)}"
    :no_such_offer(id) => "there's no offer {id}"
    :has_loaded(promise) => "the loading day has passed\n  {offer(promise)}"
    :is_over(voyage) => "the voyage is over\n  {offer(voyage)}"
    :has_ended(ended) => "the offer is no longer open\n  {offer(ended)}"
    :is_not_agreed(other) => "the offer isn't an agreed voyage that still stands\n  {offer(other)}"
  }
}

pub fn blocked(met: Blocked) -> Text {
  match met.obstacle.cause {
    :own_dates => "the voyage can't be sailed: {shortfall(met)}"
    :position => "{met.ship} can't get there from her position: {shortfall(met)}"
    :promise(promise) => "{promise.id} stands in the way: {shortfall(met)}\n  {offer(promise)}"
  }
}

fn shortfall(met: Blocked) -> Text {
  (from, to) = (met.obstacle.from, met.obstacle.to)
  if to.day < from.day {
    return "{met.ship} would be due at {to}, but not free until {from}"
  }

  days = met.sailing_days else return "the table has no sailing days from {from.port} to {to.port}"
  available = time.days_between(from.day, to.day)
  "from {from} to {to} is {available.with_noun("day", "days")}, and sailing takes {days}"
}

pub fn late_wait(met: LateWait) -> Text {
  var text = match met.leave_by {
    some(day) =>
      "{met.ship} must leave {met.port} by {day} to load at {met.load}, before the deadline"
    none => "the table gives {met.ship} no way from {met.port} to load at {met.load}"
  }

  for promise in met.promises { text.add("\n  {offer(promise)}") }
  text
}

pub fn problem(met: Problem) -> Text {
  match met {
    :no_desk => "there's no desk in that folder: choose another with --desk, or make one with init"
    :desk_exists => "there's already a desk in that folder"
    :no_such_ship(name) => "there's no ship called {name}"
    :ship_exists(name) => "there's already a ship called {name}"
    :busy(what) => "{what} is locked by another command"
    :damaged(file, reason) => "{file} is damaged: {reason}"
    :lost_cargo(cargo, ship) => "cargoes/{cargo}.json is lost, and may hold a promise of {ship}"
    :unlisted(promise) => {
      advice = "set it aside if it's there, and add the ship again"
      "ships/{promise.ship}.json is lost or out of date: {advice}\n  {offer(promise)}"
    }
  }
}
