// The command line of `firm` and its exit codes, and then the rules that every command has to keep.
import cli
import io
import settings
import time
import ./delays { Miss }
import ./desk
import ./lookup
import ./names { Name, VisibleName, VisibleText }
import ./offers { OfferId, Refusal, Terms }
import ./requests { BadDates, Changes, Request }
import ./sailing { BadTable, Call, Table, UnknownPort }
import ./schedules { Blocked, NeedsPosition, RunningLate, Schedule }
import ./store { Problem, Store }
import ./trading
import ./waiting { LateWait }
import ./wording

// Keeps a tanker desk from making firm offers that its ships can't all honor.
data Options {
  desk: cli.File?,       // the desk's folder (otherwise $FIRM_DESK, or ./desk)
  wait: Duration = 30s,  // how long to wait for each lock
  command: Command,
}

type Command =
  | init(table: cli.File)  // make a desk, from a CSV table with the columns from, to and days
  | sailing_days(table: cli.File)  // replace the table, if every promise can still be kept
  // add a ship that's free at a port from a day
  | add_ship(ship: VisibleName, port: Name, day: time.Date)
  | position(ship: Name, port: Name, day: time.Date)  // report where and when a ship is next free
  // report a ship's position even if she'd miss a promise, and so is running late
  | delay(ship: Name, port: Name, day: time.Date)
  | offer(cargo: VisibleName, ship: Name, NewTerms)  // make a firm offer
  | counter(offer: OfferId, ChangedTerms)  // replace an open offer with one on other terms
  | substitute(offer: OfferId, ship: Name)  // move an offer or an agreed voyage to another ship
  | accept(offer: OfferId)  // record the customer's acceptance of an offer, such as crude/1
  | decline(offer: OfferId)  // record that the customer has turned an offer down
  // record that the customer has released us from an agreed voyage
  | cancel(offer: OfferId, Cancellation)
  // record later days that the customer has agreed for an agreed voyage
  | postpone(offer: OfferId, loading: time.Date, discharge: time.Date)
  | expire                 // end and list the offers whose deadlines have come
  | history(cargo: Name)   // list a cargo's offers, and how each ended
  | schedule(ship: Name?)  // list a ship's promises, or every ship's

data NewTerms {
  customer: VisibleText,         // who may accept the offer
  load: (Name, time.Date),       // where and when loading begins
  discharge: (Name, time.Date),  // where and when discharge ends
  reply_by: Moment,              // the deadline, such as 2027-03-01T17:00:00+01:00
  rate: VisibleText?,            // the freight, such as "WS 85"
}

data ChangedTerms {
  load: (Name, time.Date)?,       // where and when loading begins
  discharge: (Name, time.Date)?,  // where and when discharge ends
  reply_by: Moment?,              // the new deadline
  rate: VisibleText?,             // the new freight
}

data Cancellation {
  not_loaded: Bool,  // nothing was loaded, so cancel it even after its loading day
}

Options is cli.Cli { desk as "--desk DIR", command as "COMMAND" }

NewTerms is cli.Cli {
  customer as "--to CUSTOMER", load as "--load PORT DAY", discharge as "--discharge PORT DAY"
}

ChangedTerms is cli.Cli {
  load as "--load PORT DAY", discharge as "--discharge PORT DAY"
}

fn NewTerms.terms(self) -> Terms {
  voyage = requests.voyage_between(call(@load), call(@discharge))
  Terms { customer: @customer, voyage, rate: @rate, deadline: @reply_by }
}

fn ChangedTerms.changes(self) -> Changes {
  Changes {
    load: @load.map(call),
    discharge: @discharge.map(call),
    rate: @rate,
    deadline: @reply_by,
  }
}

fn call(typed: (Name, time.Date)) -> Call { Call { port: typed.0, day: typed.1 } }

table Exit     | code: u8 {
  refused      | 1
  mistaken     | 2
  busy         | 3
  file_trouble | 4
}

fn run(options: Options) {
  // Only `delay` makes a ship late.
  claim before Store.save_ship(_, saved) {
    not saved.is_late
      or options.command is :delay(_, _, _)
      or (last Store.load_ship returned was and was.name == saved.name and was.is_late)
  }

  // Only `--not-loaded` gives the trader's word that nothing was loaded.
  claim before trading.trade(_, _, request) {
    (request is :cancel(_, true)) == (options.command is :cancel(_, given) and given.not_loaded)
  }

  folder = options.desk?.path() else settings.path("FIRM_DESK") else "desk"
  store = Store { folder, wait: options.wait }
  match options.command {
    :init(file) => {
      desk.create(store, read_table(file))
      Console.print("the desk is ready")
    }
    :sailing_days(file) => {
      desk.replace_table(store, read_table(file))
      Console.print("the table has been replaced")
    }
    :add_ship(ship, port, day) => {
      Console.print(wording.schedule(desk.add_ship(store, ship, Call { port, day })))
    }
    :position(ship, port, day) => report_position(store, ship, Call { port, day }, :position)
    :delay(ship, port, day) => report_position(store, ship, Call { port, day }, :delay)
    :offer(cargo, ship, given) => trade(store, cargo, :offer(ship, given.terms()))
    :counter(id, given) => trade(store, id.cargo, :counter(id.number, given.changes()))
    :substitute(id, ship) => trade(store, id.cargo, :substitute(id.number, ship))
    :accept(id) => trade(store, id.cargo, :accept(id.number))
    :decline(id) => trade(store, id.cargo, :decline(id.number))
    :cancel(id, given) => trade(store, id.cargo, :cancel(id.number, given.not_loaded))
    :postpone(id, loading, discharge) =>
      trade(store, id.cargo, :postpone(id.number, loading, discharge))
    :expire => for ship in desk.ship_names(store) {
      for offer in desk.expire(store, ship) { Console.print(wording.offer(offer)) }
    }
    :history(cargo) => Console.print(wording.history(cargo, desk.history(store, cargo)))
    :schedule(some(ship)) => Console.print(wording.schedule(desk.ship_schedule(store, ship)))
    :schedule(none) => for schedule in desk.fleet_schedules(store) {
      Console.print(wording.schedule(schedule))
    }
  }
}

fn report_position(store: Store, ship: Name, position: Call, kind: desk.Report) {
  Console.print(wording.schedule(desk.report_position(store, ship, position, kind)))
}

fn trade(store: Store, cargo: Name, request: Request) {
  Console.print(wording.offer(trading.trade(store, cargo, request)))
}

fn read_table(file: cli.File) -> Text {
  io.read_text(file.path()) catch e { fail BadTable { reason: e.unquoted() } }
}

table exit_for(problem: Problem) -> Exit {
  :no_desk or :desk_exists or :no_such_ship(_) or :ship_exists(_) => :mistaken
  :busy(_) => :busy
  :damaged(_, _) or :lost_cargo(_, _) or :unlisted(_) => :file_trouble
}

fn report(exit: Exit, message: Str) -> u8 {
  io.print_error("firm: {message}")
  exit.code
}

fn main() -> u8 {
  options = cli.read<Options>("firm", reject_repeats: true) catch e { return cli.report(e) }
  run(options) catch failure {
    return match failure {
      Blocked(blocked) => report(:refused, wording.blocked(blocked))
      LateWait(wait) => report(:refused, wording.late_wait(wait))
      NeedsPosition(needed) => report(:refused, "{needed.ship} needs a new position")
      RunningLate(late) => report(:refused, "{late.ship} is running late")
      Miss(miss) => report(:refused, "{miss.promise.ship} would be {wording.mark(miss.mark)}")
      Refusal(refusal) => report(:refused, wording.refusal(refusal))
      BadDates(bad) => report(:mistaken, bad.message)
      BadTable(bad) => report(:mistaken, "the table can't be used: {bad.reason}")
      UnknownPort(unknown) => report(:mistaken, "{unknown.port} isn't in the table of sailing days")
      settings.Invalid(e) => report(:mistaken, "{e}")
      Problem(problem) => report(exit_for(problem), wording.problem(problem))
      io.Error(e) => report(:file_trouble, e.unquoted())
    }
  }

  0
}

// The rules for the whole program.
//
// These are about the insides of desk.stet, trading.stet and lookup.stet, but have to be in main's
// file. A claim on one of their functions would say nothing of a command that's added later and
// goes round it. One at the margin here is a claim of `main`, and so covers every command.

// No command saves a table until every ship on the desk has passed the check with it.
claim before Store.save_table(_, text) {
  last Table.parse(text) returned sailing
    and last desk.prepare_fleet(_, checked, _) returned _
    and identical(checked, sailing)
}

// Nor does one save a position that hasn't passed its checks, unless the ship already had it. Only
// a position that has passed them ends her need of one, or her being late. A position that makes
// her late only has to agree with a voyage that has begun.
claim before Store.save_ship(_, saved) inside desk.save_position,
  trading.reserve,
  trading.require_position,
  desk.record_last_loading {
    (last Schedule.with_position returned moved
        and moved.ship == saved.name
        and moved.position == saved.position
        and last waiting.late_waits(checked, judged) returned late
        and judged == moved
        and lookup.is_filed_table(checked)
        and late.is_empty()
        and not saved.is_late)
      or (last Schedule.check_begun_voyage(schedule, _, position) returned _
        and schedule.ship == saved.name
        and position == saved.position
        and saved.is_late)
      or (last Store.load_ship returned was
        and was.name == saved.name
        and was.position == saved.position
        and was.is_late == saved.is_late
        and (saved.needs_position or not was.needs_position))
  }

// A ship's file is saved with every cargo that was just found to hold her, or with all that it had.
claim before Store.save_ship(_, saved) inside desk.save_position,
  trading.reserve,
  trading.require_position,
  desk.record_last_loading {
    (last lookup.listed_promises(_, ship, _) returned promises
        and ship.name == saved.name
        and every promise in promises { saved.cargoes.has(promise.id.cargo) })
      or (last Store.load_ship returned was
        and was.name == saved.name
        and was.cargoes == saved.cargoes)
  }

// Those are sought among all the cargoes that her file lists, or if she has none, among the desk's.
claim before lookup.listed_promises(_, ship, _) {
  (last Store.load_ship returned filed
      and filed.name == ship.name
      and filed.cargoes == ship.cargoes)
    or last lookup.find_cargoes_of(_, ship.name) returned ship.cargoes
}

// A wait for a lock can't leave a command judging a ship by an earlier time.
claim before lookup.listed_promises {
  after Store.lock returned _ { Clock.now called }
}

// A check is given the ship's whole schedule as it stands today, and the desk's table. One on a
// voyage that she's given doesn't rely on her file to list her promises.
claim before Schedule.check_promise(schedule, sailing, promise) {
  schedule.ship == promise.ship
    and lookup.includes_unlisted_promises(schedule)
    and lookup.is_filed_table(sailing)
}

claim before Schedule.check_release(schedule, sailing, _) {
  lookup.matches_her_file(schedule) and lookup.is_filed_table(sailing)
}

claim before Schedule.check_postponement(schedule, sailing, held, _) {
  schedule.ship == held.ship
    and lookup.includes_unlisted_promises(schedule)
    and lookup.is_filed_table(sailing)
}

claim before Schedule.check_not_begun(schedule, held) {
  schedule.ship == held.ship and lookup.includes_unlisted_promises(schedule)
}

claim before Schedule.check_not_over(schedule, held) {
  schedule.ship == held.ship and lookup.matches_her_file(schedule)
}

claim before Schedule.may_have_sailed_for(schedule, sailing, _) {
  (lookup.matches_her_file(schedule) or lookup.includes_unlisted_promises(schedule))
    and lookup.is_filed_table(sailing)
}

claim before waiting.added_by_promise(sailing, schedule, promise) {
  schedule.ship == promise.ship
    and lookup.includes_unlisted_promises(schedule)
    and lookup.is_filed_table(sailing)
}

claim before waiting.added_by_release(sailing, schedule, _) {
  lookup.matches_her_file(schedule) and lookup.is_filed_table(sailing)
}

claim before Schedule.with_position(schedule, sailing, _) {
  lookup.uses_promises_just_read(schedule) and lookup.is_filed_table(sailing)
}

claim before Schedule.check_begun_voyage(schedule, sailing, _) {
  lookup.uses_promises_just_read(schedule) and lookup.is_filed_table(sailing)
}

// There's no way to write that goes round these rules, or those on `trade` and `settle`.
claim never uses Store.save_cargo except [trading.trade, lookup.settle]

claim never uses files except [
  files.read,
  Store.save_table,
  Store.save_ship,
  Store.save_cargo,
  Store.sync,
  Store.lock,
  Store.lock_new_desk,
]
