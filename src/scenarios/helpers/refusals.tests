// What the program answers when it refuses a command, or stops.
import server/scenarios { CommandResult }

pub fn failure(exit_code: Int, message: Str) -> CommandResult {
  CommandResult { exit_code, stderr: "firm: {message}\n" }
}

pub fn stranded(promise: Str, shortfall: Str) -> CommandResult {
  failure(1, "{promise.cut(':').0} stands in the way: {shortfall}\n  {promise}")
}

pub fn must_leave(ship: Str, from: Str, to: Str, promises: [Text] = []) -> CommandResult {
  named = promises.map(promise => "\n  {promise}").join("")
  failure(1, "{ship} must leave {from} to load at {to}, before the deadline{named}")
}

pub fn no_longer_open(offer: Str) -> CommandResult {
  failure(1, "the offer is no longer open\n  {offer}")
}

pub fn loading_day_passed(promise: Str) -> CommandResult {
  failure(1, "the loading day has passed\n  {promise}")
}

pub fn not_agreed(offer: Str) -> CommandResult {
  failure(1, "the offer isn't an agreed voyage that still stands\n  {offer}")
}

pub fn out_of_date(promise: Str) -> CommandResult {
  advice = "set it aside if it's there, and add the ship again"
  failure(4, "ships/aurora.json is lost or out of date: {advice}\n  {promise}")
}

pub const needs_position = "aurora needs a new position"
pub const running_late = "aurora is running late"
