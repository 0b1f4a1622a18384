// Ways for a test to run a command, and to set the time at which it runs.
import server/scenarios {
  CommandResult, check_concurrent, checkpoint, main_host, move_clock, run_command,
}
import /src/samples { day }
import ./terms { due }

pub fn output(command: Str) -> Text {
  ran = run_command(command)
  expect (ran.exit_code, ran.stderr) == (0, "")
  ran.stdout.trim_end()
}

pub fn given(command: Str) { _ = output(command) }

// Has aurora agree to a voyage, and returns its line.
pub fn agree(cargo: Str, from: Str, load: Int, to: Str, discharge: Int) -> Text {
  voyage = "--load {from} {day(load)} --discharge {to} {day(discharge)}"
  given("offer {cargo} aurora --to Acme {voyage} {due}")
  output("accept {cargo}/1")
}

// Has aurora agree to the voyage that `crude` gives, and returns its line.
pub fn agree_crude() -> Text { agree("crude", "a", 10, "b", 12) }

// Runs a command that mustn't add, change or remove any file.
pub fn changing_nothing(command: Str) -> CommandResult {
  saved = every_file()
  ran = run_command(command)
  expect every_file() == saved
  ran
}

fn every_file() -> Map<Text, List<u8>> { main_host().edit_disk(disk => copy disk.files) }

// Checks that two commands at once act as if one came after the other, whichever is interrupted.
pub fn check_race(one: Str, other: Str) {
  (paused, rival) = each((one, other), (other, one))
  check_concurrent(paused, rival, reads: ["schedule"])
}

pub fn set_clock(to: Moment) { move_clock(to - Moment.from_ms(checkpoint().at)) }
