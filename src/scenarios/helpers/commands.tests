// Ways for a test to run a command, and to set the time at which it runs.
import server/scenarios { CommandResult, checkpoint, move_clock, read_file, run_command }
import /src/samples { day }
import ./terms { due }

pub fn output(command: Str) -> Text {
  ran = run_command(command)
  expect (ran.exit_code, ran.stderr) == (0, "")
  ran.stdout.trim_end()
}

pub fn given(command: Str) { _ = output(command) }

// Has aurora agree to a voyage, and returns its line.
pub fn agree(cargo: Str, from: Str, load: Int, to: Str, discharge: Int) -> Text {
  voyage = "--load {from} {day(load)} --discharge {to} {day(discharge)}"
  given("offer {cargo} aurora --to Acme {voyage} {due}")
  output("accept {cargo}/1")
}

// Has aurora agree to the voyage that `crude` gives, and returns its line.
pub fn agree_crude() -> Text { agree("crude", "a", 10, "b", 12) }

fn desk_files() -> List<Text?> {
  ["ships/aurora", "ships/borea", "cargoes/crude", "cargoes/jet"].map(
    name => read_file("desk/{name}.json")
  )
}

// Runs a command that has to leave the files as they were.
pub fn changing_nothing(command: Str) -> CommandResult {
  saved = desk_files()
  ran = run_command(command)
  expect desk_files() == saved
  ran
}

pub fn set_clock(to: Moment) { move_clock(to - Moment.from_ms(checkpoint().at)) }
