// These tests run the real main on a simulated machine.
import server/scenarios {
  CommandResult, check_all_or_nothing, check_concurrent, checkpoint, move_clock, run_command,
  write_file,
}
import ./samples { noon, sailing_days }

// Starts at 10:00 on 2040-01-01, with the ships aurora and borea free at port a.
fn with_desk(scene: fn()) {
  scenarios.run(main, autostart: false, files: [("days.csv", sailing_days)], () => {
    move_clock(noon(1) - 2h - Moment.from_ms(checkpoint().at))
    given("init days.csv")
    given("add-ship aurora a 2040-01-01")
    given("add-ship borea a 2040-01-01")
    scene()
  })
}

fn output(command: Str) -> Text {
  ran = run_command(command)
  expect (ran.exit_code, ran.stderr) == (0, "")
  ran.stdout.trim_end()
}

fn given(command: Str) { _ = output(command) }

fn failure(exit_code: Int, message: Str) -> CommandResult {
  CommandResult { exit_code, stderr: "firm: {message}\n" }
}

test "a desk keeps its ships, and refuses mistakes" with scenarios {
  with_desk(() => {
    expect run_command("init days.csv") == failure(2, "there's already a desk in that folder")
    expect run_command("add-ship AURORA b 2040-01-01")
      == failure(2, "there's already a ship called aurora")
    expect run_command("add-ship ceres x 2040-01-01")
      == failure(2, "x isn't in the table of sailing days")
    expect run_command("add-ship ../ceres a 2040-01-01").exit_code == 2
    expect run_command("FIRM_DESK=elsewhere schedule").stderr.contains("there's no desk")
    expect output("schedule") == "aurora: free at a 2040-01-01\nborea: free at a 2040-01-01"
  })
}

test "a damaged ship's file is reported" with scenarios {
  with_desk(() => {
    write_file("desk/ships/aurora.json", "\{")
    ran = run_command("schedule")
    expect ran.exit_code == 4 and ran.stderr.contains("ships/aurora.json is damaged")
  })
}

test "of two traders who add the same ship, one wins" with scenarios {
  with_desk(
    () => check_concurrent("add-ship ceres a 2040-01-01", "add-ship ceres b 2040-01-02", reads: [
      "schedule",
    ])
  )
}

test "a desk is made completely or not at all" with scenarios {
  with_desk(() => check_all_or_nothing("--desk new init days.csv", reads: ["--desk new schedule"]))
}
