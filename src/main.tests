// Runs the real main on a simulated machine, and tests how it reads a command line. The other tests
// that run it are in scenarios/, which has a file for each subject and their helpers in helpers/.
import server/scenarios { run_command }
import ./scenarios/helpers/commands { changing_nothing, given, output, set_clock }
import ./scenarios/helpers/desks { with_desk }
import ./scenarios/helpers/files { edit_cargo }
import ./scenarios/helpers/refusals { failure }
import ./scenarios/helpers/terms { crude, earlier }

// Starts a simulated machine at that time, with a desk that has this table and no ships.
pub fn with_empty_desk(table_text: Str, start: Moment, scene: fn()) {
  scenarios.run(main, autostart: false, files: [("days.csv", table_text)], () => {
    set_clock(start)
    expect output("init days.csv") == "the desk is ready"
    scene()
  })
}

test "a desk keeps its ships, and refuses mistakes" with scenarios {
  with_desk(() => {
    expect run_command("init days.csv") == failure(2, "there's already a desk in that folder")
    expect run_command("add-ship AURORA b 2040-01-01")
      == failure(2, "there's already a ship called aurora")
    expect run_command("add-ship ceres x 2040-01-01")
      == failure(2, "x isn't in the table of sailing days")
    expect run_command("add-ship ../ceres a 2040-01-01").exit_code == 2
    expect run_command("FIRM_DESK=elsewhere schedule").stderr.contains("there's no desk")
    expect output("schedule") == "aurora: free at a 2040-01-01\nborea: free at a 2040-01-01"
  })
}

test "an invisible character doesn't make another cargo or ship" with scenarios {
  with_desk(() => {
    given("offer crude aurora {crude}")

    // A zero-width space, a soft hyphen, a word joiner and a byte-order mark.
    mark = each("\u{200b}", "\u{ad}", "\u{2060}", "\u{feff}")
    ran = changing_nothing(
      each("offer crude{mark} borea {crude}", "add-ship au{mark}rora a 2040-01-01")
    )
    expect ran.exit_code == 2 and ran.stderr.contains("invisible character")
  })
}

// These end with a no-break space, an ideographic space and a zero-width space.
const blanks: List<Text> = ["", " ", "  ", "\t", "\u{a0}", "\u{3000}", "\u{200b}"]

test "a customer or a rate is taken exactly when some of it can be seen" with scenarios {
  with_desk(() => {
    given("offer crude aurora {crude}")
    (start, option) = each(
      ("offer jet borea {crude.replace("--to Acme", "")}", "--to"),
      ("offer jet borea {crude}", "--rate"),
      ("counter crude/1", "--rate"),
    )
    seen = each("", "A", "0", "海")
    command = "{start} {option} \"{each(blanks)}{seen}{each(blanks)}\""
    if seen.is_empty() {
      ran = changing_nothing(command)
      expect (ran.exit_code, ran.stdout) == (2, "") and ran.stderr.contains(option)
    } else {
      given(command)
    }
  })
}

test "an offer that's already on file with a blank customer or rate still works" with scenarios {
  with_desk(() => {
    given("offer crude aurora {crude} --rate WS90")
    (blanked, parties) = each(("Acme", " at WS90"), ("WS90", "Acme at "))
    edit_cargo("crude", blanked, "")
    given("counter crude/1 {earlier}")
    given("substitute crude/2 borea")
    expect output("accept crude/2").starts_with("crude/2: borea for {parties}, a 2040-01-09")
  })
}
