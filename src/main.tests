// These tests run the real main on a simulated machine.
import system { FakeEnv, FakeLog, FakeStdout }
import server/scenarios { CommandResult, run_command }
import ./fraction { Fraction }

fn with_tool(scene: fn()) { scenarios.run(main, autostart: false, scene) }

test "a week from a daily shaft takes an idler, unless it may turn backward" with scenarios {
  with_tool(() => {
    expect run_command("--planet 7 --shaft 1 --own 10,70,25") == CommandResult {
      stdout: """
        Target: 1/7 turns of the planet for each turn of the shaft, the same way round.

        3 wheels: exact, never drifts
          ratio 1/7, period about 7 days
          10  on the shaft  drives  25  (idler)
          25  (idler)       drives  70  on the planet

        Wheels on the same arbor turn together. Drift is measured against the periods as entered.

        """,
    }

    expect run_command("--planet 7 --shaft 1 --own 10,70,25 --opposite").stdout
      .contains("2 wheels: exact")
  })
}

test "a miss too small for a float isn't called exact" with scenarios {
  with_tool(() => {
    result = run_command("--planet 2.0000000000000000000000001 --shaft 1 --cut 10-40")
    expect result.stdout.contains("3 wheels: gains 1° in 304,205,") and result.exit_code == 0
    expect not result.stdout.contains("exact")
  })
}

test "--stages limits a train's length" with scenarios {
  with_tool(() => {
    moon = "--planet 29.530589 --shaft 1 --cut 8-30"
    expect run_command(moon).stdout.contains("8 wheels")
    expect not run_command("{moon} --stages 3").stdout.contains("8 wheels")
  })
}

test "a drawer with no wheel for the idler has no train" with scenarios {
  with_tool(() => {
    result = run_command("--planet 7 --shaft 1 --own 10,70")
    expect result.exit_code == 1
      and result.stdout == ""
      and result.stderr.contains("too few wheels")
  })
}

table Mistake | arguments: Str                             | message: Str {
  zero_period | "--planet 0 --shaft 1 --cut 12"            | "--planet: has to be a number of days"
  no_shaft    | "--planet 7 --cut 12"                      | "--shaft is needed"
  no_wheels   | "--planet 7 --shaft 1"                     | "list your wheels"
  bad_range   | "--planet 7 --shaft 1 --own 5,60-12"       | "\"60-12\": a range starts with its smaller end"
  too_long    | "--planet 7 --shaft 1 --cut 12 --stages 7" | "--stages"
}

test "a mistake on the command line is explained" with scenarios {
  mistake = each(Mistake.all)
  with_tool(() => {
    result = run_command(mistake.arguments)
    expect result.exit_code == 2 and result.stdout == "" and result.stderr.contains(mistake.message)
  })
}

test "a train whose ratio Python got wrong is left out, and the run says so"
    with Env = FakeEnv.new(), Log = FakeLog.new(), Stdout, Console = FakeStdout.new() {
  Env.arguments = ["--planet", "7", "--shaft", "1", "--own", "10,71,25"]
  Exact.lowest_terms.answer_next(Fraction(1, 7))
  expect main() == 3 and not Stdout.out.contains("drives")
  expect Log.lines.any(line => line.contains("left out 1 train that failed"))
}

test "nothing is recommended for a target that Python got wrong"
    with Env = FakeEnv.new(), Log = FakeLog.new(), Stdout, Console = FakeStdout.new() {
  Env.arguments = ["--planet", "7.1", "--shaft", "1", "--own", "10,70,25"]
  Exact.target.answer_next(exact.Reading {
    planet: Fraction(7, 1),
    shaft: Fraction(1, 1),
    ratio: Fraction(1, 7),
  })

  expect main() == 3 and Stdout.out == ""
  expect Log.lines.any(line => line.contains("target failed its recheck"))
}
