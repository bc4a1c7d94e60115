// Shortlists for one planet.
import server/scenarios { CommandResult, run_command }
import ./command { with_tool }

test "a week from a daily shaft takes an idler, unless it may turn backward" with scenarios {
  with_tool(() => {
    expect run_command("--planet 7 --shaft 1 --own 10,70,25") == CommandResult {
      stdout: """
        Target: 1/7 turns of the planet for each turn of the shaft, the same way round.

        3 wheels: exact, never drifts
          ratio 1/7, period about 7 days
          10  on the shaft  drives  25  (idler)
          25  (idler)       drives  70  on the planet

        Wheels on the same arbor turn together. Drift is measured against the periods as entered.

        """,
    }

    expect run_command("--planet 7 --shaft 1 --own 10,70,25 --opposite").stdout
      .contains("2 wheels: exact")
  })
}

test "a miss too small for a float isn't called exact" with scenarios {
  arguments = "--planet 2.0000000000000000000000001 --shaft 1 --cut 10-40"
  expected = CommandResult {
    stdout: """
      Target: 10000000000000000000000000/20000000000000000000000001 turns of the planet for each turn of the shaft, the same way round.

      3 wheels: gains 1° in 304,205,643,014,677,922,275 years
        ratio 1/2, period about 2 days
        10  on the shaft  drives  10  (idler)
        10  (idler)       drives  20  on the planet

      Wheels on the same arbor turn together. Drift is measured against the periods as entered.

      """,
  }

  with_tool(() => { expect run_command(arguments) == expected })
}

test "--stages limits a train's length" with scenarios {
  with_tool(() => {
    moon = "--planet 29.530589 --shaft 1 --cut 8-30"
    expect run_command(moon).stdout.contains("8 wheels")
    expect not run_command("{moon} --stages 3").stdout.contains("8 wheels")
  })
}

test "a drawer with no wheel for the idler has no train" with scenarios {
  with_tool(() => {
    result = run_command("--planet 7 --shaft 1 --own 10,70")
    expect result.exit_code == 1
      and result.stdout == ""
      and result.stderr.contains("too few wheels")
  })
}
