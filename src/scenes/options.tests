// How the command line is read, and its mistakes.
import server/scenarios { CommandResult, run_command }
import ./command { with_tool }

table Mistake | arguments: Str                                | message: Str {
  zero_period | "--planet 0 --shaft 1 --cut 12"               | "--planet: has to be a number of days"
  no_shaft    | "--planet 7 --cut 12"                         | "--shaft is needed"
  no_wheels   | "--planet 7 --shaft 1"                        | "list your wheels"
  bad_range   | "--planet 7 --shaft 1 --own 5,60-12"          | "\"60-12\": a range starts with its smaller end"
  too_long    | "--planet 7 --shaft 1 --cut 12 --stages 7"    | "--stages"
  no_planet   | "--shaft 1 --cut 12"                          | "--planet is needed"
  negative    | "--planet -7 --shaft 1 --cut 12"              | "--planet: has to be a number of days"
  named       | "--planet Week=7 --shaft 1 --cut 12"          | "--keep"
  two_planets | "--planet 87.9691 --planet 224.701 --shaft 365.25636 --cut 12-60" | "--keep"
  unnamed     | "--planet 7 --shaft 1 --cut 12 --keep 1"      | "NAME=DAYS"
  zero_years  | "--planet Week=7 --shaft 1 --cut 12 --keep 0" | "--keep: has to be a number of years"
  same_name   | "--planet Mars=686.98 --planet Mars=687 --shaft 365.25636 --keep 10 --cut 12-60" | "the same name"
  zero_idler  | "--planet 686.98 --shaft 365.25636 --cut 12-120 --idler 0" | "--idler"
  large_idler | "--planet 686.98 --shaft 365.25636 --cut 12-120 --idler 1001" | "--idler"
  idler_range | "--planet 686.98 --shaft 365.25636 --cut 12-120 --idler 30-40" | "--idler"
}

test "a mistake on the command line is explained" with scenarios {
  mistake = each(Mistake.all)
  with_tool(() => {
    result = run_command(mistake.arguments)
    expect result.exit_code == 2 and result.stdout == "" and result.stderr.contains(mistake.message)
  })
}

test "a bad period is explained in the same words, wherever it's given" with scenarios {
  (arguments, option) = each(
    ("--planet 0 --shaft 1", "--planet"),
    ("--planet Week=0 --shaft 1 --keep 1", "--planet"),
    ("--planet 7 --shaft 0", "--shaft"),
  )

  with_tool(() => {
    expect run_command("{arguments} --cut 12") == CommandResult {
      exit_code: 2,
      stderr: "orrery: {option}: has to be a number of days above 0, such as 87.9691 or 1/24, in at most 100 characters (see --help)\n",
    }
  })
}

test "a count that's written first is refused" with scenarios {
  with_tool(() => {
    result = run_command("--planet 686.98 --shaft 365.25636 --own 2x48,3x20,42,79")
    expect result.exit_code == 2 and result.stdout == ""
    expect result.stderr.contains("\"2x48\": the size comes first, as in 48x2")
  })
}

test "a few tiny wheels, many larger ones and ranges are read as they're written" with scenarios {
  arguments = "--planet 48 --shaft 1 --own 1x5,6x48,2-5x6,48 --opposite --stages 1"
  expected = CommandResult {
    stdout: """
      Target: 1/48 turns of the planet for each turn of the shaft, the opposite way round.

      2 wheels: exact, never drifts
        ratio 1/48, period about 48 days
        1  on the shaft  drives  48  on the planet

      Wheels on the same arbor turn together. Drift is measured against the periods as entered.

      """,
  }

  with_tool(() => { expect run_command(arguments) == expected })
}

test "a shaft's period may be a fraction, and a range of owned wheels may have a count"
    with scenarios {
  arguments = "--planet 29.530589 --shaft 1/24 --own 8-10x2,59,60,64,96,100x2,120"
  expected = CommandResult {
    stdout: """
      Target: 125000/88591767 turns of the planet for each turn of the shaft, the same way round.

      3 wheels: gains 1° in 0.00177 days
        ratio 1/15, period about 0.625 days
        8  on the shaft  drives    8  (idler)
        8  (idler)       drives  120  on the planet

      4 wheels: gains 1° in 0.0295 days
        ratio 2/375, period about 7.8125 days
        8  on the shaft  drives  100  on arbor A
        8  on arbor A    drives  120  on the planet

      7 wheels: gains 1° in 79.1 days
        ratio 1/708, period about 29.5 days
         8  on the shaft  drives   59  on arbor A
         8  on arbor A    drives   64  on arbor B
        10  on arbor B    drives    9  (idler)
         9  (idler)       drives  120  on the planet

      Wheels on the same arbor turn together. Drift is measured against the periods as entered.

      """,
  }

  with_tool(() => { expect run_command(arguments) == expected })
}

test "the help describes --idler" with scenarios {
  with_tool(() => {
    expect run_command("--help").stdout.contains("--idler TEETH")
  })
}
