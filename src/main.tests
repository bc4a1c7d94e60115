// These tests run the real main on a simulated machine.
import system { FakeEnv, FakeLog, FakeStdout }
import server/scenarios { CommandResult, run_command }
import ./exact { Exact }
import ./fraction { Fraction }

fn with_tool(scene: fn()) { scenarios.run(main, autostart: false, scene) }

test "a week from a daily shaft takes an idler, unless it may turn backward" with scenarios {
  with_tool(() => {
    expect run_command("--planet 7 --shaft 1 --own 10,70,25") == CommandResult {
      stdout: """
        Target: 1/7 turns of the planet for each turn of the shaft, the same way round.

        3 wheels: exact, never drifts
          ratio 1/7, period about 7 days
          10  on the shaft  drives  25  (idler)
          25  (idler)       drives  70  on the planet

        Wheels on the same arbor turn together. Drift is measured against the periods as entered.

        """,
    }

    expect run_command("--planet 7 --shaft 1 --own 10,70,25 --opposite").stdout
      .contains("2 wheels: exact")
  })
}

test "a miss too small for a float isn't called exact" with scenarios {
  arguments = "--planet 2.0000000000000000000000001 --shaft 1 --cut 10-40"
  expected = CommandResult {
    stdout: """
      Target: 10000000000000000000000000/20000000000000000000000001 turns of the planet for each turn of the shaft, the same way round.

      3 wheels: gains 1° in 304,205,643,014,677,922,275 years
        ratio 1/2, period about 2 days
        10  on the shaft  drives  10  (idler)
        10  (idler)       drives  20  on the planet

      Wheels on the same arbor turn together. Drift is measured against the periods as entered.

      """,
  }

  with_tool(() => { expect run_command(arguments) == expected })
}

test "a shaft's period may be a fraction, and a range of owned wheels may have a count"
    with scenarios {
  arguments = "--planet 29.530589 --shaft 1/24 --own 8-10x2,59,60,64,96,100x2,120"
  expected = CommandResult {
    stdout: """
      Target: 125000/88591767 turns of the planet for each turn of the shaft, the same way round.

      3 wheels: gains 1° in 0.00177 days
        ratio 1/15, period about 0.625 days
        8  on the shaft  drives    8  (idler)
        8  (idler)       drives  120  on the planet

      4 wheels: gains 1° in 0.0295 days
        ratio 2/375, period about 7.8125 days
        8  on the shaft  drives  100  on arbor A
        8  on arbor A    drives  120  on the planet

      7 wheels: gains 1° in 79.1 days
        ratio 1/708, period about 29.5 days
         8  on the shaft  drives   59  on arbor A
         8  on arbor A    drives   64  on arbor B
        10  on arbor B    drives    9  (idler)
         9  (idler)       drives  120  on the planet

      Wheels on the same arbor turn together. Drift is measured against the periods as entered.

      """,
  }

  with_tool(() => { expect run_command(arguments) == expected })
}

test "--stages limits a train's length" with scenarios {
  with_tool(() => {
    moon = "--planet 29.530589 --shaft 1 --cut 8-30"
    expect run_command(moon).stdout.contains("8 wheels")
    expect not run_command("{moon} --stages 3").stdout.contains("8 wheels")
  })
}

test "a drawer with no wheel for the idler has no train" with scenarios {
  with_tool(() => {
    result = run_command("--planet 7 --shaft 1 --own 10,70")
    expect result.exit_code == 1
      and result.stdout == ""
      and result.stderr.contains("too few wheels")
  })
}

table Mistake | arguments: Str                                | message: Str {
  zero_period | "--planet 0 --shaft 1 --cut 12"               | "--planet: has to be a number of days"
  no_shaft    | "--planet 7 --cut 12"                         | "--shaft is needed"
  no_wheels   | "--planet 7 --shaft 1"                        | "list your wheels"
  bad_range   | "--planet 7 --shaft 1 --own 5,60-12"          | "\"60-12\": a range starts with its smaller end"
  too_long    | "--planet 7 --shaft 1 --cut 12 --stages 7"    | "--stages"
  no_planet   | "--shaft 1 --cut 12"                          | "--planet is needed"
  negative    | "--planet -7 --shaft 1 --cut 12"              | "--planet: has to be a number of days"
  named       | "--planet Week=7 --shaft 1 --cut 12"          | "--keep"
  two_planets | "--planet 87.9691 --planet 224.701 --shaft 365.25636 --cut 12-60" | "--keep"
  unnamed     | "--planet 7 --shaft 1 --cut 12 --keep 1"      | "NAME=DAYS"
  zero_years  | "--planet Week=7 --shaft 1 --cut 12 --keep 0" | "--keep: has to be a number of years"
  same_name   | "--planet Mars=686.98 --planet Mars=687 --shaft 365.25636 --keep 10 --cut 12-60" | "the same name"
  zero_idler  | "--planet 686.98 --shaft 365.25636 --cut 12-120 --idler 0" | "--idler"
  large_idler | "--planet 686.98 --shaft 365.25636 --cut 12-120 --idler 1001" | "--idler"
  idler_range | "--planet 686.98 --shaft 365.25636 --cut 12-120 --idler 30-40" | "--idler"
}

test "a mistake on the command line is explained" with scenarios {
  mistake = each(Mistake.all)
  with_tool(() => {
    result = run_command(mistake.arguments)
    expect result.exit_code == 2 and result.stdout == "" and result.stderr.contains(mistake.message)
  })
}

test "a count that's written first is refused" with scenarios {
  with_tool(() => {
    result = run_command("--planet 686.98 --shaft 365.25636 --own 2x48,3x20,42,79")
    expect result.exit_code == 2 and result.stdout == ""
    expect result.stderr.contains("\"2x48\": the size comes first, as in 48x2")
  })
}

test "a few tiny wheels, many larger ones and ranges are read as they're written" with scenarios {
  arguments = "--planet 48 --shaft 1 --own 1x5,6x48,2-5x6,48 --opposite --stages 1"
  expected = CommandResult {
    stdout: """
      Target: 1/48 turns of the planet for each turn of the shaft, the opposite way round.

      2 wheels: exact, never drifts
        ratio 1/48, period about 48 days
        1  on the shaft  drives  48  on the planet

      Wheels on the same arbor turn together. Drift is measured against the periods as entered.

      """,
  }

  with_tool(() => { expect run_command(arguments) == expected })
}

test "a train whose ratio Python got wrong is left out, and the run says so"
    with Env = FakeEnv.new(), Log = FakeLog.new(), Stdout, Console = FakeStdout.new() {
  Env.arguments = ["--planet", "7", "--shaft", "1", "--own", "10,71,25"]
  Exact.lowest_terms.answer_next(Fraction(1, 7))
  expect main() == 3 and not Stdout.out.contains("drives")
  expect Log.lines.any(line => line.contains("left out 1 train that failed"))
}

test "nothing is recommended for a target that Python got wrong"
    with Env = FakeEnv.new(), Log = FakeLog.new(), Stdout, Console = FakeStdout.new() {
  Env.arguments = ["--planet", "7.1", "--shaft", "1", "--own", "10,70,25"]
  Exact.target.answer_next(exact.Reading {
    planet: Fraction(7, 1),
    shaft: Fraction(1, 1),
    ratio: Fraction(1, 7),
  })

  expect main() == 3 and Stdout.out == ""
  expect Log.lines.any(line => line.contains("target failed its recheck"))
}

// ## Plans

test "six planets share a drawer of old wheels" with scenarios {
  arguments = "--planet Mercury=87.9691 --planet Venus=224.701 --planet Earth=365.25636 "
    + "--planet Mars=686.98 --planet Jupiter=4332.59 --planet Saturn=10759.22 "
    + "--shaft 365.25636 --keep 25 "
    + "--own 12x2,15,16,18,20x2,24,25,28,30x2,32,35,36,38,40x2,42,45,47,48,50,54,56,57,59,60x2,61,64,72,76,79,80,90,96,100,120"
  expected = CommandResult {
    stdout: """
      Mercury, the same way round
      8 wheels: loses 1° in 65.8 years
        ratio 221616/53375, period about 87.9699941114 days
        24  on the shaft  drives  20  on arbor A
        36  on arbor A    drives  25  on arbor B
        57  on arbor B    drives  28  on arbor C
        72  on arbor C    drives  61  on the planet

      Venus, the same way round
      4 wheels: loses 1° in 240 years
        ratio 1593/980, period about 224.70259435 days
        54  on the shaft  drives  35  on arbor A
        59  on arbor A    drives  56  on the planet

      Earth, the same way round
      3 wheels: exact, never drifts
        ratio 1/1, period about 365.25636 days
        30  on the shaft  drives  16  (idler)
        16  (idler)       drives  30  on the planet

      Mars, the same way round
      3 wheels: loses 1° in 72 years
        ratio 42/79, period about 687.02982 days
        42  on the shaft  drives  20  (idler)
        20  (idler)       drives  79  on the planet

      Jupiter, the same way round
      4 wheels: gains 1° in 39.3 years
        ratio 27/320, period about 4,328.96426667 days
        15  on the shaft  drives  50  on arbor A
        18  on arbor A    drives  64  on the planet

      Saturn, the same way round
      4 wheels: gains 1° in 29.4 years
        ratio 8/235, period about 10,729.405575 days
        12  on the shaft  drives  47  on arbor A
        12  on arbor A    drives  90  on the planet

      Wheels in all: 26
      From the drawer: 12x2,15,16,18,20x2,24,25,28,30x2,35,36,42,47,50,54,56,57,59,61,64,72,79,90
      To cut: none
      Left in the drawer: 32,38,40x2,45,48,60x2,76,80,96,100,120

      Wheels on the same arbor turn together. Drift is measured against the periods as entered.

      """,
  }

  with_tool(() => { expect run_command(arguments) == expected })
}

test "a planet gets a train that its shortlist wouldn't show, to leave a wheel for another"
    with scenarios {
  arguments = "--planet Mars=686.98 --planet Venus=224.701 --shaft 365.25636 --keep 5 "
    + "--own 12,18,25,35,38,42,50,60,79"
  expected = CommandResult {
    stdout: """
      Mars, the same way round
      4 wheels: gains 1° in 8.79 years
        ratio 133/250, period about 686.572105263 days
        38  on the shaft  drives  50  on arbor A
        42  on arbor A    drives  60  on the planet

      Venus, the same way round
      4 wheels: loses 1° in 7.33 years
        ratio 1422/875, period about 224.753386076 days
        18  on the shaft  drives  25  on arbor A
        79  on arbor A    drives  35  on the planet

      Wheels in all: 8
      From the drawer: 18,25,35,38,42,50,60,79
      To cut: none
      Left in the drawer: 12

      Wheels on the same arbor turn together. Drift is measured against the periods as entered.

      """,
  }

  with_tool(() => { expect run_command(arguments) == expected })
}

test "owned wheels are used before any are cut, and a minus sign reverses a planet" with scenarios {
  arguments = "--planet Mercury=87.9691 --planet Mars=686.98 --planet \"Moon's nodes=-6798.38\" "
    + "--shaft 365.25636 --keep 2000 --cut 12-120 --own 12,25x3,127,151"
  expected = CommandResult {
    stdout: """
      Mercury, the same way round
      4 wheels: loses 1° in 5,498 years
        ratio 2375/572, period about 87.9691107032 days
        25  on the shaft  drives  22  on arbor A
        95  on arbor A    drives  26  on the planet

      Mars, the same way round
      4 wheels: loses 1° in 28,654 years
        ratio 1225/2304, period about 686.980125257 days
        35  on the shaft  drives  48  on arbor A
        35  on arbor A    drives  48  on the planet

      Moon's nodes, the opposite way round
      5 wheels: loses 1° in 5,377 years
        ratio 328/6105, period about 6,798.44535915 days
        16  on the shaft  drives  110  on arbor A
        41  on arbor A    drives   12  (idler)
        12  (idler)       drives  111  on the planet

      Wheels in all: 13
      From the drawer: 12,25
      To cut: 16,22,26,35x2,41,48x2,95,110,111
      Left in the drawer: 25x2,127,151

      Wheels on the same arbor turn together. Drift is measured against the periods as entered.

      """,
  }

  with_tool(() => { expect run_command(arguments) == expected })
}

test "a tie between plans from a drawer of old wheels keeps going one way" with scenarios {
  arguments = "--planet Earth=365.25636 --planet Mars=686.98 --planet Mercury=87.9691 "
    + "--shaft 365.25636 --keep 1 --own 12-13,20x2,42,54,79 --own 15-16x2,36 --idler 36"
  expected = CommandResult {
    stdout: """
      Earth, the same way round
      3 wheels: exact, never drifts
        ratio 1/1, period about 365.25636 days
        15  on the shaft  drives  36  (idler)
        36  (idler)       drives  15  on the planet

      Mars, the same way round
      3 wheels: loses 1° in 72 years
        ratio 42/79, period about 687.02982 days
        42  on the shaft  drives  16  (idler)
        16  (idler)       drives  79  on the planet

      Mercury, the same way round
      3 wheels: gains 1° in 1.58 years
        ratio 54/13, period about 87.9320866667 days
        54  on the shaft  drives  16  (idler)
        16  (idler)       drives  13  on the planet

      Wheels in all: 9
      From the drawer: 13,15x2,16x2,36,42,54,79
      To cut: none
      Left in the drawer: 12,20x2

      Wheels on the same arbor turn together. Drift is measured against the periods as entered.

      """,
    stderr: "orrery: --idler 36: 2 trains keep their usual idlers, as you can't cut that size and have too few to spare\n",
  }

  with_tool(() => { expect run_command(arguments) == expected })
}

test "a tie between plans with a few odd wheels keeps going one way" with scenarios {
  arguments = "--planet D7=7 --planet D12=12 --planet D36=36 --planet D30=30 --planet D90=90 "
    + "--planet D100=100 --planet D24=24 --planet D60=60 "
    + "--shaft 1 --keep 100 --cut 24-72 --own 6x2,8,10"
  expected = CommandResult {
    stdout: """
      D7, the same way round
      4 wheels: exact, never drifts
        ratio 1/7, period about 7 days
        24  on the shaft  drives  63  on arbor A
        24  on arbor A    drives  64  on the planet

      D12, the same way round
      3 wheels: exact, never drifts
        ratio 1/12, period about 12 days
         6  on the shaft  drives  24  (idler)
        24  (idler)       drives  72  on the planet

      D36, the same way round
      8 wheels: exact, never drifts
        ratio 1/36, period about 36 days
        24  on the shaft  drives  54  on arbor A
        24  on arbor A    drives  54  on arbor B
        24  on arbor B    drives  64  on arbor C
        24  on arbor C    drives  64  on the planet

      D30, the same way round
      8 wheels: exact, never drifts
        ratio 1/30, period about 30 days
        24  on the shaft  drives  48  on arbor A
        24  on arbor A    drives  54  on arbor B
        24  on arbor B    drives  60  on arbor C
        24  on arbor C    drives  64  on the planet

      D90, the same way round
      4 wheels: exact, never drifts
        ratio 1/90, period about 90 days
        6  on the shaft  drives  60  on arbor A
        8  on arbor A    drives  72  on the planet

      D100, the same way round
      8 wheels: exact, never drifts
        ratio 1/100, period about 100 days
        10  on the shaft  drives  60  on arbor A
        24  on arbor A    drives  60  on arbor B
        24  on arbor B    drives  60  on arbor C
        24  on arbor C    drives  64  on the planet

      D24, the same way round
      7 wheels: exact, never drifts
        ratio 1/24, period about 24 days
        24  on the shaft  drives  64  on arbor A
        24  on arbor A    drives  72  on arbor B
        24  on arbor B    drives  24  (idler)
        24  (idler)       drives  72  on the planet

      D60, the same way round
      8 wheels: exact, never drifts
        ratio 1/60, period about 60 days
        24  on the shaft  drives  60  on arbor A
        24  on arbor A    drives  64  on arbor B
        24  on arbor B    drives  72  on arbor C
        24  on arbor C    drives  72  on the planet

      Wheels in all: 50
      From the drawer: 6x2,8,10
      To cut: 24x22,48,54x3,60x6,63,64x7,72x6
      Left in the drawer: none

      Wheels on the same arbor turn together. Drift is measured against the periods as entered.

      """,
  }

  with_tool(() => { expect run_command(arguments) == expected })
}

test "a train that drifts a degree in just the years that were asked for qualifies" with scenarios {
  arguments = "--planet Edge=131490/181 --shaft 365.25 --keep 1 --own 20,40 --opposite"
  expected = CommandResult {
    stdout: """
      Edge, the opposite way round
      2 wheels: loses 1° in 1 year
        ratio 1/2, period about 730.5 days
        20  on the shaft  drives  40  on the planet

      Wheels in all: 2
      From the drawer: 20,40
      To cut: none
      Left in the drawer: none

      Wheels on the same arbor turn together. Drift is measured against the periods as entered.

      """,
  }

  with_tool(() => { expect run_command(arguments) == expected })
}

test "a minus sign reverses --opposite too" with scenarios {
  with_tool(() => {
    shown =
      run_command("--planet A=2 --planet B=-2 --shaft 1 --keep 1 --cut 10-20 --opposite").stdout
    expect shown.contains("A, the opposite way round\n2 wheels")
    expect shown.contains("B, the same way round\n3 wheels")
  })
}

test "with no plan, the message names the hopeless planets, or says the wheels are too few"
    with scenarios {
  rest = "--planet Mars=686.98 --shaft 365.25636 --keep 10 --own 20x2,25,47,60"
  with_tool(() => {
    expect run_command("--planet Earth=365.25636 {rest}") == CommandResult {
      exit_code: 1,
      stderr: "orrery: no plan: there are too few wheels to share\n",
    }

    expect run_command("--planet Venus=224.701 {rest} --planet Saturn=10759.22") == CommandResult {
      exit_code: 1,
      stderr: "orrery: no plan: no train qualifies, even with the drawer to itself, for Venus, Saturn\n",
    }
  })
}

// ## Choosing the idler's size

test "a shortlist gets the chosen idler where it needs one" with scenarios {
  arguments = "--planet 87.9691 --shaft 365.25636 --cut 12-120 --stages 2 --idler 30"
  expected = CommandResult {
    stdout: """
      Target: 18262818/4398455 turns of the planet for each turn of the shaft, the same way round.

      3 wheels: gains 1° in 1.58 years
        ratio 54/13, period about 87.9320866667 days
        54  on the shaft  drives  30  (idler)
        30  (idler)       drives  13  on the planet

      4 wheels: loses 1° in 5,498 years
        ratio 2375/572, period about 87.9691107032 days
        25  on the shaft  drives  22  on arbor A
        95  on arbor A    drives  26  on the planet

      Wheels on the same arbor turn together. Drift is measured against the periods as entered.

      """,
  }

  with_tool(() => { expect run_command(arguments) == expected })
}

test "the last --idler counts, and sits in the last stage" with scenarios {
  arguments = "--planet 29.530589 --shaft 1 --own 8x2,12,20,30,48x2,59,60,64 --opposite "
    + "--stages 2 --idler 20 --idler 30"
  expected = CommandResult {
    stdout: """
      Target: 1000000/29530589 turns of the planet for each turn of the shaft, the opposite way round.

      2 wheels: gains 1° in 0.0304 days
        ratio 1/8, period about 8 days
        8  on the shaft  drives  64  on the planet

      5 wheels: gains 1° in 79.1 days
        ratio 2/59, period about 29.5 days
         8  on the shaft  drives  48  on arbor A
        12  on arbor A    drives  30  (idler)
        30  (idler)       drives  59  on the planet

      Wheels on the same arbor turn together. Drift is measured against the periods as entered.

      """,
  }

  with_tool(() => { expect run_command(arguments) == expected })
}

test "the chosen idler serves every planet, and is counted in the lists of wheels" with scenarios {
  arguments = "--planet Earth=365.25636 --planet Mars=686.98 --planet Venus=224.701 "
    + "--planet Nodes=-6798.38 --shaft 365.25636 --keep 50 --cut 12-120 --own 12,40,79 "
    + "--idler 40"
  expected = CommandResult {
    stdout: """
      Earth, the same way round
      3 wheels: exact, never drifts
        ratio 1/1, period about 365.25636 days
        12  on the shaft  drives  40  (idler)
        40  (idler)       drives  12  on the planet

      Mars, the same way round
      3 wheels: loses 1° in 72 years
        ratio 42/79, period about 687.02982 days
        42  on the shaft  drives  40  (idler)
        40  (idler)       drives  79  on the planet

      Venus, the same way round
      4 wheels: gains 1° in 101,823 years
        ratio 2726/1677, period about 224.700996229 days
        47  on the shaft  drives  39  on arbor A
        58  on arbor A    drives  43  on the planet

      Nodes, the opposite way round
      5 wheels: loses 1° in 5,377 years
        ratio 328/6105, period about 6,798.44535915 days
        16  on the shaft  drives  110  on arbor A
        41  on arbor A    drives   40  (idler)
        40  (idler)       drives  111  on the planet

      Wheels in all: 15
      From the drawer: 12,40,79
      To cut: 12,16,39,40x2,41,42,43,47,58,110,111
      Left in the drawer: none

      Wheels on the same arbor turn together. Drift is measured against the periods as entered.

      """,
  }

  with_tool(() => { expect run_command(arguments) == expected })
}

test "owned idlers come from the drawer, and those they replace are left in it" with scenarios {
  arguments = "--planet Earth=365.25636 --planet Mars=686.98 --shaft 365.25636 --keep 25 "
    + "--own 12,15,20x2,36x3,42,79 --idler 36"
  expected = CommandResult {
    stdout: """
      Earth, the same way round
      3 wheels: exact, never drifts
        ratio 1/1, period about 365.25636 days
        20  on the shaft  drives  36  (idler)
        36  (idler)       drives  20  on the planet

      Mars, the same way round
      3 wheels: loses 1° in 72 years
        ratio 42/79, period about 687.02982 days
        42  on the shaft  drives  36  (idler)
        36  (idler)       drives  79  on the planet

      Wheels in all: 6
      From the drawer: 20x2,36x2,42,79
      To cut: none
      Left in the drawer: 12,15,36

      Wheels on the same arbor turn together. Drift is measured against the periods as entered.

      """,
  }

  with_tool(() => { expect run_command(arguments) == expected })
}

test "the largest idler fits the columns" with scenarios {
  arguments = "--planet Mars=686.98 --shaft 365.25636 --keep 25 --cut 12-120,1000 --stages 1 "
    + "--idler 1000"
  expected = CommandResult {
    stdout: """
      Mars, the same way round
      3 wheels: loses 1° in 72 years
        ratio 42/79, period about 687.02982 days
          42  on the shaft  drives  1000  (idler)
        1000  (idler)       drives    79  on the planet

      Wheels in all: 3
      From the drawer: none
      To cut: 42,79,1000
      Left in the drawer: none

      Wheels on the same arbor turn together. Drift is measured against the periods as entered.

      """,
  }

  with_tool(() => { expect run_command(arguments) == expected })
}

test "an idler's size outside --cut isn't taken to be one that can be cut" with scenarios {
  arguments = "--planet 60182 --shaft 365.25636 --cut 12-30 --stages 1 --idler 40"
  expected = CommandResult {
    stdout: """
      Target: 9131409/1504550000 turns of the planet for each turn of the shaft, the same way round.

      3 wheels: gains 1° in 2.57 days
        ratio 2/5, period about 913.1409 days
        12  on the shaft  drives  12  (idler)
        12  (idler)       drives  30  on the planet

      Wheels on the same arbor turn together. Drift is measured against the periods as entered.

      """,
    stderr: "orrery: --idler 40: 1 train keeps its usual idler, as you can't cut that size and have too few to spare\n",
  }

  with_tool(() => { expect run_command(arguments) == expected })
}

test "a shortlist never shows an idler that can't be had, and says so" with scenarios {
  week = "--planet 7 --shaft 1 --own 10,70,25"
  teeth = each(1, 40, 70)
  with_tool(() => {
    expect run_command("{week} --idler {teeth}") == CommandResult {
      stdout: run_command(week).stdout,
      stderr: "orrery: --idler {teeth}: 1 train keeps its usual idler, as you can't cut that size and have too few to spare\n",
    }

    expect run_command("{week} --opposite --idler {teeth}") == run_command("{week} --opposite")
  })
}

test "a plan with too few of the chosen idler uses those that there are" with scenarios {
  arguments = "--planet A=2 --planet B=3 --planet C=4 --shaft 1 --keep 1 --cut 10-40 --own 99"
  with_tool(() => {
    result = run_command("{arguments} --idler 99")
    expect result.exit_code == 0 and result.stderr.contains("2 trains keep their usual idlers")
    expect result.stdout.contains("99  (idler)       drives  20  on the planet")
    expect result.stdout.contains("From the drawer: 99\nTo cut: 10x5,20,30,40\n")
  })
}

test "the help describes --idler" with scenarios {
  with_tool(() => {
    expect run_command("--help").stdout.contains("--idler TEETH")
  })
}
