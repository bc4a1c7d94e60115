// Plans for a whole orrery. Searches that stop early are in src/plan_job.tests.
import server/scenarios { CommandResult, run_command }
import ./command { with_tool }

test "six planets share a drawer of old wheels" with scenarios {
  arguments = "--planet Mercury=87.9691 --planet Venus=224.701 --planet Earth=365.25636 "
    + "--planet Mars=686.98 --planet Jupiter=4332.59 --planet Saturn=10759.22 "
    + "--shaft 365.25636 --keep 25 "
    + "--own 12x2,15,16,18,20x2,24,25,28,30x2,32,35,36,38,40x2,42,45,47,48,50,54,56,57,59,60x2,61,64,72,76,79,80,90,96,100,120"
  expected = CommandResult {
    stdout: """
      Mercury, the same way round
      8 wheels: loses 1° in 65.8 years
        ratio 221616/53375, period about 87.9699941114 days
        24  on the shaft  drives  20  on arbor A
        36  on arbor A    drives  25  on arbor B
        57  on arbor B    drives  28  on arbor C
        72  on arbor C    drives  61  on the planet

      Venus, the same way round
      4 wheels: loses 1° in 240 years
        ratio 1593/980, period about 224.70259435 days
        54  on the shaft  drives  35  on arbor A
        59  on arbor A    drives  56  on the planet

      Earth, the same way round
      3 wheels: exact, never drifts
        ratio 1/1, period about 365.25636 days
        30  on the shaft  drives  16  (idler)
        16  (idler)       drives  30  on the planet

      Mars, the same way round
      3 wheels: loses 1° in 72 years
        ratio 42/79, period about 687.02982 days
        42  on the shaft  drives  20  (idler)
        20  (idler)       drives  79  on the planet

      Jupiter, the same way round
      4 wheels: gains 1° in 39.3 years
        ratio 27/320, period about 4,328.96426667 days
        15  on the shaft  drives  50  on arbor A
        18  on arbor A    drives  64  on the planet

      Saturn, the same way round
      4 wheels: gains 1° in 29.4 years
        ratio 8/235, period about 10,729.405575 days
        12  on the shaft  drives  47  on arbor A
        12  on arbor A    drives  90  on the planet

      Wheels in all: 26
      From the drawer: 12x2,15,16,18,20x2,24,25,28,30x2,35,36,42,47,50,54,56,57,59,61,64,72,79,90
      To cut: none
      Left in the drawer: 32,38,40x2,45,48,60x2,76,80,96,100,120

      Wheels on the same arbor turn together. Drift is measured against the periods as entered.

      """,
  }

  with_tool(() => { expect run_command(arguments) == expected })
}

test "a planet gets a train that its shortlist wouldn't show, to leave a wheel for another"
    with scenarios {
  arguments = "--planet Mars=686.98 --planet Venus=224.701 --shaft 365.25636 --keep 5 "
    + "--own 12,18,25,35,38,42,50,60,79"
  expected = CommandResult {
    stdout: """
      Mars, the same way round
      4 wheels: gains 1° in 8.79 years
        ratio 133/250, period about 686.572105263 days
        38  on the shaft  drives  50  on arbor A
        42  on arbor A    drives  60  on the planet

      Venus, the same way round
      4 wheels: loses 1° in 7.33 years
        ratio 1422/875, period about 224.753386076 days
        18  on the shaft  drives  25  on arbor A
        79  on arbor A    drives  35  on the planet

      Wheels in all: 8
      From the drawer: 18,25,35,38,42,50,60,79
      To cut: none
      Left in the drawer: 12

      Wheels on the same arbor turn together. Drift is measured against the periods as entered.

      """,
  }

  with_tool(() => { expect run_command(arguments) == expected })
}

test "owned wheels are used before any are cut, and a minus sign reverses a planet" with scenarios {
  arguments = "--planet Mercury=87.9691 --planet Mars=686.98 --planet \"Moon's nodes=-6798.38\" "
    + "--shaft 365.25636 --keep 2000 --cut 12-120 --own 12,25x3,127,151"
  expected = CommandResult {
    stdout: """
      Mercury, the same way round
      4 wheels: loses 1° in 5,498 years
        ratio 2375/572, period about 87.9691107032 days
        25  on the shaft  drives  22  on arbor A
        95  on arbor A    drives  26  on the planet

      Mars, the same way round
      4 wheels: loses 1° in 28,654 years
        ratio 1225/2304, period about 686.980125257 days
        35  on the shaft  drives  48  on arbor A
        35  on arbor A    drives  48  on the planet

      Moon's nodes, the opposite way round
      5 wheels: loses 1° in 5,377 years
        ratio 328/6105, period about 6,798.44535915 days
        16  on the shaft  drives  110  on arbor A
        41  on arbor A    drives   12  (idler)
        12  (idler)       drives  111  on the planet

      Wheels in all: 13
      From the drawer: 12,25
      To cut: 16,22,26,35x2,41,48x2,95,110,111
      Left in the drawer: 25x2,127,151

      Wheels on the same arbor turn together. Drift is measured against the periods as entered.

      """,
  }

  with_tool(() => { expect run_command(arguments) == expected })
}

test "a minus sign reverses --opposite too" with scenarios {
  with_tool(() => {
    shown =
      run_command("--planet A=2 --planet B=-2 --shaft 1 --keep 1 --cut 10-20 --opposite").stdout
    expect shown.contains("A, the opposite way round\n2 wheels")
    expect shown.contains("B, the same way round\n3 wheels")
  })
}

test "a train that drifts a degree in just the years that were asked for qualifies" with scenarios {
  arguments = "--planet Edge=131490/181 --shaft 365.25 --keep 1 --own 20,40 --opposite"
  expected = CommandResult {
    stdout: """
      Edge, the opposite way round
      2 wheels: loses 1° in 1 year
        ratio 1/2, period about 730.5 days
        20  on the shaft  drives  40  on the planet

      Wheels in all: 2
      From the drawer: 20,40
      To cut: none
      Left in the drawer: none

      Wheels on the same arbor turn together. Drift is measured against the periods as entered.

      """,
  }

  with_tool(() => { expect run_command(arguments) == expected })
}

test "with no plan, the message names the hopeless planets, or says the wheels are too few"
    with scenarios {
  rest = "--planet Mars=686.98 --shaft 365.25636 --keep 10 --own 20x2,25,47,60"
  with_tool(() => {
    expect run_command("--planet Earth=365.25636 {rest}") == CommandResult {
      exit_code: 1,
      stderr: "orrery: no plan: there are too few wheels to share\n",
    }

    expect run_command("--planet Venus=224.701 {rest} --planet Saturn=10759.22") == CommandResult {
      exit_code: 1,
      stderr: "orrery: no plan: no train qualifies, even with the drawer to itself, for Venus, Saturn\n",
    }
  })
}
