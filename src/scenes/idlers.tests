// Choosing the idler's size, with --idler.
import server/scenarios { CommandResult, run_command }
import ./command { with_tool }

// ## Shortlists

test "a shortlist gets the chosen idler where it needs one" with scenarios {
  arguments = "--planet 87.9691 --shaft 365.25636 --cut 12-120 --stages 2 --idler 30"
  expected = CommandResult {
    stdout: """
      Target: 18262818/4398455 turns of the planet for each turn of the shaft, the same way round.

      3 wheels: gains 1° in 1.58 years
        ratio 54/13, period about 87.9320866667 days
        54  on the shaft  drives  30  (idler)
        30  (idler)       drives  13  on the planet

      4 wheels: loses 1° in 5,498 years
        ratio 2375/572, period about 87.9691107032 days
        25  on the shaft  drives  22  on arbor A
        95  on arbor A    drives  26  on the planet

      Wheels on the same arbor turn together. Drift is measured against the periods as entered.

      """,
  }

  with_tool(() => { expect run_command(arguments) == expected })
}

test "the last --idler counts, and sits in the last stage" with scenarios {
  arguments = "--planet 29.530589 --shaft 1 --own 8x2,12,20,30,48x2,59,60,64 --opposite "
    + "--stages 2 --idler 20 --idler 30"
  expected = CommandResult {
    stdout: """
      Target: 1000000/29530589 turns of the planet for each turn of the shaft, the opposite way round.

      2 wheels: gains 1° in 0.0304 days
        ratio 1/8, period about 8 days
        8  on the shaft  drives  64  on the planet

      5 wheels: gains 1° in 79.1 days
        ratio 2/59, period about 29.5 days
         8  on the shaft  drives  48  on arbor A
        12  on arbor A    drives  30  (idler)
        30  (idler)       drives  59  on the planet

      Wheels on the same arbor turn together. Drift is measured against the periods as entered.

      """,
  }

  with_tool(() => { expect run_command(arguments) == expected })
}

test "an idler's size outside --cut isn't taken to be one that can be cut" with scenarios {
  arguments = "--planet 60182 --shaft 365.25636 --cut 12-30 --stages 1 --idler 40"
  expected = CommandResult {
    stdout: """
      Target: 9131409/1504550000 turns of the planet for each turn of the shaft, the same way round.

      3 wheels: gains 1° in 2.57 days
        ratio 2/5, period about 913.1409 days
        12  on the shaft  drives  12  (idler)
        12  (idler)       drives  30  on the planet

      Wheels on the same arbor turn together. Drift is measured against the periods as entered.

      """,
    stderr: "orrery: --idler 40: 1 train keeps its usual idler, as you can't cut that size and have too few to spare\n",
  }

  with_tool(() => { expect run_command(arguments) == expected })
}

test "a shortlist never shows an idler that can't be had, and says so" with scenarios {
  week = "--planet 7 --shaft 1 --own 10,70,25"
  teeth = each(1, 40, 70)
  with_tool(() => {
    expect run_command("{week} --idler {teeth}") == CommandResult {
      stdout: run_command(week).stdout,
      stderr: "orrery: --idler {teeth}: 1 train keeps its usual idler, as you can't cut that size and have too few to spare\n",
    }

    expect run_command("{week} --opposite --idler {teeth}") == run_command("{week} --opposite")
  })
}

// ## Plans

test "the chosen idler serves every planet, and is counted in the lists of wheels" with scenarios {
  arguments = "--planet Earth=365.25636 --planet Mars=686.98 --planet Venus=224.701 "
    + "--planet Nodes=-6798.38 --shaft 365.25636 --keep 50 --cut 12-120 --own 12,40,79 "
    + "--idler 40"
  expected = CommandResult {
    stdout: """
      Earth, the same way round
      3 wheels: exact, never drifts
        ratio 1/1, period about 365.25636 days
        12  on the shaft  drives  40  (idler)
        40  (idler)       drives  12  on the planet

      Mars, the same way round
      3 wheels: loses 1° in 72 years
        ratio 42/79, period about 687.02982 days
        42  on the shaft  drives  40  (idler)
        40  (idler)       drives  79  on the planet

      Venus, the same way round
      4 wheels: gains 1° in 101,823 years
        ratio 2726/1677, period about 224.700996229 days
        47  on the shaft  drives  39  on arbor A
        58  on arbor A    drives  43  on the planet

      Nodes, the opposite way round
      5 wheels: loses 1° in 5,377 years
        ratio 328/6105, period about 6,798.44535915 days
        16  on the shaft  drives  110  on arbor A
        41  on arbor A    drives   40  (idler)
        40  (idler)       drives  111  on the planet

      Wheels in all: 15
      From the drawer: 12,40,79
      To cut: 12,16,39,40x2,41,42,43,47,58,110,111
      Left in the drawer: none

      Wheels on the same arbor turn together. Drift is measured against the periods as entered.

      """,
  }

  with_tool(() => { expect run_command(arguments) == expected })
}

test "owned idlers come from the drawer, and those they replace are left in it" with scenarios {
  arguments = "--planet Earth=365.25636 --planet Mars=686.98 --shaft 365.25636 --keep 25 "
    + "--own 12,15,20x2,36x3,42,79 --idler 36"
  expected = CommandResult {
    stdout: """
      Earth, the same way round
      3 wheels: exact, never drifts
        ratio 1/1, period about 365.25636 days
        20  on the shaft  drives  36  (idler)
        36  (idler)       drives  20  on the planet

      Mars, the same way round
      3 wheels: loses 1° in 72 years
        ratio 42/79, period about 687.02982 days
        42  on the shaft  drives  36  (idler)
        36  (idler)       drives  79  on the planet

      Wheels in all: 6
      From the drawer: 20x2,36x2,42,79
      To cut: none
      Left in the drawer: 12,15,36

      Wheels on the same arbor turn together. Drift is measured against the periods as entered.

      """,
  }

  with_tool(() => { expect run_command(arguments) == expected })
}

test "the largest idler fits the columns" with scenarios {
  arguments = "--planet Mars=686.98 --shaft 365.25636 --keep 25 --cut 12-120,1000 --stages 1 "
    + "--idler 1000"
  expected = CommandResult {
    stdout: """
      Mars, the same way round
      3 wheels: loses 1° in 72 years
        ratio 42/79, period about 687.02982 days
          42  on the shaft  drives  1000  (idler)
        1000  (idler)       drives    79  on the planet

      Wheels in all: 3
      From the drawer: none
      To cut: 42,79,1000
      Left in the drawer: none

      Wheels on the same arbor turn together. Drift is measured against the periods as entered.

      """,
  }

  with_tool(() => { expect run_command(arguments) == expected })
}

test "a plan with too few of the chosen idler uses those that there are" with scenarios {
  arguments = "--planet A=2 --planet B=3 --planet C=4 --shaft 1 --keep 1 --cut 10-40 --own 99"
  with_tool(() => {
    result = run_command("{arguments} --idler 99")
    expect result.exit_code == 0 and result.stderr.contains("2 trains keep their usual idlers")
    expect result.stdout.contains("99  (idler)       drives  20  on the planet")
    expect result.stdout.contains("From the drawer: 99\nTo cut: 10x5,20,30,40\n")
  })
}
