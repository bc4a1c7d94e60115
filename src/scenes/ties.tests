// Each of these orreries has two plans that are equally good, and has to keep the one that it gets.
import server/scenarios { CommandResult, run_command }
import ./command { with_tool }

test "a tie between plans from a drawer of old wheels keeps going one way" with scenarios {
  arguments = "--planet Earth=365.25636 --planet Mars=686.98 --planet Mercury=87.9691 "
    + "--shaft 365.25636 --keep 1 --own 12-13,20x2,42,54,79 --own 15-16x2,36 --idler 36"
  expected = CommandResult {
    stdout: """
      Earth, the same way round
      3 wheels: exact, never drifts
        ratio 1/1, period about 365.25636 days
        15  on the shaft  drives  36  (idler)
        36  (idler)       drives  15  on the planet

      Mars, the same way round
      3 wheels: loses 1° in 72 years
        ratio 42/79, period about 687.02982 days
        42  on the shaft  drives  16  (idler)
        16  (idler)       drives  79  on the planet

      Mercury, the same way round
      3 wheels: gains 1° in 1.58 years
        ratio 54/13, period about 87.9320866667 days
        54  on the shaft  drives  16  (idler)
        16  (idler)       drives  13  on the planet

      Wheels in all: 9
      From the drawer: 13,15x2,16x2,36,42,54,79
      To cut: none
      Left in the drawer: 12,20x2

      Wheels on the same arbor turn together. Drift is measured against the periods as entered.

      """,
    stderr: "orrery: --idler 36: 2 trains keep their usual idlers, as you can't cut that size and have too few to spare\n",
  }

  with_tool(() => { expect run_command(arguments) == expected })
}

test "a tie between plans with a few odd wheels keeps going one way" with scenarios {
  arguments = "--planet D7=7 --planet D12=12 --planet D36=36 --planet D30=30 --planet D90=90 "
    + "--planet D100=100 --planet D24=24 --planet D60=60 "
    + "--shaft 1 --keep 100 --cut 24-72 --own 6x2,8,10"
  expected = CommandResult {
    stdout: """
      D7, the same way round
      4 wheels: exact, never drifts
        ratio 1/7, period about 7 days
        24  on the shaft  drives  63  on arbor A
        24  on arbor A    drives  64  on the planet

      D12, the same way round
      3 wheels: exact, never drifts
        ratio 1/12, period about 12 days
         6  on the shaft  drives  24  (idler)
        24  (idler)       drives  72  on the planet

      D36, the same way round
      8 wheels: exact, never drifts
        ratio 1/36, period about 36 days
        24  on the shaft  drives  54  on arbor A
        24  on arbor A    drives  54  on arbor B
        24  on arbor B    drives  64  on arbor C
        24  on arbor C    drives  64  on the planet

      D30, the same way round
      8 wheels: exact, never drifts
        ratio 1/30, period about 30 days
        24  on the shaft  drives  48  on arbor A
        24  on arbor A    drives  54  on arbor B
        24  on arbor B    drives  60  on arbor C
        24  on arbor C    drives  64  on the planet

      D90, the same way round
      4 wheels: exact, never drifts
        ratio 1/90, period about 90 days
        6  on the shaft  drives  60  on arbor A
        8  on arbor A    drives  72  on the planet

      D100, the same way round
      8 wheels: exact, never drifts
        ratio 1/100, period about 100 days
        10  on the shaft  drives  60  on arbor A
        24  on arbor A    drives  60  on arbor B
        24  on arbor B    drives  60  on arbor C
        24  on arbor C    drives  64  on the planet

      D24, the same way round
      7 wheels: exact, never drifts
        ratio 1/24, period about 24 days
        24  on the shaft  drives  64  on arbor A
        24  on arbor A    drives  72  on arbor B
        24  on arbor B    drives  24  (idler)
        24  (idler)       drives  72  on the planet

      D60, the same way round
      8 wheels: exact, never drifts
        ratio 1/60, period about 60 days
        24  on the shaft  drives  60  on arbor A
        24  on arbor A    drives  64  on arbor B
        24  on arbor B    drives  72  on arbor C
        24  on arbor C    drives  72  on the planet

      Wheels in all: 50
      From the drawer: 6x2,8,10
      To cut: 24x22,48,54x3,60x6,63,64x7,72x6
      Left in the drawer: none

      Wheels on the same arbor turn together. Drift is measured against the periods as entered.

      """,
  }

  with_tool(() => { expect run_command(arguments) == expected })
}
