// These tests give main wrong answers from Python. Those of its ordinary runs are in scenes/.
import system { FakeEnv, FakeLog, FakeStdout }
import ./exact { Exact }
import ./fraction { Fraction }

test "a train whose ratio Python got wrong is left out, and the run says so"
    with Env = FakeEnv.new(), Log = FakeLog.new(), Stdout, Console = FakeStdout.new() {
  Env.arguments = ["--planet", "7", "--shaft", "1", "--own", "10,71,25"]
  Exact.lowest_terms.answer_next(Fraction(1, 7))
  expect main() == 3 and not Stdout.out.contains("drives")
  expect Log.lines.any(line => line.contains("left out 1 train that failed"))
}

test "nothing is recommended for a target that Python got wrong"
    with Env = FakeEnv.new(), Log = FakeLog.new(), Stdout, Console = FakeStdout.new() {
  Env.arguments = ["--planet", "7.1", "--shaft", "1", "--own", "10,70,25"]
  Exact.target.answer_next(exact.Reading {
    planet: Fraction(7, 1),
    shaft: Fraction(1, 1),
    ratio: Fraction(1, 7),
  })

  expect main() == 3 and Stdout.out == ""
  expect Log.lines.any(line => line.contains("target failed its recheck"))
}
