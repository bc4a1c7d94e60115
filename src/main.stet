// The command: reads the options, and prints the ratio that a train has to match.
import cli
import io
import ./exact { Period }

// Finds gear trains that keep an orrery's planet in step with the sky.
data Options {
  planet: Period,  // the planet's period, such as 87.9691
  shaft: Period,   // the time that one turn of the driving shaft stands for, such as 365.25 or 1/24
}

Options is cli.Cli { planet as "--planet DAYS", shaft as "--shaft DAYS" }

fn main() -> u8 {
  options = cli.read<Options>("orrery") catch e { return cli.report(e) }
  target = exact.target(options.planet, options.shaft) catch _ {
    return io.report(3, "orrery: Python's target failed its recheck")
  }

  Console.print("Target: {target.ratio} turns of the planet for each turn of the shaft.")
  0
}
