// The command: reads the options, and hands them to the job that they ask for.
import cli
import ./drawer { Drawer }
import ./exact
import ./exit { bad_usage, complain, failed_recheck }
import ./options { Options }
import ./plan_job { propose }
import ./planets
import ./report
import ./shortlist_job { recommend }

pub fn main() -> u8 {
  claim never uses report.report except [recommend]
  claim before recommend(request, most_stages, idler) {
    any cli.read<Options>(_, _, _, _, _) returned options {
      options.asks_for(request)
        and most_stages == options.stages
        and idler == options.idler
        and Drawer.parse(options.cut, options.own) returns wheels
        and identical(request.drawer, wheels)
    }
  }

  claim never uses report.plan_report except [propose]
  claim before propose(orrery, most_stages, _, idler) {
    any cli.read<Options>(_, _, _, _, _) returned options {
      options.asks_to_plan(orrery)
        and most_stages == options.stages
        and idler == options.idler
        and Drawer.parse(options.cut, options.own) returns wheels
        and identical(orrery.drawer, wheels)
    }
  }

  options = cli.read<Options>("orrery") catch e { return cli.report(e) }
  wheels = Drawer.parse(options.cut, options.own) catch e {
    return complain(bad_usage, "\"{e.entry}\": {e.problem.message}")
  }

  answer(options, wheels) catch e {
    return match e {
      planets.Mistake(mistake) => complain(bad_usage, "--planet: {mistake.message} (see --help)")
      exact.WrongTarget(_) =>
        complain(failed_recheck, "Python's target failed its recheck, which is a bug")
    }
  }
}

fn answer(options: Options, wheels: Drawer) -> u8 {
  if options.keep is some(years) {
    return propose(options.orrery(years, wheels), options.stages, idler: options.idler)
  }

  recommend(options.request(wheels), options.stages, options.idler)
}
