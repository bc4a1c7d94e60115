// The command: reads the options, searches, rechecks and prints the shortlist or the plan.
import cli
import io
import system
import ./drawer { Drawer, Teeth }
import ./exact { Exact, Period, Years }
import ./halves { StageCount }
import ./idlers
import ./limits { Limits }
import ./plan { Orrery, Plan, Planet }
import ./planets
import ./planner
import ./recheck { Candidate, Request }
import ./report
import ./search
import ./shortlist { Shortlist }
import ./train { Train }

// Finds gear trains that keep an orrery's planet in step with the sky.
data Options {
  planet: List<Text>,  // the planet's period, such as 87.9691, or with --keep, Mars=686.98 for each
  shaft: Period,  // the time that a turn of the driving shaft stands for, such as 7 or 1/24
  cut: List<Text>,  // tooth counts that you can cut any number of, such as 12-100,127
  own: List<Text>,  // wheels that you have, such as 20,48x2,60 for a 20, two 48s and a 60
  opposite: Bool,  // turn the planet the opposite way to the shaft
  stages: StageCount = 4,  // the most pairs of wheels in a train
  idler: Teeth?,  // the idler's size in place of the smallest wheel, if you can cut or spare one
  keep: Years?,  // plan all the planets from one drawer, each within a degree for this long
}
  where planet.size > 0, "--planet is needed",
    cut.size + own.size > 0, "list your wheels with --cut, --own or both"

Options is cli.Cli {
  planet as "--planet [NAME=]DAYS",
  shaft as "--shaft DAYS",
  cut as "--cut TEETH",
  own as "--own TEETH",
  stages as "--stages N",
  idler as "--idler TEETH",
  keep as "--keep YEARS"
}

const no_train: u8 = 1
const bad_usage: u8 = 2
const failed_recheck: u8 = 3
const stopped_early: u8 = 4

fn complain(exit_code: u8, message: Str) -> u8 {
  io.report(exit_code, "orrery: {system.unquoted_line(message)}")
}

fn warn(message: Str) { _ = complain(0, message) }

// Whether the request is just what the options ask for.
spec fn Options.asks_for(self, request: Request) -> Bool {
  @planet.size == 1
    and exact.is_entered_as(request.target.planet, @planet[0])
    and exact.is_entered_as(request.target.shaft, @shaft)
    and (request.direction == :opposite) == @opposite
}

// Whether the orrery has just the planets, the directions and the years that the options ask for.
spec fn Options.asks_to_plan(self, orrery: Orrery) -> Bool {
  @keep is some(years)
    and exact.is_entered_as(orrery.years, years)
    and orrery.planets.size == @planet.size
    and every at, planet in orrery.planets { @describes(planet, @planet[at]) }
}

spec fn Options.describes(self, planet: Planet, text: Text) -> Bool {
  exact.is_entered_as(planet.target.shaft, @shaft) and any named: planets.Named {
    named.is_written_as(text)
      and planet.name == named.name
      and exact.is_entered_as(planet.target.planet, named.period)
      and (planet.direction == :opposite) == (named.is_reversed != @opposite)
  }
}

fn main() -> u8 {
  claim never uses report.report except [recommend]
  claim before recommend(request, most_stages, idler) {
    any cli.read<Options>(_, _, _, _, _) returned options {
      options.asks_for(request)
        and most_stages == options.stages
        and idler == options.idler
        and Drawer.parse(options.cut, options.own) returns wheels
        and identical(request.drawer, wheels)
    }
  }

  claim never uses report.plan_report except [propose]
  claim before propose(orrery, most_stages, _, idler) {
    any cli.read<Options>(_, _, _, _, _) returned options {
      options.asks_to_plan(orrery)
        and most_stages == options.stages
        and idler == options.idler
        and Drawer.parse(options.cut, options.own) returns wheels
        and identical(orrery.drawer, wheels)
    }
  }

  options = cli.read<Options>("orrery") catch e { return cli.report(e) }
  wheels = Drawer.parse(options.cut, options.own) catch e {
    return complain(bad_usage, "\"{e.entry}\": {e.problem.message}")
  }

  answer(options, wheels) catch e {
    return match e {
      planets.Mistake(mistake) => complain(bad_usage, "--planet: {mistake.message} (see --help)")
      exact.WrongTarget(_) =>
        complain(failed_recheck, "Python's target failed its recheck, which is a bug")
    }
  }
}

fn answer(options: Options, wheels: Drawer) -> u8 {
  if options.keep is some(years) {
    return propose(read_orrery(options, years, wheels), options.stages, idler: options.idler)
  }

  target = exact.read_target(planets.parse_single(options.planet), options.shaft)
  direction: train.Direction = if options.opposite { :opposite } else { :same }
  recommend(Request { target, direction, drawer: wheels }, options.stages, options.idler)
}

fn read_orrery(options: Options, years: Years, wheels: Drawer) -> Orrery {
  claim if succeeds and options.keep == years {
    options.asks_to_plan(result) and identical(result.drawer, wheels)
  }

  wanted = planets.parse_named(options.planet).map(named => Planet {
    name: named.name,
    target: exact.read_target(named.period, options.shaft),
    direction: if named.is_reversed != options.opposite { :opposite } else { :same },
  })

  Orrery { planets: wanted, years: exact.read_years(years), drawer: wheels }
}

// Searches, prints the plan and returns the exit code.
fn propose(
  orrery: Orrery,
  most_stages: StageCount,
  limits: Limits = Limits {},
  idler: Teeth? = none,
) -> u8 {
  // No plan is shown unless it can be built at once, and every planet in it keeps its place.
  claim before report.plan_report(shown) {
    identical(shown.orrery, orrery) and orrery.is_built_by(shown.entries.map(entry => entry.train))
  }

  // It's the plan that was found, with idlers of the chosen size as far as the drawer allows.
  claim before report.plan_report(shown) {
    printed = shown.entries.map(entry => entry.train)
    idlers.follow_choice(printed, idler, orrery.drawer)
      and any planner.plan(_, _, _) returned outcome {
        outcome.trains is some(usual) and idlers.are_resized(usual, printed, idler)
      }
  }

  claim if result == 0 {
    any report.plan_report(_) returned text { Console.print(text.trim_end()) called }
  } else {
    Console.print never called
  }

  // A search that stopped early never passes for one that showed there's no plan.
  claim if result == no_train {
    any planner.plan(_, _, _) returned outcome {
      outcome.trains is none and not outcome.stopped_early()
    }
  }

  outcome = planner.plan(orrery, most_stages, limits)
  found = outcome.trains else {
    exit_code = if outcome.stopped_early() { stopped_early } else { no_train }
    return complain(exit_code, report.why_no_plan(outcome))
  }

  trains = idlers.resize_together(found, idler, orrery.drawer)
  checked = Plan.of(orrery, with_reduced_ratios(trains))
    else return complain(failed_recheck, "the plan failed its recheck, which is a bug")

  Console.print(report.plan_report(checked).trim_end())
  if report.idler_warning(trains, idler) is some(warning) { warn(warning) }
  if outcome.stopped_early() { Console.print(report.plan_stopped_early) }

  0
}

// Searches, prints the shortlist and returns the exit code.
fn recommend(request: Request, most_stages: StageCount, idler: Teeth?) -> u8 {
  // No train is shown if the drawer allows another that's both simpler and more accurate.
  claim before report.report(list) {
    identical(list.request, request)
      and every entry in list.entries { request.is_best(entry.train) }
  }

  // An idler only has another size than the chosen one if there's no such wheel to spare.
  claim before report.report(list) {
    every entry in list.entries { idlers.follow_choice([entry.train], idler, request.drawer) }
  }

  // The builder is only sent away if no train can be built, of any length.
  claim if result == no_train {
    every layout: Train { not request.can_build(layout) }
  }

  // Otherwise every train that the search found is printed, unless the run reports a bug.
  claim result == no_train or result == failed_recheck or any report.report(list) returned text {
    list.entries.size > 0
      and (every found in search.search(request, most_stages).trains {
        any entry in list.entries { idlers.is_resized(found, entry.train, idler) }
      })
      and Console.print(text.trim_end()) called
  }

  // That can only be a ratio that Python changed as it reduced it.
  claim if result == failed_recheck { has_changed_a_ratio() }

  outcome = search.search(request, most_stages)
  if outcome.trains.is_empty() { return complain(no_train, report.why_no_train) }

  trains = idlers.resize_each(outcome.trains, idler, request.drawer)
  prove every at, resized in trains { request.is_best(resized) } by {
    idlers.best_stays_best(request, outcome.trains[at], resized, idler)
  }

  list = Shortlist(request, with_reduced_ratios(trains))
  Console.print(report.report(list).trim_end())
  if report.idler_warning(trains, idler) is some(warning) { warn(warning) }

  if outcome.gave_up_at is some(stages) { Console.print(report.shortlist_stopped_early(stages)) }

  if list.rejected > 0 {
    left_out = list.rejected.with_noun("train", "trains")
    return complain(failed_recheck, "left out {left_out} that failed the recheck, which is a bug")
  }

  0
}

spec fn has_changed_a_ratio() -> Bool {
  any Exact.lowest_terms(ratio) returned reduced { not reduced.value().equals(ratio.value()) }
}

fn with_reduced_ratios(trains: [Train]) -> List<Candidate> {
  claim result.size == trains.size
  claim every at, found in trains { result[at].train == found }
  claim has_changed_a_ratio()
    or every candidate in result { candidate.ratio.value().equals(candidate.train.true_ratio()) }

  trains.map(found => Candidate { train: found, ratio: Exact.lowest_terms(found.ratio()) })
}
