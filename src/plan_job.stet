// The job of proposing a plan for a whole orrery: search, recheck and print.
import ./drawer { Teeth }
import ./exact
import ./exit { complain, failed_recheck, no_train, stopped_early, warn }
import ./halves { StageCount }
import ./idlers
import ./limits { Limits }
import ./plan { Orrery, Plan }
import ./planner
import ./report

// Searches, prints the plan and returns the exit code.
pub fn propose(
  orrery: Orrery,
  most_stages: StageCount,
  limits: Limits = Limits {},
  idler: Teeth? = none,
) -> u8 {
  // No plan is shown unless it can be built at once, and every planet in it keeps its place.
  claim before report.plan_report(shown) {
    identical(shown.orrery, orrery) and orrery.is_built_by(shown.entries.map(entry => entry.train))
  }

  // It's the plan that was found, with idlers of the chosen size as far as the drawer allows.
  claim before report.plan_report(shown) {
    printed = shown.entries.map(entry => entry.train)
    idlers.follow_choice(printed, idler, orrery.drawer)
      and any planner.plan(_, _, _) returned outcome {
        outcome.trains is some(usual) and idlers.are_resized(usual, printed, idler)
      }
  }

  claim if result == 0 {
    any report.plan_report(_) returned text { Console.print(text.trim_end()) called }
  } else {
    Console.print never called
  }

  // A search that stopped early never passes for one that showed there's no plan.
  claim if result == no_train {
    any planner.plan(_, _, _) returned outcome {
      outcome.trains is none and not outcome.stopped_early()
    }
  }

  outcome = planner.plan(orrery, most_stages, limits)
  found = outcome.trains else {
    exit_code = if outcome.stopped_early() { stopped_early } else { no_train }
    return complain(exit_code, report.why_no_plan(outcome))
  }

  trains = idlers.resize_together(found, idler, orrery.drawer)
  checked = Plan.of(orrery, exact.with_reduced_ratios(trains))
    else return complain(failed_recheck, "the plan failed its recheck, which is a bug")

  Console.print(report.plan_report(checked).trim_end())
  if report.idler_warning(trains, idler) is some(warning) { warn(warning) }
  if outcome.stopped_early() { Console.print(report.plan_stopped_early) }

  0
}
