// The job of recommending trains for one planet: search, recheck and print.
import ./drawer { Teeth }
import ./exact
import ./exit { complain, failed_recheck, no_train, warn }
import ./halves { StageCount }
import ./idlers
import ./recheck { Request }
import ./report
import ./search
import ./shortlist { Shortlist }
import ./train { Train }

// Searches, prints the shortlist and returns the exit code.
pub fn recommend(request: Request, most_stages: StageCount, idler: Teeth?) -> u8 {
  // No train is shown if the drawer allows another that's both simpler and more accurate.
  claim before report.report(list) {
    identical(list.request, request)
      and every entry in list.entries { request.is_best(entry.train) }
  }

  // An idler only has another size than the chosen one if there's no such wheel to spare.
  claim before report.report(list) {
    every entry in list.entries { idlers.follow_choice([entry.train], idler, request.drawer) }
  }

  // The builder is only sent away if no train can be built, of any length.
  claim if result == no_train {
    every layout: Train { not request.can_build(layout) }
  }

  // Otherwise every train that the search found is printed, unless the run reports a bug.
  claim result == no_train or result == failed_recheck or any report.report(list) returned text {
    list.entries.size > 0
      and (every found in search.search(request, most_stages).trains {
        any entry in list.entries { idlers.is_resized(found, entry.train, idler) }
      })
      and Console.print(text.trim_end()) called
  }

  // That can only be a ratio that Python changed as it reduced it.
  claim if result == failed_recheck { exact.has_changed_a_ratio() }

  outcome = search.search(request, most_stages)
  if outcome.trains.is_empty() { return complain(no_train, report.why_no_train) }

  trains = idlers.resize_each(outcome.trains, idler, request.drawer)
  prove every at, resized in trains { request.is_best(resized) } by {
    idlers.best_stays_best(request, outcome.trains[at], resized, idler)
  }

  list = Shortlist(request, exact.with_reduced_ratios(trains))

  // Each is the best of its length, so none pushes another off the list.
  prove if list.rejected == 0 {
    every resized in trains { list.shows(resized) }
  }

  Console.print(report.report(list).trim_end())
  if report.idler_warning(trains, idler) is some(warning) { warn(warning) }
  if outcome.gave_up_at is some(stages) { Console.print(report.shortlist_stopped_early(stages)) }

  if list.rejected > 0 {
    left_out = list.rejected.with_noun("train", "trains")
    return complain(failed_recheck, "left out {left_out} that failed the recheck, which is a bug")
  }

  0
}
