// Ranks the trains that survive their recheck. Only this module can make a Shortlist.
import ./rational
import ./recheck { Candidate, Request, Survivor }
import ./train { Train }

part proofs/shortlist

// `rejected` counts the candidates that failed their recheck, which only a bug in the search or in
// Python can cause.
pub type Shortlist {
  pub readonly request: Request,
  pub readonly entries: List<Survivor>,
  pub readonly rejected: Size,
}
  // Every train can be built from the drawer, turns the right way, and has its true ratio and miss.
  claim every entry in @entries { @request.is_met_by(entry) }

  // No train is listed beside one that's both simpler and more accurate.
  claim every a in @entries {
    every b in @entries { not (is_simpler(a, b) and is_closer(a, b)) }
  }

  // A longer train is only listed if it's more accurate than all the shorter ones.
  claim every a in @entries {
    every b in @entries {
      if is_simpler(a, b) { is_closer(b, a) }
    }
  }

  // The simplest comes first.
  claim every later, b in @entries {
    every a in @entries[..later] { not is_simpler(b, a) }
  }

pub spec fn Shortlist.shows(self, train: Train) -> Bool {
  any entry in @entries { entry.train == train }
}

spec fn is_simpler(a: Survivor, b: Survivor) -> Bool {
  a.train.wheel_count() < b.train.wheel_count()
}

spec fn is_closer(a: Survivor, b: Survivor) -> Bool { a.miss.value().is_below(b.miss.value()) }

// Whether `a` is better than `b` in one way, and no worse in the other.
fn beats(a: Survivor, b: Survivor) -> Bool {
  claim result
    == ((is_simpler(a, b) and not is_closer(b, a)) or (is_closer(a, b) and not is_simpler(b, a)))

  extra_wheels = a.train.wheel_count() - b.train.wheel_count()
  extra_miss = a.miss.compare(b.miss)
  extra_wheels <= 0 and extra_miss <= 0 and (extra_wheels < 0 or extra_miss < 0)
}

fn unbeaten(survivors: [Survivor]) -> List<Survivor> {
  claim every entry in result { survivors.has(entry) }
  claim every entry in result {
    every other in survivors { not beats(other, entry) }
  }

  claim every later, b in result {
    every a in result[..later] { not is_simpler(b, a) }
  }

  claim every a in result {
    every b in result {
      if is_simpler(a, b) { is_closer(b, a) }
    }
  }

  // Nothing is left out without a reason.
  claim every survivor in survivors {
    result.has(survivor) or any other in survivors { beats(other, survivor) }
  }

  survivors
    .filter(survivor => not survivors.any(other => beats(other, survivor)))
    .sorted_by(survivor => survivor.train.wheel_count())
}

fn survivors_of(request: Request, candidates: [Candidate]) -> List<Survivor> {
  claim every survivor in result {
    any candidate in candidates { request.recheck(candidate) == survivor }
  }

  claim every candidate in candidates {
    if request.recheck(candidate) is some(survivor) { result.has(survivor) }
  }

  claim (result.size == candidates.size)
    == every candidate in candidates { request.recheck(candidate) is not none }

  candidates.filter_map(candidate => request.recheck(candidate))
}

pub fn Shortlist.new(request: Request, candidates: [Candidate]) -> Shortlist {
  claim identical(result.request, request)

  // A sound candidate is listed unless another sound one beats it, and nothing that it beats is.
  claim every candidate in candidates {
    if request.recheck(candidate) is some(survivor) {
      (every entry in result.entries { not beats(survivor, entry) })
        and (result.entries.has(survivor) or any other in candidates {
          request.recheck(other) is some(rival) and beats(rival, survivor)
        })
    }
  }

  claim every entry in result.entries {
    any candidate in candidates { candidate.train == entry.train }
  }

  claim (result.rejected == 0)
    == every candidate in candidates { request.allows(candidate.train, candidate.ratio) }

  // A train that's the best of its length is listed, unless something failed its recheck.
  claim every candidate in candidates {
    if request.is_best(candidate.train) and result.rejected == 0 { result.shows(candidate.train) }
  }

  survivors = survivors_of(request, candidates)
  prove every best in survivors {
    every other in survivors {
      if request.is_best(best.train) { not beats(other, best) }
    }
  } by {
    best_is_unbeaten(request, best, other)
  }

  // Whatever beats a survivor came from a candidate. Saying so keeps the proof quick.
  prove every survivor in survivors {
    if any other in survivors { beats(other, survivor) } {
      any other in candidates {
        request.recheck(other) is some(rival) and beats(rival, survivor)
      }
    }
  }

  Shortlist { request, entries: unbeaten(survivors), rejected: candidates.size - survivors.size }
}
