// The terms in which the claims on a plan's requests are stated. Nothing here runs.

part of requests

// All that's promised of a plan's requests, beyond `keeps_to_limits`, when it has no home source.
pub spec fn divides_fairly(
  requests: [Request],
  ranked: [Prospect],
  budget: Int,
  max_sources: Count,
) -> Bool {
  candidates = candidates_in(ranked, budget, has_hits_in_reach(ranked, budget))
  considered = considered_of(candidates, max_sources)
  serves_the_placed(requests, candidates, budget, max_sources)
    and serves_the_best(requests, considered, considered.map(each => worth(each, ranked, budget)))
    and passes_nobody_over(requests, ranked)
    and wastes_no_place(requests, ranked, budget, max_sources)
}

// The request is for this source, which is available, and it's priced and sized by that one's
// terms.
spec fn is_allowed(request: Request, prospect: Prospect) -> Bool {
  request.source == prospect.source
    and prospect.is_available
    and request.results <= prospect.terms.max_results
    and request.cost == prospect.terms.charge(request.results)
}

// The source is available, and the budget could pay for one result from it.
spec fn is_in_reach(prospect: Prospect, budget: Int) -> Bool {
  prospect.is_available and prospect.terms.charge(1) <= budget
}

// The sources that may be asked, in order of rank.
spec fn candidates_in(ranked: [Prospect], budget: Int, has_hits: Bool) -> [Prospect] {
  ranked.filter(each => is_candidate(each, budget, has_hits))
}

spec fn is_candidate(prospect: Prospect, budget: Int, has_hits: Bool) -> Bool {
  is_in_reach(prospect, budget) and not (has_hits and seems_empty(prospect))
}

spec fn has_hits_in_reach(ranked: [Prospect], budget: Int) -> Bool {
  any each in ranked {
    is_in_reach(each, budget) and each.forecast is :estimated(estimate) and estimate.hits > 0
  }
}

// An unsampled source is unknown, and never seems empty.
spec fn seems_empty(prospect: Prospect) -> Bool {
  prospect.forecast is :estimated(estimate) and estimate.hits == 0
}

// The candidates that the budget is divided among.
spec fn considered_of(candidates: [Prospect], max_sources: Count) -> [Prospect] {
  candidates[..min(candidates.size, max_sources)]
}

// The candidates that had a place, whether or not they used it. That's all of them while a place is
// free, and otherwise those down to the one that took the last.
spec fn placed_of(requests: [Request], candidates: [Prospect], max_sources: Count) -> [Prospect] {
  if requests.size < max_sources { return candidates }
  last = candidates.find_last_where(each => results_from(requests, each) > 0) else return []
  candidates[..last + 1]
}

// Every candidate that's considered has a place, and all that have one get their due.
spec fn serves_the_placed(
  requests: [Request],
  candidates: [Prospect],
  budget: Int,
  max_sources: Count,
) -> Bool {
  placed = placed_of(requests, candidates, max_sources)
  placed.size >= considered_of(candidates, max_sources).size
    and fills(requests, placed, budget)
    and follows_ranking(requests, placed)
    and puts_the_unknown_first(requests, placed, budget)
}

// Only the placed sources are asked, and only once. Each is asked for all that's useful, unless
// what's left of the budget couldn't buy another result from it.
spec fn fills(requests: [Request], placed: [Prospect], budget: Int) -> Bool {
  left = budget - requests.sum(request => request.cost)
  requests.all_distinct(request => request.source)
    and (every request in requests {
      any prospect in placed { is_allowed(request, prospect) }
    })
    and every prospect in placed { is_filled(prospect, results_from(requests, prospect), left) }
}

spec fn is_filled(prospect: Prospect, results: Int, left: Int) -> Bool {
  next_cost = prospect.terms.charge(results + 1) - prospect.terms.charge(results)
  results == useful_results(prospect) or (results < useful_results(prospect) and next_cost > left)
}

// A source that could use more results keeps up with every source that's ranked below it.
spec fn follows_ranking(requests: [Request], placed: [Prospect]) -> Bool {
  every i in 0..placed.size {
    every j in i + 1..placed.size { keeps_up(requests, placed[i], placed[j]) }
  }
}

spec fn keeps_up(requests: [Request], higher: Prospect, lower: Prospect) -> Bool {
  results = results_from(requests, higher)
  results >= useful_results(higher)
    or shares.keeps_up(higher.terms, results, lower.terms, results_from(requests, lower))
}

// The first source is asked, or else those that are asked are worth more between them.
spec fn serves_the_best(requests: [Request], considered: [Prospect], worths: [Int]) -> Bool {
  if worths.size != considered.size { return false }
  best = considered.first() else return true
  worth_asked = range_list(0, considered.size)
    .sum(at => if results_from(requests, considered[at]) > 0 { worths[at] } else { 0 })
  results_from(requests, best) > 0 or worth_asked > worths[0]
}

// With no hits to go by, one source is worth as much as another.
spec fn worth(prospect: Prospect, ranked: [Prospect], budget: Int) -> Int {
  if has_hits_in_reach(ranked, budget) {
    expected_answers(prospect, mean_answers(ranked))
  } else {
    1
  }
}

// No available source is passed over for a lower one whose first result costs as much.
spec fn passes_nobody_over(requests: [Request], ranked: [Prospect]) -> Bool {
  every i in 0..ranked.size {
    every j in i + 1..ranked.size {
      if is_asked(requests, ranked[j]) and is_in_reach(ranked[i], ranked[j].terms.charge(1)) {
        is_asked(requests, ranked[i])
      }
    }
  }
}

// What's left of the budget couldn't buy a result from any candidate that isn't asked, unless there
// are more sources than places, and the places are all taken.
spec fn wastes_no_place(
  requests: [Request],
  ranked: [Prospect],
  budget: Int,
  max_sources: Count,
) -> Bool {
  left = budget - requests.sum(request => request.cost)
  requests.size == max_sources < ranked.size or every each in ranked {
    if is_candidate(each, left, has_hits_in_reach(ranked, budget)) { is_asked(requests, each) }
  }
}

// An unknown source never goes unasked for want of what was spent on sources that seem empty.
spec fn puts_the_unknown_first(requests: [Request], placed: [Prospect], budget: Int) -> Bool {
  left = budget - requests.sum(request => request.cost)
  spare = left + spent_on_the_empty(requests, placed)
  every each in placed {
    if each.forecast is :unknown and is_in_reach(each, spare) { results_from(requests, each) > 0 }
  }
}

spec fn spent_on_the_empty(requests: [Request], placed: [Prospect]) -> Int {
  range_list(0, placed.size).sum(at => if seems_empty(placed[at]) {
    placed[at].terms.charge(results_from(requests, placed[at]))
  } else {
    0
  })
}

// The requests fit the budget and the places. Each is allowed, and no source has two.
spec fn keeps_to_limits(
  requests: [Request],
  ranked: [Prospect],
  budget: Int,
  max_sources: Count,
) -> Bool {
  requests.sum(request => request.cost) <= budget
    and requests.size <= max_sources
    and requests.all_distinct(request => request.source)
    and every request in requests {
      any prospect in ranked { is_allowed(request, prospect) }
    }
}

// The home source gets its first page if it can, and never less than the `usual` requests give it.
// Those only change to get it more.
pub spec fn serves_the_home(
  requests: [Request],
  usual: [Request],
  home: Prospect,
  budget: Int,
  max_sources: Count,
) -> Bool {
  results = results_from(requests, home)
  usual_results = results_from(usual, home)
  if not home.is_available or max_sources == 0 or has_first_page(home, usual_results, budget) {
    requests == usual
  } else {
    has_first_page(home, results, budget) and usual_results < results <= useful_results(home)
  }
}

// The results are a first page or more, or else as much of one as the whole budget can buy.
spec fn has_first_page(home: Prospect, results: Int, budget: Int) -> Bool {
  results >= min(10, useful_results(home)) or home.terms.charge(results + 1) > budget
}

// While a source that could be asked has hits, none is asked whose sample has none, apart from the
// home source for its first page.
pub spec fn asks_only_candidates(
  requests: [Request],
  ranked: [Prospect],
  home: Str,
  budget: Int,
) -> Bool {
  every each in ranked {
    if is_asked(requests, each)
        and not is_candidate(each, budget, has_hits_in_reach(ranked, budget)) {
      each.source == home and results_from(requests, each) <= 10
    }
  }
}

// What's left of the budget couldn't buy another useful result from any candidate, unless the
// places all went to higher ones and to the home source. That one may go without free results.
pub spec fn leaves_nothing_usable(
  requests: [Request],
  ranked: [Prospect],
  home: Str,
  budget: Int,
  max_sources: Count,
) -> Bool {
  fills_the_candidates(
    requests,
    ranked,
    home,
    budget,
    max_sources,
    has_hits_in_reach(ranked, budget),
  )
}

spec fn fills_the_candidates(
  requests: [Request],
  ranked: [Prospect],
  home: Str,
  budget: Int,
  max_sources: Count,
  has_hits: Bool,
) -> Bool {
  left = budget - requests.sum(request => request.cost)
  every at, each in ranked {
    if is_candidate(each, budget, has_hits) {
      is_filled(each, results_from(requests, each), left)
        or if is_asked(requests, each) {
          each.source == home and each.terms.cost_per_result == 0
        } else {
          requests.size == max_sources and asks_only_home_below(requests, ranked, home, at)
        }
    }
  }
}

spec fn asks_only_home_below(requests: [Request], ranked: [Prospect], home: Str, at: Int) -> Bool {
  every i, each in ranked {
    if i > at and is_asked(requests, each) { each.source == home }
  }
}

// The two rankings only differ in that the source at `at` is unavailable in `others`.
spec fn is_without_home(others: [Prospect], ranked: [Prospect], at: Int) -> Bool {
  others.size == ranked.size and every i, each in ranked {
    if i == at {
      others[i].source == each.source and not others[i].is_available
    } else {
      others[i] == each
    }
  }
}

spec fn is_asked(requests: [Request], prospect: Prospect) -> Bool {
  requests.any(request => request.source == prospect.source)
}

// How many results the requests ask of this source in all.
pub spec fn results_from(requests: [Request], prospect: Prospect) -> Int {
  requests.sum(request => if request.source == prospect.source { request.results } else { 0 })
}

spec fn useful_results(prospect: Prospect) -> Int {
  documents = prospect.size.documents() else return prospect.terms.max_results
  held = match prospect.forecast {
    :unknown => documents
    :estimated(estimate) => (max(estimate.hits, 1) * documents).ceil_div(estimate.sampled)
  }

  min(max(held, 1), prospect.terms.max_results)
}
