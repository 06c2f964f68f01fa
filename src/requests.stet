// Turns a ranking into requests: which sources to ask, and for how many results.
//
// The code, the rules and the proofs share these words:
// - A source is *in reach* if it's available, and the budget could buy a result from it.
// - A plan *has hits* to go by if the sample of any source in reach has one.
// - The *candidates* are the sources that may be asked. That's those in reach, but if the plan has
//   hits, not those that *seem empty* because their samples have none.
// - A plan has `max_sources` *places*. The first that many candidates are *considered*, and share
//   the budget. A place that they don't use passes down, and all who had one are *placed*.

part requests_home, requests_proofs, requests_rules

import ./ranking {
  Prospect, expected_answers, is_by_expected_answers, mean_answers, scale_up, typical_answers,
}
import ./shares { Bid }
import ./sizing { Count }
import ./terms { PositiveCount }

pub data Request { source: Text, results: PositiveCount, cost: Count }

// Returns the requests in the order of the ranking.
pub fn choose(ranked: [Prospect], budget: Count, max_sources: Count) -> List<Request> {
  proved require ranked.all_distinct(prospect => prospect.source)
  proved require is_by_expected_answers(ranked, mean_answers(ranked))

  claim keeps_to_limits(result, ranked, budget, max_sources)
  claim divides_fairly(result, ranked, budget, max_sources)
  claim result.is_empty() == (max_sources == 0 or not ranked.any(each => is_in_reach(each, budget)))

  requests = spend(ranked, budget, max_sources, has_hits: can_ask_any_with_hits(ranked, budget))
  proof ranking_is_served(requests, ranked, budget, max_sources)
  requests
}

// A small sample misses most rare topics. A plan that has no hits has nothing to weigh the sources
// by, but that's no reason to ask nobody, so it weighs them equally.
fn spend(ranked: [Prospect], budget: Count, max_sources: Count, has_hits: Bool) -> List<Request> {
  proved require ranked.all_distinct(prospect => prospect.source)
  proved require is_by_expected_answers(ranked, mean_answers(ranked))

  claim keeps_to_limits(result, ranked, budget, max_sources)
  claim serves_the_placed(result, candidates_in(ranked, budget, has_hits), budget, max_sources)

  spec considered = considered_of(candidates_in(ranked, budget, has_hits), max_sources)
  claim result.is_empty() == considered.is_empty()
  claim if has_hits == has_hits_in_reach(ranked, budget) {
    serves_the_best(result, considered, considered.map(each => worth(each, ranked, budget)))
  }

  candidates = find_candidates(ranked, budget, has_hits)
  typical = typical_answers(ranked)
  bids = candidates.map(each => bid(each, if has_hits { each.weight(typical) } else { 1 }))
  prove if has_hits == has_hits_in_reach(ranked, budget) {
    every at, each in candidates { bids[at].weight == worth(each, ranked, budget) }
  }

  fund(candidates, bids, budget, max_sources)
}

fn find_candidates(ranked: [Prospect], budget: Count, has_hits: Bool) -> List<Prospect> {
  claim result == candidates_in(ranked, budget, has_hits)
  claim if is_by_expected_answers(ranked, mean_answers(ranked)) {
    is_by_expected_answers(result, mean_answers(ranked))
  }

  claim if ranked.all_distinct(each => each.source) { result.all_distinct(each => each.source) }
  claim every prospect in result { ranked.has(prospect) and is_in_reach(prospect, budget) }
  claim if result.is_empty() {
    every each in ranked { not is_candidate(each, budget, has_hits) }
  }

  ranked.filter(prospect => can_ask(prospect, budget) and not is_ruled_out(prospect, has_hits))
}

fn fund(candidates: [Prospect], bids: [Bid], budget: Count, max_sources: Count) -> List<Request> {
  proved require bids.size == candidates.size
    and candidates.all_distinct(prospect => prospect.source)
  proved require every i in 0..bids.size {
    every j in i + 1..bids.size { bids[i].weight >= bids[j].weight }
  }

  proved require every i in 0..candidates.size {
    every j in i + 1..candidates.size {
      if seems_empty(candidates[i]) { seems_empty(candidates[j]) }
    }
  }

  proved require every at, each in candidates {
    is_in_reach(each, budget)
      and bids[at].terms == each.terms
      and 1 <= bids[at].most <= each.terms.max_results
      and bids[at].most == useful_results(each)
  }

  claim keeps_to_limits(result, candidates, budget, max_sources)
  claim serves_the_placed(result, candidates, budget, max_sources)

  spec considered = considered_of(candidates, max_sources)
  claim result.is_empty() == considered.is_empty()
  claim serves_the_best(result, considered, bids[..considered.size].map(each => Int(each.weight)))

  // Sources with no hits mustn't crowd out the unknown ones, which are all that rank above them.
  favored = candidates.find_where(prospect => hits(prospect) == 0) else 0
  granted = shares.allot(bids, budget, max_sources, favored)
  var requests = List<Request>()
  for at, results in granted {
    invariant requests.sum(request => request.cost) == shares.total_cost(bids, granted[..at])
    invariant requests.size == shares.places_used(granted[..at])
      and requests.all_distinct(request => request.source)
    invariant every request in requests {
      any i in 0..at { is_allowed(request, candidates[i]) }
    }

    invariant every i, prospect in candidates {
      results_from(requests, prospect) == if i < at { granted[i] } else { 0 }
    }

    if results == 0 { continue }
    Prospect { source, terms, .. } = candidates[at]
    prove terms.charge(results) <= budget
    requests.push(Request { source, results, cost: Int(terms.cost(results)) })
  }

  spec reached = granted.size
  prove placed_of(requests, candidates, max_sources) == candidates[..reached]
  prove shares.total_cost(bids[..reached], granted) == shares.total_cost(bids, granted)
  proof unknown_come_first(
    requests,
    candidates[..reached],
    bids[..reached],
    granted,
    budget,
    favored,
  )
  requests
}

fn bid(prospect: Prospect, weight: PositiveCount) -> Bid {
  claim result.most == useful_results(prospect)

  Bid {
    terms: prospect.terms,
    weight,
    most: min(worth_requesting(prospect), prospect.terms.max_results),
  }
}

fn can_ask(prospect: Prospect, budget: Count) -> Bool {
  prospect.is_available and prospect.terms.cost(1) <= budget
}

fn can_ask_any_with_hits(ranked: [Prospect], budget: Count) -> Bool {
  ranked.any(prospect => can_ask(prospect, budget) and (hits(prospect) else 0) > 0)
}

// Only a sample can rule a source out. An unsampled one has no count of hits, which isn't the same
// as a count of 0, so it's never taken to be empty.
fn is_ruled_out(prospect: Prospect, has_hits: Bool) -> Bool { has_hits and hits(prospect) == 0 }

fn hits(prospect: Prospect) -> Size? {
  if prospect.forecast is :estimated(estimate) { estimate.hits } else { none }
}

// Results beyond the answers that a source probably holds would be paid for and thrown away. A
// sample with no hits may have just missed them, so it's allowed as many as one hit stands for.
fn worth_requesting(prospect: Prospect) -> PositiveCount {
  documents = prospect.possible_documents()
  match prospect.forecast {
    :estimated(estimate) => max(estimate.answers, scale_up(1, estimate.sampled, documents))
    :unknown => max(documents, 1)
  }
}
