// Turns a ranking into requests: which sources to ask, and for how many results.

part requests_home, requests_proofs, requests_rules

import ./ranking {
  Prospect, expected_answers, is_by_expected_answers, mean_answers, scale_up, typical_answers,
}
import ./shares { Bid }
import ./sizing { Count }
import ./terms { PositiveCount }

pub data Request { source: Text, results: PositiveCount, cost: Count }

// Returns the requests in the order of the ranking.
pub fn choose(ranked: [Prospect], budget: Count, max_sources: Count) -> List<Request> {
  proved require ranked.all_distinct(prospect => prospect.source)
  proved require is_by_expected_answers(ranked, mean_answers(ranked))

  claim result.sum(request => request.cost) <= budget
  claim result.size <= max_sources
  claim passes_nobody_over(result, ranked)
  claim wastes_no_place(result, ranked, budget, max_sources)

  spec all = eligible(ranked, budget)
  spec first = considered(all, max_sources)
  spec listed = placed(result, all, max_sources)
  claim listed.size >= first.size
  claim fills(result, listed, budget)
  claim follows_ranking(result, listed)
  claim puts_the_unknown_first(result, listed, budget)
  claim serves_the_best(result, first, first.map(each => worth(each, ranked, budget)))
  claim tries_the_unknown(result, ranked, budget) or result.size == max_sources < ranked.size
  claim every request in result {
    any prospect in ranked { is_allowed(request, prospect) }
  }

  claim result.is_empty() == (max_sources == 0 or not ranked.any(each => is_in_reach(each, budget)))

  requests = spend(ranked, budget, max_sources, is_blind: not can_ask_any_with_hits(ranked, budget))
  proof ranking_is_served(requests, ranked, budget, max_sources)
  requests
}

// A small sample misses most rare topics. So if none has a hit, the plan `is_blind`: there's
// nothing to weigh the sources by, but that's no reason to ask nobody.
fn spend(ranked: [Prospect], budget: Count, max_sources: Count, is_blind: Bool) -> List<Request> {
  proved require ranked.all_distinct(prospect => prospect.source)
  proved require is_by_expected_answers(ranked, mean_answers(ranked))

  claim keeps_to_limits(result, ranked, budget, max_sources)

  spec all = candidates(ranked, budget, not is_blind)
  spec first = considered(all, max_sources)
  spec listed = placed(result, all, max_sources)
  claim listed.size >= first.size and result.is_empty() == first.is_empty()
  claim fills(result, listed, budget)
  claim follows_ranking(result, listed)
  claim puts_the_unknown_first(result, listed, budget)
  claim if is_blind == not has_hits_in_reach(ranked, budget) {
    serves_the_best(result, first, first.map(each => worth(each, ranked, budget)))
  }

  chosen = shortlist(ranked, budget, is_blind)
  typical = typical_answers(ranked)
  bids = chosen.map(each => bid(each, if is_blind { 1 } else { each.weight(typical) }))
  prove if is_blind == not has_hits_in_reach(ranked, budget) {
    every at, each in chosen { bids[at].weight == worth(each, ranked, budget) }
  }

  fund(chosen, bids, budget, max_sources)
}

// The sources that can be asked. Those with no hits are only wanted if `is_blind`.
fn shortlist(ranked: [Prospect], budget: Count, is_blind: Bool) -> List<Prospect> {
  claim result == candidates(ranked, budget, not is_blind)
  claim if is_by_expected_answers(ranked, mean_answers(ranked)) {
    is_by_expected_answers(result, mean_answers(ranked))
  }

  claim if ranked.all_distinct(each => each.source) { result.all_distinct(each => each.source) }
  claim every prospect in result { ranked.has(prospect) and is_in_reach(prospect, budget) }
  claim if result.is_empty() {
    every each in ranked {
      not (is_in_reach(each, budget) and (is_blind or hits(each) != 0))
    }
  }

  ranked.filter(prospect => can_ask(prospect, budget) and (is_blind or hits(prospect) != 0))
}

fn fund(chosen: [Prospect], bids: [Bid], budget: Count, max_sources: Count) -> List<Request> {
  proved require bids.size == chosen.size and chosen.all_distinct(prospect => prospect.source)
  proved require every i in 0..bids.size {
    every j in i + 1..bids.size { bids[i].weight >= bids[j].weight }
  }

  proved require every i in 0..chosen.size {
    every j in i + 1..chosen.size {
      if seems_empty(chosen[i]) { seems_empty(chosen[j]) }
    }
  }

  proved require every at, each in chosen {
    is_in_reach(each, budget)
      and bids[at].terms == each.terms
      and 1 <= bids[at].most <= each.terms.max_results
      and bids[at].most == useful_results(each)
  }

  claim result.sum(request => request.cost) <= budget

  spec first = considered(chosen, max_sources)
  spec listed = placed(result, chosen, max_sources)
  claim listed.size >= first.size
  claim fills(result, listed, budget)
  claim follows_ranking(result, listed)
  claim puts_the_unknown_first(result, listed, budget)
  claim serves_the_best(result, first, bids[..first.size].map(each => Int(each.weight)))
  claim result.size <= max_sources and result.is_empty() == first.is_empty()
  claim every request in result {
    any prospect in chosen { is_allowed(request, prospect) }
  }

  // Sources with no hits mustn't crowd out the unknown ones, which are all that rank above them.
  favored = chosen.find_where(prospect => hits(prospect) == 0) else 0
  granted = shares.allot(bids, budget, max_sources, favored)
  var requests = List<Request>()
  for at, results in granted {
    invariant requests.sum(request => request.cost) == shares.total_cost(bids, granted[..at])
    invariant requests.size == shares.places_used(granted[..at])
      and requests.all_distinct(request => request.source)
    invariant every request in requests {
      any i in 0..at { is_allowed(request, chosen[i]) }
    }

    invariant every i, prospect in chosen {
      results_from(requests, prospect) == if i < at { granted[i] } else { 0 }
    }

    if results == 0 { continue }
    Prospect { source, terms, .. } = chosen[at]
    prove terms.charge(results) <= budget
    requests.push(Request { source, results, cost: Int(terms.cost(results)) })
  }

  spec reached = granted.size
  prove placed(requests, chosen, max_sources) == chosen[..reached]
  prove shares.total_cost(bids[..reached], granted) == shares.total_cost(bids, granted)
  proof unknown_come_first(requests, chosen[..reached], bids[..reached], granted, budget, favored)
  requests
}

fn bid(prospect: Prospect, weight: PositiveCount) -> Bid {
  claim result.most == useful_results(prospect)

  Bid {
    terms: prospect.terms,
    weight,
    most: min(worth_requesting(prospect), prospect.terms.max_results),
  }
}

fn can_ask(prospect: Prospect, budget: Count) -> Bool {
  prospect.is_available and prospect.terms.cost(1) <= budget
}

fn can_ask_any_with_hits(ranked: [Prospect], budget: Count) -> Bool {
  ranked.any(prospect => can_ask(prospect, budget) and (hits(prospect) else 0) > 0)
}

fn hits(prospect: Prospect) -> Size? {
  if prospect.forecast is :estimated(estimate) { estimate.hits } else { none }
}

// Results beyond the answers that a source probably holds would be paid for and thrown away. A
// sample with no hits may have just missed them, so it's allowed as many as one hit stands for.
fn worth_requesting(prospect: Prospect) -> PositiveCount {
  documents = prospect.possible_documents()
  match prospect.forecast {
    :estimated(estimate) => max(estimate.answers, scale_up(1, estimate.sampled, documents))
    :unknown => max(documents, 1)
  }
}
