// Turns a ranking into requests: which sources to ask, and for how many results.

import ./ranking { Prospect, scale_up, typical_answers }
import ./shares { Bid }
import ./sizing { Count }
import ./terms { PositiveCount }

pub data Request { source: Text, results: PositiveCount, cost: Count }

// Returns the requests in the order of the ranking.
pub fn choose(ranked: [Prospect], budget: Count, max_sources: Count) -> List<Request> {
  claim result.sum(request => request.cost) <= budget
  claim result.size <= max_sources
  claim every request in result {
    any prospect in ranked { is_allowed(request, prospect) }
  }

  claim result.is_empty() == (max_sources == 0 or not ranked.any(each => is_in_reach(each, budget)))

  // A small sample misses most rare topics. So if none has a hit, there's nothing to weigh the
  // sources by, but that's no reason to ask nobody.
  is_blind = not ranked.any(prospect => can_ask(prospect, budget) and (hits(prospect) else 0) > 0)
  chosen = shortlist(ranked, budget, max_sources, is_blind)
  typical = typical_answers(ranked)
  fund(
    chosen,
    chosen.map(each => bid(each, if is_blind { 1 } else { each.weight(typical) })),
    budget,
  )
}

// The first few sources that can be asked. Those with no hits are only wanted if `is_blind`.
fn shortlist(
  ranked: [Prospect],
  budget: Count,
  max_sources: Count,
  is_blind: Bool,
) -> List<Prospect> {
  claim result.size <= max_sources
  claim every prospect in result { ranked.has(prospect) and is_in_reach(prospect, budget) }
  claim if result.is_empty() and max_sources > 0 {
    every each in ranked {
      not (is_in_reach(each, budget) and (is_blind or hits(each) != 0))
    }
  }

  var chosen = List<Prospect>()
  for prospect in ranked {
    if chosen.size == max_sources { break }
    if can_ask(prospect, budget) and (is_blind or hits(prospect) != 0) { chosen.push(prospect) }
  }

  chosen
}

fn fund(chosen: [Prospect], bids: [Bid], budget: Count) -> List<Request> {
  proved require bids.size == chosen.size
  proved require every at, each in chosen {
    is_in_reach(each, budget)
      and bids[at].terms == each.terms
      and 1 <= bids[at].most <= each.terms.max_results
  }

  claim result.sum(request => request.cost) <= budget
  claim result.size <= chosen.size and result.is_empty() == chosen.is_empty()
  claim every request in result {
    any prospect in chosen { is_allowed(request, prospect) }
  }

  granted = shares.divide(bids, budget)
  var requests = List<Request>()
  for at, results in granted {
    invariant requests.sum(request => request.cost) == shares.total_cost(bids, granted[..at])

    if results == 0 { continue }
    Prospect { source, terms, .. } = chosen[at]
    requests.push(Request { source, results, cost: Int(terms.cost(results)) })
  }

  requests
}

fn bid(prospect: Prospect, weight: PositiveCount) -> Bid {
  Bid {
    terms: prospect.terms,
    weight,
    most: min(worth_requesting(prospect), prospect.terms.max_results),
  }
}

fn can_ask(prospect: Prospect, budget: Count) -> Bool {
  prospect.is_available and prospect.terms.cost(1) <= budget
}

fn hits(prospect: Prospect) -> Size? {
  if prospect.forecast is :estimated(estimate) { estimate.hits } else { none }
}

// Results beyond the answers that a source probably holds would be paid for and thrown away. A
// sample with no hits may have just missed them, so it's allowed as many as one hit stands for.
fn worth_requesting(prospect: Prospect) -> PositiveCount {
  documents = prospect.possible_documents()
  match prospect.forecast {
    :estimated(estimate) => max(estimate.answers, scale_up(1, estimate.sampled, documents))
    :unknown => max(documents, 1)
  }
}

// The request is for this source, which is available, and it's priced and sized by that one's
// terms.
pub spec fn is_allowed(request: Request, prospect: Prospect) -> Bool {
  request.source == prospect.source
    and prospect.is_available
    and request.results <= prospect.terms.max_results
    and request.cost == prospect.terms.charge(request.results)
}

// The source is available, and the budget could pay for one result from it.
pub spec fn is_in_reach(prospect: Prospect, budget: Int) -> Bool {
  prospect.is_available and prospect.terms.charge(1) <= budget
}
