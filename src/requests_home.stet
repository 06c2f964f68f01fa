// Makes room in a plan for the first page of the reader's own archive.

part of requests

const page_size = 10

// `usual` is what `choose` returns for this ranking, in which the home source is at `at`.
pub fn with_home(
  usual: [Request],
  ranked: [Prospect],
  at: Size,
  budget: Count,
  max_sources: Count,
) -> List<Request> {
  home = ranked[at]
  if max_sources == 0 or not can_ask(home, budget) { return copy usual }

  wanted = bid(home, weight: 1)
  page = min(page_size, shares.most_affordable(wanted, budget))
  if usual.any(request => request.source == home.source and request.results >= page) {
    return copy usual
  }

  rest = budget - Int(home.terms.cost(page))
  var requests = choose(without_home(ranked, at), rest, max_sources - 1)
  results = if takes_spare_budget(home, ranked, budget) {
    shares.most_affordable(wanted, budget - requests.sum(request => request.cost))
  } else {
    page
  }

  place = count_from(requests, ranked[..at])
  requests.insert(place, Request {
    source: home.source,
    results,
    cost: Int(home.terms.cost(results)),
  })

  requests
}

// Budget mustn't be left unspent while a source that's considered could use it. That's the only
// reason to go beyond the first page, and results that are free use none.
fn takes_spare_budget(home: Prospect, ranked: [Prospect], budget: Count) -> Bool {
  home.terms.cost_per_result > 0 and (hits(home) != 0 or not can_ask_any_with_hits(ranked, budget))
}

// The home source stays in the ranking, since unknown sources are weighed by the mean of them all.
fn without_home(ranked: [Prospect], at: Size) -> List<Prospect> {
  var others = copy ranked
  others[at].set_unavailable()
  others
}

// How many of the requests go to the sources at the top of the ranking. Both are in order of rank.
fn count_from(requests: [Request], top: [Prospect]) -> Size {
  var count = 0
  for prospect in top {
    if requests.get(count) is some(next) and next.source == prospect.source { count += 1 }
  }

  count
}
