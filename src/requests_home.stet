// Makes room in a plan for the first page of the reader's own archive.

part of requests

const page_size = 10

// `usual` is what `choose` returns for this ranking, in which the home source is at `at`.
pub fn with_home(
  usual: [Request],
  ranked: [Prospect],
  at: Size,
  budget: Count,
  max_sources: Count,
) -> List<Request> {
  proved require at < ranked.size and ranked.all_distinct(prospect => prospect.source)
  proved require is_by_expected_answers(ranked, mean_answers(ranked))
  proved require keeps_to_limits(usual, ranked, budget, max_sources)
  proved require fills(
    usual,
    placed_of(usual, candidates_in(ranked, budget, has_hits_in_reach(ranked, budget)), max_sources),
    budget,
  )

  claim keeps_to_limits(result, ranked, budget, max_sources)
  claim leaves_nothing_usable(result, ranked, ranked[at].source, budget, max_sources)
  claim asks_only_candidates(result, ranked, ranked[at].source, budget)
  claim serves_the_home(result, usual, ranked[at], budget, max_sources)

  home = ranked[at]
  spec has_hits = has_hits_in_reach(ranked, budget)
  proof nothing_usable_is_left(usual, ranked, home.source, budget, max_sources, has_hits)
  if max_sources == 0 or not can_ask(home, budget) { return copy usual }

  page = first_page(home, budget)
  proof results_are_one_request(usual, home)
  if usual.any(request => request.source == home.source and request.results >= page) {
    return copy usual
  }

  make_room(ranked, at, page, budget, max_sources)
}

// If the budget can't pay for the whole page, this is as much of it as it can.
fn first_page(home: Prospect, budget: Count) -> PositiveCount {
  proved require is_in_reach(home, budget)

  claim result <= min(page_size, useful_results(home)) and home.terms.charge(result) <= budget
  claim every results: Int { has_first_page(home, results, budget) == (results >= result) }

  min(page_size, most_results(home, budget))
}

// Asks the home source for `page` results, and lets the others share the rest.
fn make_room(
  ranked: [Prospect],
  at: Size,
  page: PositiveCount,
  budget: Count,
  max_sources: PositiveCount,
) -> List<Request> {
  proved require at < ranked.size and ranked.all_distinct(prospect => prospect.source)
  proved require is_by_expected_answers(ranked, mean_answers(ranked))
  proved require ranked[at].is_available and ranked[at].terms.charge(page) <= budget
  proved require page <= min(page_size, useful_results(ranked[at]))

  claim keeps_to_limits(result, ranked, budget, max_sources)
  claim leaves_nothing_usable(result, ranked, ranked[at].source, budget, max_sources)
  claim asks_only_candidates(result, ranked, ranked[at].source, budget)
  claim page <= results_from(result, ranked[at]) <= useful_results(ranked[at])

  home = ranked[at]
  rest = budget - Int(home.terms.cost(page))
  others = without_home(ranked, at)

  // This goes by the whole budget and every source, as in the usual plan.
  has_hits = can_ask_any_with_hits(ranked, budget)
  var requests = spend(others, rest, max_sources - 1, has_hits)
  proof nothing_usable_is_left(requests, others, home.source, rest, max_sources - 1, has_hits)
  results = if takes_spare_budget(home, has_hits) {
    most_results(home, budget - requests.sum(request => request.cost))
  } else {
    page
  }

  prove page <= results <= useful_results(home)
  prove not is_asked(requests, home)
  request = Request { source: home.source, results, cost: Int(home.terms.cost(results)) }
  spec shared_out = requests
  spec added = request
  requests.insert(count_from(requests, ranked[..at]), request)
  proof home_is_added(requests, shared_out, added, ranked, others, at, budget, rest, max_sources)
  requests
}

// As many results as the source could use and `budget` can buy.
fn most_results(prospect: Prospect, budget: Count) -> Count {
  claim prospect.terms.charge(result) <= budget
  claim is_filled(prospect, result, budget - prospect.terms.charge(result))

  shares.most_affordable(bid(prospect, weight: 1), budget)
}

// Budget mustn't be left unspent while a candidate could use it. That's the only
// reason to go beyond the first page, and results that are free use none.
fn takes_spare_budget(home: Prospect, has_hits: Bool) -> Bool {
  home.terms.cost_per_result > 0 and not is_ruled_out(home, has_hits)
}

// The home source stays in the ranking, since unknown sources are weighed by the mean of them all.
fn without_home(ranked: [Prospect], at: Size) -> List<Prospect> {
  proved require at < ranked.size

  claim is_without_home(result, ranked, at)
  claim mean_answers(result) == mean_answers(ranked)

  var others = copy ranked
  others[at].set_unavailable()
  others
}

// How many of the requests go to the sources at the top of the ranking. Both are in order of rank.
fn count_from(requests: [Request], top: [Prospect]) -> Size {
  claim result <= requests.size

  var count = 0
  for prospect in top {
    if requests.get(count) is some(next) and next.source == prospect.source { count += 1 }
  }

  count
}
