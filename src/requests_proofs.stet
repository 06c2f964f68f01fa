// Why what holds of the sources that had a place holds of the whole ranking. Nothing here runs.

part of requests

proof fn ranking_is_served(
  requests: [Request],
  ranked: [Prospect],
  budget: Count,
  max_sources: Count,
) {
  spec has_hits = has_hits_in_reach(ranked, budget)
  spec candidates = candidates_in(ranked, budget, has_hits)
  spec placed = placed_of(requests, candidates, max_sources)

  require ranked.all_distinct(prospect => prospect.source)
  require is_by_expected_answers(ranked, mean_answers(ranked))
  require serves_the_placed(requests, candidates, budget, max_sources), requests.size <= max_sources

  claim passes_nobody_over(requests, ranked)
  claim wastes_no_place(requests, ranked, budget, max_sources)

  prove every i in 0..ranked.size {
    every j in i + 1..ranked.size {
      if is_asked(requests, ranked[j]) and is_in_reach(ranked[i], ranked[j].terms.charge(1)) {
        is_asked(requests, ranked[i])
      }
    }
  } by {
    not_passed_over(requests, ranked, budget, placed.size, i, j)
  }

  spec left = budget - requests.sum(request => request.cost)
  prove every each in ranked {
    if placed == candidates and is_candidate(each, left, has_hits) { is_asked(requests, each) }
  } by {
    affordable_is_asked(requests, ranked, budget, each)
  }
}

proof fn not_passed_over(
  requests: [Request],
  ranked: [Prospect],
  budget: Count,
  reached: Int,
  i: Int,
  j: Int,
) {
  spec has_hits = has_hits_in_reach(ranked, budget)
  spec candidates = candidates_in(ranked, budget, has_hits)

  require 0 <= reached <= candidates.size

  spec placed = candidates[..reached]

  require ranked.all_distinct(prospect => prospect.source)
  require is_by_expected_answers(ranked, mean_answers(ranked))
  require fills(requests, placed, budget), follows_ranking(requests, placed)
  require 0 <= i < j < ranked.size
  require is_asked(requests, ranked[j]), is_in_reach(ranked[i], ranked[j].terms.charge(1))

  claim is_asked(requests, ranked[i])

  spec higher = candidates_in(ranked[..i], budget, has_hits).size
  spec lower = candidates_in(ranked[..j], budget, has_hits).size
  prove candidates.all_distinct(prospect => prospect.source)
  prove placed.has(ranked[j])

  // The lower source had a place, so the higher one did too, and it comes first.
  prove if seems_empty(ranked[i]) { seems_empty(ranked[j]) }
  place_among_candidates(ranked, budget, has_hits, i)
  prove higher < lower < placed.size by {
    // A source's place is the number of candidates above it.
    place_among_candidates(ranked, budget, has_hits, j)
  }

  prove keeps_up(requests, placed[higher], placed[lower])
}

proof fn affordable_is_asked(
  requests: [Request],
  ranked: [Prospect],
  budget: Count,
  prospect: Prospect,
) {
  spec has_hits = has_hits_in_reach(ranked, budget)
  spec left = budget - requests.sum(request => request.cost)

  require fills(requests, candidates_in(ranked, budget, has_hits), budget)
  require ranked.has(prospect), is_candidate(prospect, left, has_hits)

  claim is_asked(requests, prospect)

  prove requests.sum(request => request.cost) >= 0
}

proof fn unknown_come_first(
  requests: [Request],
  placed: [Prospect],
  bids: [Bid],
  granted: [Count],
  budget: Count,
  favored: Size,
) {
  require placed.size == bids.size == granted.size
  require shares.is_full_division(bids, budget, granted)
  require shares.serves_the_favored(bids, budget, granted, favored)
  require requests.sum(request => request.cost) == shares.total_cost(bids, granted)
  require every at, each in placed {
    bids[at].terms == each.terms
      and bids[at].most >= 1
      and results_from(requests, each) == granted[at]
  }

  require if placed.any(each => seems_empty(each)) {
    every at, each in placed { seems_empty(each) == (at >= favored) }
  }

  claim puts_the_unknown_first(requests, placed, budget)

  prove spent_on_the_empty(requests, placed)
    == if placed.any(each => seems_empty(each)) {
      shares.spent_on_the_rest(bids, granted, favored)
    } else {
      0
    }
}

proof fn place_among_candidates(ranked: [Prospect], budget: Int, has_hits: Bool, at: Int) {
  require 0 <= at < ranked.size, is_candidate(ranked[at], budget, has_hits)

  spec place = candidates_in(ranked[..at], budget, has_hits).size
  claim candidates_in(ranked, budget, has_hits).get(place) == ranked[at]
}

proof fn results_are_one_request(requests: [Request], prospect: Prospect) {
  require requests.all_distinct(request => request.source)

  claim every request in requests {
    if request.source == prospect.source { results_from(requests, prospect) == request.results }
  }

  claim is_asked(requests, prospect) or results_from(requests, prospect) == 0
}

// A candidate either had a place, or ranks below all that did.
proof fn filled_or_crowded_out(
  requests: [Request],
  ranked: [Prospect],
  budget: Count,
  max_sources: Count,
  has_hits: Bool,
  at: Int,
) {
  spec placed = placed_of(requests, candidates_in(ranked, budget, has_hits), max_sources)

  require ranked.all_distinct(prospect => prospect.source)
  require fills(requests, placed, budget), requests.size <= max_sources
  require 0 <= at < ranked.size, is_candidate(ranked[at], budget, has_hits)

  spec left = budget - requests.sum(request => request.cost)
  claim is_filled(ranked[at], results_from(requests, ranked[at]), left)
    or (requests.size == max_sources
      and every i in at..ranked.size { not is_asked(requests, ranked[i]) })

  spec place = candidates_in(ranked[..at], budget, has_hits).size
  place_among_candidates(ranked, budget, has_hits, at)
  prove every i in at..ranked.size {
    if is_asked(requests, ranked[i]) { place < placed.size }
  } by {
    asked_had_a_place(requests, ranked, budget, has_hits, placed.size, at, i)
  }
}

proof fn asked_had_a_place(
  requests: [Request],
  ranked: [Prospect],
  budget: Count,
  has_hits: Bool,
  reached: Int,
  i: Int,
  j: Int,
) {
  require 0 <= reached <= candidates_in(ranked, budget, has_hits).size

  spec placed = candidates_in(ranked, budget, has_hits)[..reached]

  require ranked.all_distinct(prospect => prospect.source), fills(requests, placed, budget)
  require 0 <= i <= j < ranked.size, is_asked(requests, ranked[j])

  claim candidates_in(ranked[..i], budget, has_hits).size < reached
}

proof fn nothing_usable_is_left(
  requests: [Request],
  ranked: [Prospect],
  home: Str,
  budget: Count,
  max_sources: Count,
  has_hits: Bool,
) {
  require ranked.all_distinct(prospect => prospect.source), requests.size <= max_sources
  require fills(
    requests,
    placed_of(requests, candidates_in(ranked, budget, has_hits), max_sources),
    budget,
  )

  claim fills_the_candidates(requests, ranked, home, budget, max_sources, has_hits)
  claim every each in ranked {
    if is_asked(requests, each) { is_candidate(each, budget, has_hits) }
  }

  spec left = budget - requests.sum(request => request.cost)
  prove every at, each in ranked {
    if is_candidate(each, budget, has_hits) {
      is_filled(each, results_from(requests, each), left)
        or (requests.size == max_sources
          and every i in at..ranked.size { not is_asked(requests, ranked[i]) })
    }
  } by {
    filled_or_crowded_out(requests, ranked, budget, max_sources, has_hits, at)
  }
}

// `requests` are those that were `shared_out` among the `others`, and the home source's `request`.
proof fn home_is_added(
  requests: [Request],
  shared_out: [Request],
  request: Request,
  ranked: [Prospect],
  others: [Prospect],
  at: Int,
  budget: Count,
  rest: Count,
  max_sources: PositiveCount,
) {
  require 0 <= at < ranked.size, is_without_home(others, ranked, at), rest <= budget
  require ranked.all_distinct(prospect => prospect.source)

  spec home = ranked[at]
  spec has_hits = has_hits_in_reach(ranked, budget)
  spec left = budget - requests.sum(each => each.cost)

  require is_permutation(requests, shared_out + [request]), is_allowed(request, home)
  require keeps_to_limits(shared_out, others, rest, max_sources - 1)
  require fills_the_candidates(shared_out, others, home.source, rest, max_sources - 1, has_hits)
  require every each in others {
    if is_asked(shared_out, each) { is_candidate(each, rest, has_hits) }
  }

  require 0 <= left <= rest - shared_out.sum(each => each.cost)
  require if is_candidate(home, budget, has_hits) {
    home.terms.cost_per_result == 0 or is_filled(home, request.results, left)
  } else {
    request.results <= 10
  }

  claim keeps_to_limits(requests, ranked, budget, max_sources)
  claim leaves_nothing_usable(requests, ranked, home.source, budget, max_sources)
  claim asks_only_candidates(requests, ranked, home.source, budget)
  claim results_from(requests, home) == request.results

  prove results_from(requests, home) == request.results and is_asked(requests, home)
  prove every i, each in ranked {
    if i != at {
      results_from(requests, each) == results_from(shared_out, each)
        and is_asked(requests, each) == is_asked(shared_out, each)
    }
  }

  // A source that's a candidate for the whole budget is one for the rest, or else can't be paid.
  prove every i, each in ranked {
    if i != at and not is_in_reach(each, rest) { results_from(shared_out, each) == 0 }
  }
}
