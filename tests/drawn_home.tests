// Drawn plans with a home source, against a plain model.

import random
import scout { Catalog, Document, Query, Terms }
import ./helpers { catalog_of, draw_archive }
import ./plain_catalog { Archive }

// The limits on one request then fall on both sides of a first page.
const most_results = 40

// Each archive is the home source in turn, with a budget and a `max_sources` that are drawn for it.
fn expect_each_home_to_agree(archives: [Archive], draw_limits: fn() -> (Int, Int?)) {
  catalog = catalog_of(archives)
  query = Query("flood")
  ranked = plain_catalog.ranking(archives, query)
  for home in archives {
    (budget, max_sources) = draw_limits()
    expect catalog.plan_with_home(query, budget, home.name, max_sources).requests
      == plain_catalog.requests_with_home(ranked, query, budget, home, max_sources)
  }
}

test "plans with each source as home agree with a plain list of archives" (seed: Int) {
  var rng = random.new(seed)
  most_hits = rng.below(3)
  archives =
    List.filled_by(1 + rng.below(7), at => draw_archive(edit rng, "{at}", most_hits, most_results))
  expect_each_home_to_agree(archives, () => {
    (rng.below(120), if rng.below(3) > 0 { rng.below(5) } else { none })
  })
}

// At most one archive has hits, and a first page often takes what it would have cost.
test "so do plans whose budget barely reaches the one source with hits" (seed: Int) {
  var rng = random.new(seed)
  archives = List.filled_by(5, at => {
    draw_archive(edit rng, "{at}", most_hits: if at == 0 { 4 } else { 0 }, most_results)
  })

  expect_each_home_to_agree(archives, () => {
    budget = archives[0].terms.cost_per_query + rng.below(20)
    (budget, if rng.below(2) > 0 { rng.below(5) } else { none })
  })
}
