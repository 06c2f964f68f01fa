// Drawn plans with a home source, against a plain model.

import random
import scout { Catalog, Document, Query, Terms }
import ./plain_catalog { Archive }

// The limits on one request fall on both sides of a first page, and some results are free.
fn draw_archive(edit rng: random.Rng, name: Str, most_hits: Int) -> Archive {
  hits = rng.below(most_hits + 1)
  Archive {
    name,
    terms: Terms {
      cost_per_query: rng.below(1 << rng.between(2, 6)),
      cost_per_result: rng.below(3),
      max_results: 1 + rng.below(40),
    },
    is_available: rng.below(8) > 0,
    stated_size: if rng.below(6) > 0 { rng.below(200) } else { none },
    draws: [
      List.filled_by(4 * rng.below(3), number => Document {
        id: "{number}",
        text: if number < hits { "flood" } else { "harvest" },
      }),
    ],
  }
}

fn catalog_of(archives: [Archive]) -> Catalog {
  var catalog = Catalog()
  for archive in archives {
    catalog.add_source(archive.name, archive.terms)
    catalog.set_available(archive.name, archive.is_available)
    catalog.set_size(archive.name, archive.stated_size)
    catalog.add_sample(archive.name, archive.draws[0])
  }

  catalog
}

test "plans with each source as home agree with a plain list of archives" (seed: Int) {
  var rng = random.new(seed)
  most_hits = rng.below(3)
  archives = List.filled_by(1 + rng.below(7), at => draw_archive(edit rng, "{at}", most_hits))
  catalog = catalog_of(archives)
  query = Query("flood")
  ranked = plain_catalog.ranking(archives, query)
  for home in archives {
    budget = rng.below(120)
    max_sources = if rng.below(3) > 0 { rng.below(5) } else { none }
    expect catalog.plan_with_home(query, budget, home.name, max_sources).requests
      == plain_catalog.requests_with_home(ranked, query, budget, home, max_sources)
  }
}

// At most one archive has hits, and a first page often takes what it would have cost.
test "so do plans whose budget barely reaches the one source with hits" (seed: Int) {
  var rng = random.new(seed)
  archives = List.filled_by(5, at => draw_archive(edit rng, "{at}", if at == 0 { 4 } else { 0 }))
  catalog = catalog_of(archives)
  query = Query("flood")
  ranked = plain_catalog.ranking(archives, query)
  for home in archives {
    budget = archives[0].terms.cost_per_query + rng.below(20)
    max_sources = if rng.below(2) > 0 { rng.below(5) } else { none }
    expect catalog.plan_with_home(query, budget, home.name, max_sources).requests
      == plain_catalog.requests_with_home(ranked, query, budget, home, max_sources)
  }
}
