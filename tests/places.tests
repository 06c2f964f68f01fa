// What becomes of a place of `max_sources` that a source doesn't use.

import random
import scout { Catalog, Document, Query, Terms }
import ./plain_catalog { Archive }

// The archive has 1,000 documents, and its sample has 100.
fn Catalog.add_sampled(edit self, name: Str, hits: Int, per_query: Int, per_result: Int = 0) {
  @add_source(name, Terms { cost_per_query: per_query, cost_per_result: per_result })
  @set_size(name, 1000)
  @add_sample(name, List.filled_by(100, number => Document {
    id: "{number}",
    text: if number < hits { "flood" } else { "harvest" },
  }))
}

// A budget of 100 can only pay for one of these.
fn two_costly_archives() -> Catalog {
  var catalog = Catalog()
  catalog.add_sampled("a", hits: 30, per_query: 60)
  catalog.add_sampled("b", hits: 20, per_query: 60)
  catalog
}

fn Catalog.asked(self, max_sources: Int = 2) -> Text {
  plan = @plan(Query("flood"), 100, max_sources)
  requests = plan.requests.map(each => "{each.source}={each.results}")
  "{requests.join(" ")} for {plan.cost}"
}

test "a source that isn't asked passes its place on" {
  var catalog = two_costly_archives()
  catalog.add_sampled("c", hits: 1, per_query: 5)
  expect catalog.asked() == "a=100 c=10 for 65"
  expect catalog.asked(max_sources: 1) == "a=100 for 60"
}

test "a spare place doesn't go to a sample with no hits while another has one" {
  var catalog = two_costly_archives()
  catalog.add_sampled("c", hits: 0, per_query: 5)
  expect catalog.asked() == "a=100 for 60"
}

test "a spare place goes to the first source that's available and that what's left can pay for" {
  var catalog = two_costly_archives()
  catalog.add_sampled("c", hits: 10, per_query: 5)
  catalog.set_available("c", false)
  catalog.add_sampled("d", hits: 5, per_query: 50)
  catalog.add_sampled("e", hits: 2, per_query: 5, per_result: 1)
  catalog.add_sampled("f", hits: 1, per_query: 1)
  expect catalog.asked() == "a=100 e=20 for 85"
}

test "a spare place goes to an unknown source before one with no hits" {
  var catalog = Catalog()
  for name in ["x", "y"] { catalog.add_source(name, Terms { cost_per_query: 60 }) }
  catalog.add_source("z", Terms { cost_per_query: 5, cost_per_result: 1 })
  catalog.set_size("z", 500)
  catalog.add_sampled("n", hits: 0, per_query: 1)
  expect catalog.asked() == "x=100 z=35 for 100"
}

test "a free source takes a spare place even when the budget is spent" {
  var catalog = two_costly_archives()
  catalog.set_terms("a", Terms { cost_per_query: 100 })
  catalog.set_terms("b", Terms { cost_per_query: 100 })
  catalog.add_sampled("c", hits: 1, per_query: 0)
  expect catalog.asked() == "a=100 c=10 for 100"
}

// Most of these cost much of the budget, so that places often go unused.
fn draw_archive(edit rng: random.Rng, name: Str, most_hits: Int) -> Archive {
  hits = rng.below(most_hits + 1)
  Archive {
    name,
    terms: Terms {
      cost_per_query: rng.below(1 << rng.between(2, 6)),
      cost_per_result: rng.below(3),
      max_results: 1 + rng.below(12),
    },
    is_available: rng.below(8) > 0,
    stated_size: rng.below(200),
    draws: [
      List.filled_by(4 * rng.below(3), number => Document {
        id: "{number}",
        text: if number < hits { "flood" } else { "harvest" },
      }),
    ],
  }
}

test "plans with few places agree with a plain list of archives" (seed: Int) {
  var rng = random.new(seed), catalog = Catalog()
  most_hits = 3 * rng.below(2)
  archives = List.filled_by(10, at => draw_archive(edit rng, "{at}", most_hits))
  for archive in archives {
    catalog.add_source(archive.name, archive.terms)
    catalog.set_available(archive.name, archive.is_available)
    catalog.set_size(archive.name, archive.stated_size)
    catalog.add_sample(archive.name, archive.draws[0])
  }

  query = Query("flood")
  ranked = plain_catalog.ranking(archives, query)
  for max_sources in 0..=6 {
    budget = rng.below(70)
    expect catalog.plan(query, budget, max_sources).requests
      == plain_catalog.requests(ranked, query, budget, max_sources)
  }
}
