// What becomes of a place of `max_sources` that a source doesn't use: examples, and then drawn
// plans against a plain model.

import random
import scout { Catalog, Query, Terms }
import ./helpers { add_archive, asked, catalog_of, draw_archive }
import ./plain_catalog

const size = 1000

// A budget of 100 can only pay for one of these.
fn two_costly_archives() -> Catalog {
  var catalog = Catalog()
  add_archive(edit catalog, "a", hits: 30, size, terms: Terms { cost_per_query: 60 })
  add_archive(edit catalog, "b", hits: 20, size, terms: Terms { cost_per_query: 60 })
  catalog
}

fn Catalog.flood_plan(self, max_sources: Int = 2) -> Text {
  asked(@plan(Query("flood"), 100, max_sources))
}

test "a source that isn't asked passes its place on" {
  var catalog = two_costly_archives()
  add_archive(edit catalog, "c", hits: 1, size, terms: Terms { cost_per_query: 5 })
  expect catalog.flood_plan() == "a=100 c=10 for 65"
  expect catalog.flood_plan(max_sources: 1) == "a=100 for 60"
}

test "a spare place doesn't go to a sample with no hits while another has one" {
  var catalog = two_costly_archives()
  add_archive(edit catalog, "c", hits: 0, size, terms: Terms { cost_per_query: 5 })
  expect catalog.flood_plan() == "a=100 for 60"
}

test "a spare place goes to the first source that's available and that what's left can pay for" {
  var catalog = two_costly_archives()
  add_archive(edit catalog, "c", hits: 10, size, terms: Terms { cost_per_query: 5 })
  catalog.set_available("c", false)
  add_archive(edit catalog, "d", hits: 5, size, terms: Terms { cost_per_query: 50 })
  metered = Terms { cost_per_query: 5, cost_per_result: 1 }
  add_archive(edit catalog, "e", hits: 2, size, terms: metered)
  add_archive(edit catalog, "f", hits: 1, size, terms: Terms { cost_per_query: 1 })
  expect catalog.flood_plan() == "a=100 e=20 for 85"
}

test "a spare place goes to an unknown source before one with no hits" {
  var catalog = Catalog()
  for name in ["x", "y"] { catalog.add_source(name, Terms { cost_per_query: 60 }) }
  catalog.add_source("z", Terms { cost_per_query: 5, cost_per_result: 1 })
  catalog.set_size("z", 500)
  add_archive(edit catalog, "n", hits: 0, size, terms: Terms { cost_per_query: 1 })
  expect catalog.flood_plan() == "x=100 z=35 for 100"
}

test "a free source takes a spare place even when the budget is spent" {
  var catalog = two_costly_archives()
  catalog.set_terms("a", Terms { cost_per_query: 100 })
  catalog.set_terms("b", Terms { cost_per_query: 100 })
  add_archive(edit catalog, "c", hits: 1, size, terms: Terms { cost_per_query: 0 })
  expect catalog.flood_plan() == "a=100 c=10 for 100"
}

test "plans with few places agree with a plain list of archives" (seed: Int) {
  var rng = random.new(seed)
  most_hits = 3 * rng.below(2)
  archives = List.filled_by(10, at => draw_archive(edit rng, "{at}", most_hits, most_results: 12))
  catalog = catalog_of(archives)
  query = Query("flood")
  ranked = plain_catalog.ranking(archives, query)
  for max_sources in 0..=6 {
    budget = rng.below(70)
    expect catalog.plan(query, budget, max_sources).requests
      == plain_catalog.requests(ranked, query, budget, max_sources)
  }
}
