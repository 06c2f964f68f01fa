// Plans that name a home source: examples, and then drawn plans against a plain model.

import bytes
import random
import scout { Catalog, NoSuchSource, Query, Terms }
import ./helpers { add_archive, asked, catalog_of, draw_archive, order, sample_with, usual }
import ./plain_catalog { Archive }

// Replaces the source's samples with one of 100 documents.
fn Catalog.set_hits(edit self, name: Str, hits: Int) {
  @forget_samples(name)
  @add_sample(name, sample_with(hits))
}

fn archives() -> Catalog {
  var catalog = Catalog()
  add_archive(edit catalog, "a", hits: 30)
  add_archive(edit catalog, "b", hits: 10)
  add_archive(edit catalog, "h", hits: 0, size: 5000)
  catalog
}

fn Catalog.flood_plan(self, budget: Int, home: Str, max_sources: Int? = none) -> Text {
  asked(@plan_with_home(Query("flood"), budget, home, max_sources))
}

test "a home source with no hits gets its first page, for that plan alone" {
  catalog = archives()
  saved = bytes.encode(catalog)
  first = catalog.plan(Query("flood"), 100)
  expect asked(first) == "a=50 b=30 for 100" and order(first) == "a b h"

  plan = catalog.plan_with_home(Query("flood"), 100, home: "h")
  expect asked(plan) == "a=50 b=10 h=10 for 100" and plan.ranking == first.ranking
  expect plan.requests.map(request => request.cost) == [60, 20, 20]
  expect catalog.plan(Query("flood"), 100) == first and bytes.encode(catalog) == saved
}

test "a home source takes one of the places" {
  expect archives().flood_plan(80, "h", max_sources: 2) == "a=50 h=10 for 80"
  expect archives().flood_plan(20, "h", max_sources: 1) == "h=10 for 20"
}

test "a plan only changes if it asks the home source for less than its first page" {
  catalog = archives()
  for home in ["a", "b"] { expect catalog.flood_plan(100, home) == "a=50 b=30 for 100" }
  expect asked(catalog.plan(Query("flood"), 60)) == "a=35 b=5 for 60"
  expect catalog.flood_plan(60, "b") == "a=30 b=10 for 60"
}

test "a first page keeps to the limits on one request" {
  var catalog = archives()
  catalog.set_terms("h", Terms { ..usual, max_results: 4 })
  expect catalog.flood_plan(100, "h") == "a=50 b=16 h=4 for 100"

  catalog.set_terms("h", usual)
  catalog.set_size("h", 300)
  expect catalog.flood_plan(100, "h") == "a=50 b=17 h=3 for 100"

  catalog.set_size("h", 700)
  catalog.set_hits("h", 1)
  expect catalog.flood_plan(100, "h") == "a=50 b=13 h=7 for 100"

  catalog.forget_samples("h")
  catalog.set_size("h", 2)
  expect catalog.flood_plan(100, "h") == "a=50 b=18 h=2 for 100"

  catalog.set_size("h", 0)
  expect catalog.flood_plan(100, "h") == "a=50 b=19 h=1 for 100"
}

test "a costly, unsampled home source is priced by its own terms" {
  var catalog = archives()
  catalog.forget_samples("h")
  catalog.set_size("h", none)
  catalog.set_terms("h", Terms { ..usual, cost_per_query: 60 })
  first = catalog.plan(Query("flood"), 100)
  expect asked(first) == "a=50 b=30 for 100" and order(first) == "a h b"

  plan = catalog.plan_with_home(Query("flood"), 100, home: "h")
  expect asked(plan) == "a=20 h=10 for 100"
  expect plan.requests.map(request => request.cost) == [30, 70]
}

test "a home source is asked when no sample has a hit" {
  catalog = archives()
  expect asked(catalog.plan(Query("comet"), 70, max_sources: 2)) == "a=25 b=25 for 70"
  expect asked(catalog.plan_with_home(Query("comet"), 70, "h", max_sources: 2))
    == "a=40 h=10 for 70"
}

test "a home source has to be in the catalog" {
  var catalog = archives()
  expect catalog.flood_plan(100, "attic") fails NoSuchSource { name: "attic" }
  expect catalog.flood_plan(0, "attic", max_sources: 0) fails NoSuchSource { name: "attic" }

  catalog.remove_source("h")
  expect catalog.flood_plan(100, "h") fails NoSuchSource { name: "h" }
}

test "a home source keeps its place in the order of the requests" {
  var catalog = archives()
  catalog.set_hits("h", 30)
  catalog.set_terms("h", Terms { ..usual, cost_per_query: 60 })
  catalog.set_terms("b", Terms { ..usual, cost_per_query: 1 })
  expect asked(catalog.plan(Query("flood"), 100)) == "a=50 b=39 for 100"
  expect catalog.flood_plan(100, "h") == "a=13 h=10 b=6 for 100"
}

test "an unavailable home source isn't asked, and takes no budget or place" {
  var catalog = archives()
  catalog.set_available("h", false)
  expect catalog.flood_plan(100, "h", max_sources: 2) == "a=50 b=30 for 100"
}

test "a budget that's short of the first page buys as much of it as it can" {
  catalog = archives()
  expect catalog.flood_plan(19, "h") == "h=9 for 19"
  expect catalog.flood_plan(11, "h") == "h=1 for 11"
  expect catalog.flood_plan(10, "h") == " for 0"
}

test "a home source that the budget can't buy a result from takes no budget or place" {
  var catalog = archives()
  huge = Int.max_value()
  (cost_per_query, cost_per_result) = each((100, 1), (0, 101), (huge, huge))
  catalog.set_terms("h", Terms { cost_per_query, cost_per_result })
  expect catalog.flood_plan(100, "h", max_sources: 2) == "a=50 b=30 for 100"
}

test "with no places, not even a home source is asked" {
  expect archives().flood_plan(100, "h", max_sources: 0) == " for 0"
}

test "a home source gets the budget that its first page leaves the others unable to use" {
  var catalog = archives()
  catalog.set_terms("a", Terms { ..usual, cost_per_query: 35 })
  expect asked(catalog.plan(Query("flood"), 50)) == "a=3 b=2 for 50"

  // The page puts a out of reach, and h has no hits.
  expect catalog.flood_plan(50, "b") == "b=40 for 50"

  catalog.remove_source("h")
  expect catalog.flood_plan(50, "b") == "b=40 for 50"
}

// Once h has its first page, a budget of 100 can't pay for a.
fn archives_with_a_costly_best() -> Catalog {
  var catalog = archives()
  catalog.set_terms("a", Terms { ..usual, cost_per_query: 85 })
  catalog.set_hits("b", 0)
  catalog.set_hits("h", 20)
  catalog
}

test "a home source doesn't send the budget to a source with no hits" {
  var catalog = archives_with_a_costly_best()
  expect asked(catalog.plan(Query("flood"), 100)) == "a=1 h=4 for 100"
  expect catalog.flood_plan(100, "h") == "h=50 for 60"

  catalog.forget_samples("h")
  expect catalog.flood_plan(100, "h") == "h=50 for 60"

  catalog.set_hits("h", 0)
  expect catalog.flood_plan(100, "h") == "h=10 for 20"
}

test "beside a home source, unknown sources are still asked, and all are if none has hits" {
  var catalog = archives_with_a_costly_best()
  expect asked(catalog.plan_with_home(Query("comet"), 100, "h")) == "b=40 h=40 for 100"

  catalog.forget_samples("b")
  expect catalog.flood_plan(100, "h") == "b=50 h=30 for 100"
}

test "unknown sources are weighed by expected answers when the page puts all hits out of reach" {
  var catalog = archives_with_a_costly_best()
  catalog.set_hits("h", 0)
  catalog.forget_samples("b")
  catalog.add_source("c", usual)
  catalog.set_size("c", 500)

  // They're expected to hold 1,500 and 500, so they share 80 in that proportion.
  expect catalog.flood_plan(100, "h") == "b=50 c=10 h=10 for 100"
}

test "a home source that max_sources would have left out gets spare budget, up to its limits" {
  catalog = archives()
  expect catalog.flood_plan(45, "b", max_sources: 1) == "b=35 for 45"
  expect catalog.flood_plan(1000, "b", max_sources: 1) == "b=50 for 60"
}

test "a home source with no hits only gets spare budget if no source that could be asked has any" {
  catalog = archives()
  expect catalog.flood_plan(1000, "h") == "a=50 b=50 h=10 for 140"
  expect asked(catalog.plan_with_home(Query("comet"), 100, "h", max_sources: 2))
    == "a=50 h=30 for 100"
}

test "a home source whose results are free can't use spare budget, and stays at its first page" {
  var catalog = archives()
  catalog.set_terms("b", Terms {})
  expect catalog.flood_plan(100, "b", max_sources: 1) == "b=10 for 1"
}

// It compiles only while `plan` can't fail, which programs that name no home source may rely on.
fn cost_of(catalog: Catalog, text: Str) -> Int fails scout.NoWords {
  catalog.plan(Query(text), 100).cost
}

expect cost_of(archives(), "flood") == 100

// In drawn plans, the limits on one request fall on both sides of a first page.
const most_results = 40

// Each archive is the home source in turn, with a budget and a `max_sources` that are drawn for it.
fn expect_each_home_to_agree(archives: [Archive], draw_limits: fn() -> (Int, Int?)) {
  catalog = catalog_of(archives)
  query = Query("flood")
  ranked = plain_catalog.ranking(archives, query)
  for home in archives {
    (budget, max_sources) = draw_limits()
    expect catalog.plan_with_home(query, budget, home.name, max_sources).requests
      == plain_catalog.requests_with_home(ranked, query, budget, home, max_sources)
  }
}

test "plans with each source as home agree with a plain list of archives" (seed: Int) {
  var rng = random.new(seed)
  most_hits = rng.below(3)
  archives =
    List.filled_by(1 + rng.below(7), at => draw_archive(edit rng, "{at}", most_hits, most_results))
  expect_each_home_to_agree(archives, () => {
    (rng.below(120), if rng.below(3) > 0 { rng.below(5) } else { none })
  })
}

// At most one archive has hits, and a first page often takes what it would have cost.
test "so do plans whose budget barely reaches the one source with hits" (seed: Int) {
  var rng = random.new(seed)
  archives = List.filled_by(5, at => {
    draw_archive(edit rng, "{at}", most_hits: if at == 0 { 4 } else { 0 }, most_results)
  })

  expect_each_home_to_agree(archives, () => {
    budget = archives[0].terms.cost_per_query + rng.below(20)
    (budget, if rng.below(2) > 0 { rng.below(5) } else { none })
  })
}
