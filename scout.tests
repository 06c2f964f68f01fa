// Search plans: which sources are asked, and for how much. Other subjects are in tests/.

import ./tests/helpers { add_archive, asked, flood_documents, order, three_archives, usual }

test "hits are scaled by the sizes that the overlaps show" {
  catalog = three_archives()
  expect catalog.size_of("state") == :about(1000) and catalog.size_of("parish") == :about(200)

  plan = catalog.plan(Query("flood"), 95)
  expect order(plan) == "state attic parish"
  expect plan.ranking.map(prospect => prospect.forecast) == [
    Forecast.estimated(Estimate { hits: 20, sampled: 191, answers: 105 }),
    Forecast.unknown,
    Forecast.estimated(Estimate { hits: 16, sampled: 151, answers: 22 }),
  ]
  expect asked(plan) == "state=48 attic=26 parish=6 for 95"
}

test "an unavailable source keeps its rank, and is asked again when it's back" {
  var catalog = three_archives()
  catalog.set_available("state", false)
  plan = catalog.plan(Query("flood"), 25, max_sources: 1)
  expect order(plan) == "state attic parish" and asked(plan) == "attic=20 for 25"

  catalog.set_available("state", true)
  expect asked(catalog.plan(Query("flood"), 25, max_sources: 1)) == "state=20 for 25"
}

test "a stated size and new terms change the plan" {
  var catalog = three_archives()
  catalog.set_size("parish", 50_000)
  catalog.set_terms("parish", Terms { cost_per_query: 20, max_results: 30 })
  expect asked(catalog.plan(Query("flood"), 20)) == "parish=30 for 20"

  catalog.set_size("parish", none)
  expect catalog.size_of("parish") == :about(200)
}

test "a source is unknown after an empty sample, or once its samples are forgotten" {
  var catalog = three_archives()
  catalog.add_sample("attic", [])
  catalog.forget_samples("state")
  catalog.forget_samples("parish")
  plan = catalog.plan(Query("flood"), 45)
  expect plan.ranking.all(prospect => prospect.forecast == :unknown and prospect.size == :unknown)
  expect asked(plan) == "parish=10 state=10 attic=10 for 45"
}

test "cheap archives that seem to have nothing don't crowd out an unsampled one" {
  var catalog = Catalog()
  catalog.add_source("attic", Terms { cost_per_query: 2 })
  for number in 0..500 {
    catalog.add_source("{number}")
    catalog.add_sample("{number}", flood_documents(0, 1, 1))
  }

  plan = catalog.plan(Query("comet"), 400)
  expect plan.requests[0] == Request { source: "attic", results: 100, cost: 2 }
  expect plan.requests.size == 399
}

test "a budget that only just reaches a costly best source goes to it, for a single result" {
  var catalog = Catalog()
  add_archive(edit catalog, "a", hits: 10, terms: Terms { ..usual, cost_per_query: 60 })
  add_archive(edit catalog, "b", hits: 9)
  expect asked(catalog.plan(Query("flood"), 60)) == "b=50 for 60"
  expect asked(catalog.plan(Query("flood"), 61)) == "a=1 for 61"
}

expect Catalog().plan(Query("flood"), 10)
  == Plan { requests: [], cost: 0, ranking: [], misleading: [] }

type Few = Int where 0 <= it <= 6

data Archive { terms: Terms, is_available: Bool, size: Count?, hits: Few, misses: Few }

test "any catalog's plan keeps the rules" (all: List<Archive>, budget: Count, max_sources: Few?) {
  var catalog = Catalog()
  for at, archive in all {
    name = "{at}"
    catalog.add_source(name, archive.terms)
    catalog.set_available(name, archive.is_available)
    catalog.set_size(name, archive.size)
    catalog.add_sample(
      name,
      flood_documents(0, archive.hits, 1) + flood_documents(10, 10 + archive.misses, 99),
    )
  }

  plan = catalog.plan(Query("flood"), budget, max_sources)
  var bill = i128(0), places = Map<Text, Int>()
  for place, prospect in plan.ranking { places[prospect.source] = place }
  for at, archive in all {
    name = "{at}"
    made = plan.requests.filter(request => request.source == name)
    expect made.size <= (if archive.is_available { 1 } else { 0 })
    for request in made {
      bill += i128(archive.terms.cost_per_query)
      bill += i128(archive.terms.cost_per_result) * i128(request.results)
    }

    expect (plan.ranking[places[name]].forecast is :unknown) == (archive.hits + archive.misses == 0)
    for other_at, other in all {
      is_alike = archive.hits == other.hits and archive.misses == other.misses
      if is_alike and archive.size is some(a) and other.size is some(b) and a > max(b, 12) {
        expect places[name] < places["{other_at}"]
      }
    }
  }

  expect bill == plan.cost <= budget
}
