import ./tests/helpers { asked, load, order, report_each }

// Documents with the ids `first` up to `end`, of which every `one_in`th is about floods.
fn documents(first: Int, end: Int, one_in: Int) -> List<Document> {
  List.filled_by(end - first, at => Document {
    id: "{first + at}",
    text: if (first + at) % one_in == 0 { "The river flood" } else { "The harvest" },
  })
}

// A tenth of each archive is about floods. The samples show that "state" has about 1,000 documents,
// and "parish" 200.
fn archives() -> Catalog {
  var catalog = Catalog()
  for name in ["parish", "state", "attic"] {
    catalog.add_source(name, Terms { cost_per_query: 5, cost_per_result: 1 })
  }

  catalog.add_sample("parish", documents(0, 100, 10))
  catalog.add_sample("parish", documents(51, 151, 10))
  catalog.add_sample("state", documents(0, 100, 10))
  catalog.add_sample("state", documents(91, 191, 10))
  catalog
}

test "hits are scaled by the sizes that the overlaps show" {
  catalog = archives()
  expect catalog.size_of("state") == :about(1000) and catalog.size_of("parish") == :about(200)

  plan = catalog.plan(Query("flood"), 95)
  expect order(plan) == "state attic parish"
  expect plan.ranking.map(prospect => prospect.forecast) == [
    Forecast.estimated(Estimate { hits: 20, sampled: 191, answers: 105 }),
    Forecast.unknown,
    Forecast.estimated(Estimate { hits: 16, sampled: 151, answers: 22 }),
  ]
  expect asked(plan) == "state=48 attic=26 parish=6 for 95"
}

test "an unavailable source keeps its rank, and is asked again when it's back" {
  var catalog = archives()
  catalog.set_available("state", false)
  plan = catalog.plan(Query("flood"), 25, max_sources: 1)
  expect order(plan) == "state attic parish" and asked(plan) == "attic=20 for 25"

  catalog.set_available("state", true)
  expect asked(catalog.plan(Query("flood"), 25, max_sources: 1)) == "state=20 for 25"
}

test "a stated size and new terms change the plan" {
  var catalog = archives()
  catalog.set_size("parish", 50_000)
  catalog.set_terms("parish", Terms { cost_per_query: 20, max_results: 30 })
  expect asked(catalog.plan(Query("flood"), 20)) == "parish=30 for 20"

  catalog.set_size("parish", none)
  expect catalog.size_of("parish") == :about(200)
}

test "a source is unknown after an empty sample, or once its samples are forgotten" {
  var catalog = archives()
  catalog.add_sample("attic", [])
  catalog.forget_samples("state")
  catalog.forget_samples("parish")
  plan = catalog.plan(Query("flood"), 45)
  expect plan.ranking.all(prospect => prospect.forecast == :unknown and prospect.size == :unknown)
  expect asked(plan) == "parish=10 state=10 attic=10 for 45"
}

test "cheap archives that seem to have nothing don't crowd out an unsampled one" {
  var catalog = Catalog()
  catalog.add_source("attic", Terms { cost_per_query: 2 })
  for number in 0..500 {
    catalog.add_source("{number}")
    catalog.add_sample("{number}", documents(0, 1, 1))
  }

  plan = catalog.plan(Query("comet"), 400)
  expect plan.requests[0] == Request { source: "attic", results: 100, cost: 2 }
  expect plan.requests.size == 399
}

test "a mistaken name is refused, and changes nothing" {
  var catalog = archives()
  missing = NoSuchSource { name: "State" }
  expect catalog.add_source("state") fails DuplicateSource { name: "state" }
  expect catalog.add_sample("State", []) fails NoSuchSource { name: "State" }
  expect catalog.set_available("State", false) fails NoSuchSource { name: "State" }
  expect catalog.remove_source("State") fails NoSuchSource { name: "State" }
  expect "{missing}" == "there's no source named State"
  expect catalog.plan(Query("flood"), 95) == archives().plan(Query("flood"), 95)
}

test "a removed source is gone, and the others keep their order" {
  var catalog = archives()
  catalog.remove_source("parish")
  expect catalog.source_names() == ["state", "attic"]
  expect order(catalog.plan(Query("flood"), 95)) == "state attic"
}

expect Catalog().plan(Query("flood"), 10)
  == Plan { requests: [], cost: 0, ranking: [], misleading: [] }

test "a sample that searches contradict is reported until it's replaced, and keeps its rank" {
  var catalog = archives()
  for text in ["river", "flood", "harvest"] {
    expect catalog.misleading().is_empty()
    catalog.report("state", Query(text), :page(requested: 20, good: 1))
    catalog.report("parish", Query(text), :page(requested: 20, good: 18))
    catalog.report("attic", Query(text), :total(0))
  }

  misleading: List<Misleading> = [Misleading { source: "state", bias: :overstates }]
  expect catalog.plan(Query("flood"), 95)
    == Plan { ..archives().plan(Query("flood"), 95), misleading }

  catalog.forget_samples("state")
  catalog.add_sample("state", documents(0, 100, 50))
  expect catalog.misleading().is_empty()
}

test "an archive that returns all that its terms allow hasn't contradicted its sample" {
  var catalog = archives()
  catalog.set_terms("state", Terms { max_results: 10 })
  (good, is_misleading) = each((10, false), (4, false), (3, true))
  report_each(edit catalog, "state", "river flood harvest", :page(requested: 100, good))
  expect catalog.misleading().is_empty() != is_misleading
}

test "a search for one word counts once against a sample, whatever its matching" {
  var catalog = archives()
  for query in [Query("flood"), Query("flood", :any_word), Query("river flood")] {
    catalog.report("state", query, :total(0))
  }

  expect catalog.misleading().is_empty()
  catalog.report("state", Query("river flood", :any_word), :total(0))
  expect catalog.misleading().size == 1
}

test "a saved catalog carries on where it left off" {
  var catalog = archives()
  catalog.set_available("parish", false)
  catalog.set_size("attic", 40)
  report_each(edit catalog, "state", "river flood harvest", :total(0))

  saved = bytes.encode(catalog)
  var loaded = load(saved)
  catalog.add_sample("state", documents(150, 250, 7))
  loaded.add_sample("state", documents(150, 250, 7))
  expect loaded.plan(Query("flood"), 95) == catalog.plan(Query("flood"), 95)
  expect loaded.misleading().size == 1
  expect bytes.try_decode<Catalog>(saved[..saved.size - 1]) is none
}

type Few = Int where 0 <= it <= 6

data Archive { terms: Terms, is_available: Bool, size: Count?, hits: Few, misses: Few }

test "any catalog's plan keeps the rules" (all: List<Archive>, budget: Count, max_sources: Few?) {
  var catalog = Catalog()
  for at, archive in all {
    name = "{at}"
    catalog.add_source(name, archive.terms)
    catalog.set_available(name, archive.is_available)
    catalog.set_size(name, archive.size)
    catalog.add_sample(name, documents(0, archive.hits, 1) + documents(10, 10 + archive.misses, 99))
  }

  plan = catalog.plan(Query("flood"), budget, max_sources)
  var bill = i128(0), places = Map<Text, Int>()
  for place, prospect in plan.ranking { places[prospect.source] = place }
  for at, archive in all {
    name = "{at}"
    made = plan.requests.filter(request => request.source == name)
    expect made.size <= (if archive.is_available { 1 } else { 0 })
    for request in made {
      bill += i128(archive.terms.cost_per_query)
      bill += i128(archive.terms.cost_per_result) * i128(request.results)
    }

    expect (plan.ranking[places[name]].forecast is :unknown) == (archive.hits + archive.misses == 0)
    for other_at, other in all {
      is_alike = archive.hits == other.hits and archive.misses == other.misses
      if is_alike and archive.size is some(a) and other.size is some(b) and a > max(b, 12) {
        expect places[name] < places["{other_at}"]
      }
    }
  }

  expect bill == plan.cost <= budget
}
