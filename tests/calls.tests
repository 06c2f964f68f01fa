// The calls that change a catalog: examples, and then drawn series of every call, with saves and
// loads among them, against a plain model.

import scout {
  Catalog, Document, DuplicateSource, Matching, Misleading, NoSuchSource, Outcome, Plan, Query,
  Terms,
}
import ./helpers { add_archive, asked, order, reloaded, report_each, three_archives, usual }
import ./plain_catalog { Archive }
import ./plain_judge
import ./plain_sampling

test "a mistaken name is refused, and changes nothing" {
  var catalog = three_archives()
  missing = NoSuchSource { name: "State" }
  expect catalog.add_source("state") fails DuplicateSource { name: "state" }
  expect catalog.add_sample("State", []) fails NoSuchSource { name: "State" }
  expect catalog.set_available("State", false) fails NoSuchSource { name: "State" }
  expect catalog.remove_source("State") fails NoSuchSource { name: "State" }
  expect "{missing}" == "there's no source named State"
  expect catalog.plan(Query("flood"), 95) == three_archives().plan(Query("flood"), 95)
}

test "a name that's taken is refused with a message" {
  var catalog = Catalog(), message = ""
  catalog.add_source("a", usual)
  catalog.add_source("a", usual) catch error { message = "{error}" }
  expect message == "there's already a source named a"
}

test "a removed source is gone, and the others keep their order" {
  var catalog = three_archives()
  catalog.remove_source("parish")
  expect catalog.source_names() == ["state", "attic"]
  expect order(catalog.plan(Query("flood"), 95)) == "state attic"
}

test "a source that's removed and added again starts afresh, and comes last" {
  var catalog = Catalog()
  add_archive(edit catalog, "a", hits: 30, text: "flood river dam")
  catalog.add_source("b", usual)
  report_each(edit catalog, "a", "flood river dam", :total(0))
  catalog.set_available("a", false)
  catalog.remove_source("a")
  catalog.add_source("a", usual)
  expect catalog.source_names() == ["b", "a"]
  expect catalog.size_of("a") == :unknown and catalog.misleading().is_empty()
  expect asked(catalog.plan(Query("flood"), 100)) == "b=40 a=40 for 100"
}

// With so few names, ids and words, calls often meet. "attic" isn't in the catalog at first.
type Name = parish | state | museum | attic
type Word = red | green | blue
type Few = Int where 0 <= it <= 6
type Some = Int where 0 <= it <= 60

data Prices { per_query: Few, per_result: Few, extra_results: Some }
data Search { word: Word, other_word: Word, matching: Matching }

type Call =
  | add(Prices)
  | remove
  | set_terms(Prices)
  | set_available(Bool)
  | set_size(Some?)
  | add_sample(List<(Few, Word, Word)>)
  | forget_samples
  | report(List<Search>, found: Some, requested: Some?)

data Step { name: Name, call: Call, then_reloads: Bool }

fn Prices.terms(self) -> Terms {
  Terms {
    cost_per_query: @per_query,
    cost_per_result: @per_result,
    max_results: 1 + @extra_results,
  }
}

fn Search.query(self) -> Query {
  Query("{@word.name} {@other_word.name}", @matching) catch _ { panic("it has words") }
}

fn documents(draw: [(Few, Word, Word)]) -> List<Document> {
  draw.map(((id, first, second)) => Document { id: "{id}", text: "{first.name} {second.name}" })
}

fn outcome(found: Some, requested: Some?) -> Outcome {
  if requested is some(count) { :page(count, found) } else { :total(found) }
}

fn call_catalog(edit catalog: Catalog, name: Str, call: Call) {
  match call {
    :add(prices) => catalog.add_source(name, prices.terms())
    :remove => catalog.remove_source(name)
    :set_terms(prices) => catalog.set_terms(name, prices.terms())
    :set_available(is_available) => catalog.set_available(name, is_available)
    :set_size(size) => catalog.set_size(name, size)
    :add_sample(draw) => catalog.add_sample(name, documents(draw))
    :forget_samples => catalog.forget_samples(name)
    :report(searches, found, requested) => for search in searches {
      catalog.report(name, search.query(), outcome(found, requested))
    }
  }
}

// Returns whether the call is accepted.
fn call_model(edit archives: List<Archive>, name: Str, call: Call) -> Bool {
  at = archives.find_where(archive => archive.name == name) else {
    if call is :add(prices) { archives.push(Archive { name, terms: prices.terms() }) }
    return call is :add(_) | :report([], _, _)
  }

  match call {
    :add(_) => return false
    :remove => _ = archives.remove(at)
    :set_terms(prices) => archives[at].terms = prices.terms()
    :set_available(is_available) => archives[at].is_available = is_available
    :set_size(size) => archives[at].stated_size = size
    :add_sample(draw) => archives[at].draws.push(documents(draw))
    :forget_samples => archives[at] = Archive { ..archives[at], draws: [], reports: [] }
    :report(searches, found, requested) => for search in searches {
      archives[at].report(search.query(), outcome(found, requested))
    }
  }

  true
}

data Question { search: Search, budget: Some, max_sources: Few?, home: Name, extra_documents: Few }

fn expect_same(catalog: Catalog, archives: [Archive], question: Question) {
  expect catalog.source_names() == archives.map(archive => archive.name)
  for archive in archives { expect catalog.size_of(archive.name) == archive.size() }
  expect catalog.misleading() == archives.filter_map(archive => Misleading {
    source: archive.name,
    bias: try plain_judge.bias(archive.reports),
  })

  Question { search, budget, max_sources, home, extra_documents } = question
  query = search.query()
  plan = catalog.plan(query, budget, max_sources)
  ranked = plain_catalog.ranking(archives, query)
  expect plan.ranking.map(
    each => (each.source, each.terms, each.is_available, each.size, each.forecast)
  )
    == ranked.map(
      each => (each.name, each.terms, each.is_available, each.size(), each.forecast(query))
    )
  expect plan.requests == plain_catalog.requests(ranked, query, budget, max_sources)
  expect plan.misleading == catalog.misleading()

  if ranked.first_where(archive => archive.name == home.name) is some(archive) {
    requests = plain_catalog.requests_with_home(ranked, query, budget, archive, max_sources)
    expect catalog.plan_with_home(query, budget, home.name, max_sources)
      == Plan { ..plan, requests, cost: requests.sum(request => request.cost) }
  } else {
    expect catalog.plan_with_home(query, budget, home.name, max_sources) fails NoSuchSource { .. }
  }

  sample_size = 1 + extra_documents
  expect catalog.plan_sampling(budget, sample_size)
    == plain_sampling.plan(archives, budget, sample_size)
}

// Drawn calls seldom make a sample misleading, so each series starts with one that is.
fn opening_calls() -> List<(Name, Call)> {
  prices = Prices { per_query: 2, per_result: 1, extra_results: 19 }
  searches = Word.all.map(word => Search { word, other_word: :red, matching: :any_word })
  [
    (:parish, :add(prices)),
    (:state, :add(prices)),
    (:museum, :add(prices)),
    (:state, :add_sample([(0, :red, :green), (1, :red, :blue)])),
    (:state, :report(searches, 0, none)),
  ]
}

test "a catalog agrees with a plain list of archives" (steps: List<(Step, Question)>) {
  var catalog = Catalog(), archives = List<Archive>()
  for (name, call) in opening_calls() {
    call_catalog(edit catalog, name.name, call)
    expect call_model(edit archives, name.name, call)
  }

  expect catalog.misleading().size == 1
  for (step, question) in steps {
    var is_accepted = true
    call_catalog(edit catalog, step.name.name, step.call) catch _ { is_accepted = false }
    expect is_accepted == call_model(edit archives, step.name.name, step.call)
    if step.then_reloads { catalog = reloaded(catalog) }

    expect_same(catalog, archives, question)
  }
}
