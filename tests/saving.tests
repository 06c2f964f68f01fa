// Saving a catalog, and loading bytes that this version or an earlier one wrote.

import bytes
import scout { Catalog, Document, Misleading, Query, Request }
import ./helpers { flood_documents, load, report_each, three_archives }

test "a saved catalog carries on where it left off" {
  var catalog = three_archives()
  catalog.set_available("parish", false)
  catalog.set_size("attic", 40)
  report_each(edit catalog, "state", "river flood harvest", :total(0))

  saved = bytes.encode(catalog)
  var loaded = load(saved)
  catalog.add_sample("state", flood_documents(150, 250, 7))
  loaded.add_sample("state", flood_documents(150, 250, 7))
  expect loaded.plan(Query("flood"), 95) == catalog.plan(Query("flood"), 95)
  expect loaded.misleading().size == 1
  expect bytes.try_decode<Catalog>(saved[..saved.size - 1]) is none
}

// The first version saved this. "state" has two documents, "River flood" and "Café", and searches
// for "river", "flood" and any of "river cafe" found nothing. "attic" is unavailable.
const first_version: [u8] = embed "first_version.catalog"

test "a catalog that the first version saved still means the same" {
  var catalog = load(first_version)
  expect catalog.size_of("state") == :about(2) and catalog.size_of("attic") == :stated(40)

  plan = catalog.plan(Query("cafe"), 100)
  expect plan.requests == [Request { source: "state", results: 1, cost: 7 }]
  expect plan.misleading == [Misleading { source: "state", bias: :overstates }]

  // This only clears the sample if the query's hash is still the one that was saved.
  catalog.report("state", each(Query("flood"), Query("river cafe", :any_word)), :total(1))
  expect catalog.misleading().is_empty()
}

test "a catalog that the first version saved can plan its sampling" {
  var catalog = load(first_version)
  catalog.set_available("attic", true)
  plan = catalog.plan_sampling(1000)
  expect plan.entries.map(each => "{each.source} {each.reason.name} {each.samples}")
    == ["attic unknown 1", "state misleading 2"]
}

// This was saved before errors were marked as coming from totals. Every document in the sample of
// "state" is a hit for "ash", "elm" and "oak", and each had a total of 100 out of a million.
const unmarked_totals: [u8] = embed "unmarked_totals.catalog"

test "errors that were saved without their kind count as having come from pages" {
  var catalog = load(unmarked_totals)
  expect catalog.misleading() == [Misleading { source: "state", bias: :overstates }]
  catalog.report("state", Query("ash"), :page(20, 20))
  expect catalog.misleading().is_empty()
}

// The first version saved this too. Sources a and b have 30 hits for "ash", "elm" and "oak", and
// any-word searches of each for "ash" and "elm" found nothing. Nor did an all-words search of b for
// "ash". Source c has two documents, "The Prophetﷺ said" and "カ゛ス".
const any_word_reports: [u8] = embed "any_word_reports.catalog"

fn overstating(catalog: Catalog) -> List<Text> {
  catalog.misleading().filter(each => each.bias == :overstates).map(each => each.source)
}

test "a report replaces one that the first version saved for the same word" {
  var catalog = load(any_word_reports)
  catalog.report("a", Query("ash", each(:all_words, :any_word)), :total(0))
  expect overstating(catalog) == ["b"]
  catalog.report("a", Query("oak"), :total(0))
  expect overstating(catalog) == ["a", "b"]
}

test "a word that the first version counted twice stays that way until it's reported again" {
  var catalog = load(any_word_reports)
  catalog.report("b", Query("elm"), :total(0))
  expect overstating(catalog) == ["b"]
  catalog.report("b", Query("ash", each(:all_words, :any_word)), :total(0))
  expect catalog.misleading().is_empty()
}

test "documents that the first version saved match by today's rules for words" {
  catalog = load(any_word_reports)
  (text, hits) = each(("prophet", 1), ("ガス", 1), ("カス", 0))
  forecast =
    catalog.plan(Query(text), 100).ranking.first_where(each => each.source == "c")?.forecast
  expect forecast is some(:estimated(estimate)) and estimate.hits == hits
}

test "bytes that are cut short are refused" {
  for size in 0..first_version.size {
    expect bytes.try_decode<Catalog>(first_version[..size]) is none
  }
}

test "with any one bit flipped, a catalog is refused or still works" {
  var loaded = 0
  for bit in 0..first_version.size * 8 {
    var damaged = copy first_version
    damaged[bit / 8] ^= u8(1 << (bit % 8))
    var catalog = bytes.try_decode<Catalog>(damaged) else continue
    loaded += 1
    for name in catalog.source_names() {
      catalog.add_sample(name, [Document { id: "1", text: "drought" }])
      catalog.report(name, Query("drought"), :total(1))
    }

    plan = catalog.plan(Query("drought"), 100)
    expect plan.ranking.all(prospect => prospect.forecast is :estimated(found) and found.hits == 1)
    expect catalog.plan_sampling(1000).cost <= 1000
  }

  expect loaded > 0
}
