// Runs a portal of 500 archives, each sampled three times, and checks how good its choices are
// against the archives' true contents. It also plans sampling, and a search with a home source, for
// far more archives than that. It prints how long each part takes.

import bytes
import random
import scout { Catalog, Document, Query, SamplingPlan, Terms }

const archive_count = 500
const topic_count = 100
const sample_size = 100
const words_per_document = 100
const archives_to_ask = 5
const thin_count = 100_000

// Half of an archive's documents are on its main topic, and the rest are on any.
data Archive { size: Int, main_topic: Int }

data PoorChoices { found: Int, possible: Int }
data WrongCost { found: Int, expected: Int }

fn Archive.topic_of(self, number: Int) -> Int {
  if number % 2 == 0 { @main_topic } else { number / 2 % topic_count }
}

fn Archive.answers(self, topic: Int) -> Int {
  List.filled_by(@size, number => @topic_of(number)).count(each => each == topic)
}

// As in real text, a few words are common and most are rare.
fn Archive.document(self, number: Int) -> Document {
  var rng = random.stream(@size, number), text = "topic{@topic_of(number)}"
  for _ in 1..words_per_document { text.add(" word{rng.below(1 << rng.between(1, 16))}") }
  Document { id: "{number}", text }
}

fn main() {
  var rng = random.new(1), catalog = Catalog()
  archives = List.filled_by(archive_count, _ => Archive {
    size: 200 + rng.below(1 << rng.between(8, 14)),
    main_topic: rng.below(topic_count),
  })

  var sampling = 0s
  for at, archive in archives {
    catalog.add_source("{at}", Terms { cost_per_query: 10, cost_per_result: 1 })
    for _ in 0..3 {
      documents = List.filled_by(sample_size, _ => archive.document(rng.below(archive.size)))
      start = Clock.monotonic()
      catalog.add_sample("{at}", documents)
      sampling += Clock.monotonic() - start
    }
  }

  Console.print("adding the samples: {sampling}")
  check_choices(catalog, archives)
  time_plan(catalog, "a rare word", Query("word30000"), 500)
  time_plan(catalog, "three common words", Query("word0 word1 word2"), 500)
  time_plan(catalog, "any of three common words", Query("word0 word1 word2", :any_word), 500)
  time_plan(catalog, "an endless budget", Query("word0"), Int.max_value())

  start = Clock.monotonic()
  saved = bytes.encode(catalog)
  loaded = bytes.try_decode<Catalog>(saved) else panic("it was just saved")
  Console.print("saving and loading {saved.size / 1_000_000} MB: {Clock.monotonic() - start}")
  check_choices(loaded, archives)

  _ = time_sampling(loaded, "these archives")
  var largest = thin_archives()
  check_largest_sampling(largest)
  check_largest_home(edit largest)
}

// The chosen archives have to hold 90% as many answers as the best possible choice.
fn check_choices(catalog: Catalog, archives: [Archive]) {
  var found = 0, possible = 0
  for topic in 0..topic_count by 5 {
    answers = archives.map(archive => archive.answers(topic))
    possible += answers.sorted().last_items(archives_to_ask).sum()
    for request in catalog.plan(Query("topic{topic}"), 1000, archives_to_ask).requests {
      found += answers[request.source.to_int() else panic("sources are named by number")]
    }
  }

  Console.print("the chosen archives hold {found} answers, and the best hold {possible}")
  if found * 10 < possible * 9 { fail PoorChoices { found, possible } }
}

fn time_plan(catalog: Catalog, label: Str, query: Query, budget: Int) {
  start = Clock.monotonic()
  plan = catalog.plan(query, budget)
  Console.print("{label}: {plan.requests.size} requests in {Clock.monotonic() - start}")
}

// Every archive is thin enough for ten samples, which makes the most work.
fn thin_archives() -> Catalog {
  var rng = random.new(2), catalog = Catalog()
  for at in 0..thin_count {
    catalog.add_source("{at}", Terms { cost_per_query: 10, cost_per_result: 1, max_results: 50 })
    catalog.set_size("{at}", 1000 + rng.below(1_000_000))
    catalog.add_sample("{at}", [Document { id: "1", text: "flood" }])
  }

  catalog
}

fn check_largest_sampling(catalog: Catalog) {
  found = time_sampling(catalog, "{thin_count} thin archives").cost
  expected = thin_count * 10 * 120
  if found != expected { fail WrongCost { found, expected } }
}

// Every archive is asked, and the home source has no hits, so the budget is divided twice.
fn check_largest_home(edit catalog: Catalog) {
  catalog.add_source("home", Terms { cost_per_query: 10, cost_per_result: 1 })
  catalog.set_size("home", 1000)
  catalog.add_sample("home", [Document { id: "1", text: "harvest" }])
  query = Query("flood")
  time_plan(catalog, "no home source", query, Int.max_value())

  start = Clock.monotonic()
  plan = catalog.plan_with_home(query, Int.max_value(), "home")
  Console.print("a home source: {plan.requests.size} requests in {Clock.monotonic() - start}")
  expected = thin_count * 60 + 20
  if plan.cost != expected { fail WrongCost { found: plan.cost, expected } }
}

fn time_sampling(catalog: Catalog, label: Str) -> SamplingPlan {
  start = Clock.monotonic()
  plan = catalog.plan_sampling(Int.max_value())
  Console.print("sampling {label}: {plan.entries.size} entries in {Clock.monotonic() - start}")
  plan
}
