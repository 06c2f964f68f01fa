// Which sources a sampling plan chooses, in what order, and at what cost.

import scout { Catalog, Document, Query, SamplingEntry, SamplingPlan, Terms }

// A sample of 100 costs 120.
const usual = Terms { cost_per_query: 10, cost_per_result: 1, max_results: 50 }
const largest = Int.max_value()

fn Catalog.add(edit self, name: Str, size: Int?, terms: Terms = usual) {
  @add_source(name, terms)
  @set_size(name, size)
}

// Adds a sample of the ids `first` up to `end`. Half of them have "ash", "elm" and "oak".
fn Catalog.draw(edit self, name: Str, first: Int, end: Int) {
  @add_sample(name, List.filled_by(end - first, at => Document {
    id: "{first + at}",
    text: if (first + at) % 2 == 0 { "ash elm oak" } else { "harvest" },
  }))
}

// Adds a source with no stated size, and two samples of 100 that have `repeats` in common.
fn Catalog.add_estimated(edit self, name: Str, repeats: Int) {
  @add(name, none)
  @draw(name, 0, 100)
  @draw(name, 100 - repeats, 200 - repeats)
}

fn Catalog.add_sampled(edit self, name: Str, size: Int?, seen: Int = 100, terms: Terms = usual) {
  @add(name, size, terms)
  @draw(name, 0, seen)
}

fn Catalog.see(edit self, name: Str, queries: Str, total: Int) {
  for text in queries.words() { @report(name, Query(text), :total(total)) }
}

// A line for each entry, one for the total, and one for each source that waits.
fn Catalog.lines(self, budget: Int, sample_size: Int = 100) -> List<Text> {
  plan = @plan_sampling(budget, sample_size)
  var lines = plan.entries.map(each => {
    "{each.source} {each.reason.name}: {each.samples} of {each.documents_each} for {each.cost}"
  })

  lines.push("total {plan.cost}")
  for each in plan.waiting { lines.push("{each.source} {each.reason.name}: waits") }
  lines
}

expect Catalog().plan_sampling(1000) == SamplingPlan { entries: [], cost: 0, waiting: [] }

test "a sample has 100 documents by default" {
  var catalog = Catalog()
  catalog.add("a", 5000)
  expect catalog.plan_sampling(1000).entries
    == [SamplingEntry { source: "a", reason: :unknown, samples: 1, documents_each: 100, cost: 120 }]
}

test "unknown sources go by size, and one with no stated size gets two samples or none" {
  var catalog = Catalog()
  catalog.add("a", 5000)
  catalog.add("b", none)
  catalog.add("c", 30)
  catalog.add("d", 0)
  catalog.add("e", none)
  catalog.set_available("e", false)
  expect catalog.lines(1000) == [
    "b unknown: 2 of 100 for 240",
    "a unknown: 1 of 100 for 120",
    "c unknown: 1 of 30 for 40",
    "d unknown: 1 of 1 for 11",
    "total 411",
  ]
  expect catalog.lines(239) == [
    "a unknown: 1 of 100 for 120",
    "c unknown: 1 of 30 for 40",
    "d unknown: 1 of 1 for 11",
    "total 171",
    "b unknown: waits",
  ]
  expect catalog.lines(0)
    == ["total 0", "b unknown: waits", "a unknown: waits", "c unknown: waits", "d unknown: waits"]
}

test "an unknown size goes before the largest that can be stated, and ties go to the first added" {
  var catalog = Catalog()
  for name in ["z", "y"] { catalog.add(name, largest) }
  for name in ["x", "w"] { catalog.add(name, none) }
  expect catalog.plan_sampling(1000).entries.map(entry => entry.source) == ["x", "w", "z", "y"]
}

test "part of a page costs a whole query" {
  var catalog = Catalog()
  catalog.add("a", 5000)
  expect catalog.lines(131, sample_size: 101) == ["a unknown: 1 of 101 for 131", "total 131"]
  expect catalog.lines(130, sample_size: 101) == ["total 0", "a unknown: waits"]
}

test "a source that costs more than the largest budget waits" {
  (terms, sample_size) = each(
    (Terms { ..usual, cost_per_result: largest }, 100),
    (Terms { cost_per_query: largest, cost_per_result: largest, max_results: 1 }, largest),
  )

  var catalog = Catalog()
  catalog.add("a", none, terms)
  expect catalog.lines(largest, sample_size) == ["total 0", "a unknown: waits"]
}

test "the largest sample can spend all of the largest budget" {
  var catalog = Catalog()
  catalog.add("a", largest, Terms { cost_per_query: 0, cost_per_result: 1 })
  expect catalog.lines(largest, sample_size: largest)
    == ["a unknown: 1 of {largest} for {largest}", "total {largest}"]
}

test "an empty archive stays unknown, and keeps being offered" {
  var catalog = Catalog()
  catalog.add("a", 0)
  catalog.add_sample("a", [])
  expect catalog.lines(1000) == ["a unknown: 1 of 1 for 11", "total 11"]
}

test "a misleading source is sampled afresh, after the unknown ones" {
  var catalog = Catalog()
  catalog.add_sampled("m", 1_000_000)
  catalog.see("m", "ash elm oak", total: 100)
  catalog.add("u", 1000)
  unknown = "u unknown: 1 of 100 for 120"
  expect catalog.lines(1000) == [unknown, "m misleading: 1 of 100 for 120", "total 240"]
  expect catalog.lines(120) == [unknown, "total 120", "m misleading: waits"]

  catalog.set_size("m", none)
  expect catalog.lines(1000) == [unknown, "m misleading: 2 of 100 for 240", "total 360"]
  expect catalog.lines(359) == [unknown, "total 120", "m misleading: waits"]
}

test "misleading sources go by their present sizes, whether stated or estimated" {
  var catalog = Catalog()
  catalog.add_sampled("outgrown", 30, seen: 2000)
  catalog.add_estimated("about_1000", repeats: 9)
  catalog.add_estimated("at_least_10000", repeats: 0)
  catalog.add_sampled("stated", 5000)
  for name in catalog.source_names() { catalog.see(name, "ash elm oak", total: 0) }
  expect catalog.lines(1000) == [
    "at_least_10000 misleading: 2 of 100 for 240",
    "stated misleading: 1 of 100 for 120",
    "outgrown misleading: 1 of 30 for 40",
    "about_1000 misleading: 2 of 100 for 240",
    "total 640",
  ]
}

test "a source that understates is only unsure if it has few repeats, and doesn't also overstate" {
  var catalog = Catalog()
  for (name, repeats) in [("few", 9), ("enough", 10), ("both", 9)] {
    catalog.add_estimated(name, repeats)
    catalog.see(name, "fir yew box", total: 50_000)
  }

  catalog.see("both", "ash elm oak", total: 0)
  expect catalog.lines(0)
    == ["total 0", "both misleading: waits", "enough misleading: waits", "few unsure: waits"]
}

test "unsure sources that have had one sample go first, and then the thinnest" {
  var catalog = Catalog()
  catalog.add_estimated("nine", repeats: 9)
  catalog.add_estimated("two", repeats: 2)
  catalog.add_sampled("once", none, seen: 5)
  catalog.add_sample("once", [])
  catalog.add_sampled("also_once", none)
  expect catalog.lines(360) == [
    "once unsure: 1 of 100 for 120",
    "also_once unsure: 1 of 100 for 120",
    "two unsure: 1 of 100 for 120",
    "total 360",
    "nine unsure: waits",
  ]
}
