// Which sources a sampling plan chooses, in what order, and at what cost: examples, and then drawn
// plans against a plain model.

import bytes
import random
import scout { Catalog, Document, Query, SamplingEntry, SamplingPlan, SamplingReason, Terms }
import ./helpers { bias_of, catalog_of, reloaded, report_each, sampling_lines, usual }
import ./plain_catalog { Archive }
import ./plain_sampling

const free = Terms { cost_per_query: 0 }
const largest = Int.max_value()

fn Catalog.add(edit self, name: Str, size: Int?, terms: Terms = usual) {
  @add_source(name, terms)
  @set_size(name, size)
}

// Adds a sample of the ids `first` up to `end`. Half of them have "ash", "elm" and "oak".
fn Catalog.draw(edit self, name: Str, first: Int, end: Int) {
  @add_sample(name, List.filled_by(end - first, at => Document {
    id: "{first + at}",
    text: if (first + at) % 2 == 0 { "ash elm oak" } else { "harvest" },
  }))
}

// Adds a source with no stated size, and two samples of 100 that have `repeats` in common.
fn Catalog.add_estimated(edit self, name: Str, repeats: Int) {
  @add(name, none)
  @draw(name, 0, 100)
  @draw(name, 100 - repeats, 200 - repeats)
}

fn Catalog.add_sampled(edit self, name: Str, size: Int?, seen: Int = 100, terms: Terms = usual) {
  @add(name, size, terms)
  @draw(name, 0, seen)
}

expect Catalog().plan_sampling(1000) == SamplingPlan { entries: [], cost: 0, waiting: [] }

test "a sample has 100 documents by default" {
  var catalog = Catalog()
  catalog.add("a", 5000)
  expect catalog.plan_sampling(1000).entries
    == [SamplingEntry { source: "a", reason: :unknown, samples: 1, documents_each: 100, cost: 120 }]
}

test "unknown sources go by size, and one with no stated size gets two samples or none" {
  var catalog = Catalog()
  catalog.add("a", 5000)
  catalog.add("b", none)
  catalog.add("c", 30)
  catalog.add("d", 0)
  catalog.add("e", none)
  catalog.set_available("e", false)
  expect sampling_lines(catalog, 1000) == [
    "b unknown: 2 of 100 for 240",
    "a unknown: 1 of 100 for 120",
    "c unknown: 1 of 30 for 40",
    "d unknown: 1 of 1 for 11",
    "total 411",
  ]
  expect sampling_lines(catalog, 239) == [
    "a unknown: 1 of 100 for 120",
    "c unknown: 1 of 30 for 40",
    "d unknown: 1 of 1 for 11",
    "total 171",
    "b unknown: waits",
  ]
  expect sampling_lines(catalog, 0)
    == ["total 0", "b unknown: waits", "a unknown: waits", "c unknown: waits", "d unknown: waits"]
}

test "an unknown size goes before the largest that can be stated, and ties go to the first added" {
  var catalog = Catalog()
  for name in ["z", "y"] { catalog.add(name, largest) }
  for name in ["x", "w"] { catalog.add(name, none) }
  expect catalog.plan_sampling(1000).entries.map(entry => entry.source) == ["x", "w", "z", "y"]
}

test "part of a page costs a whole query" {
  var catalog = Catalog()
  catalog.add("a", 5000)
  expect sampling_lines(catalog, 131, sample_size: 101)
    == ["a unknown: 1 of 101 for 131", "total 131"]
  expect sampling_lines(catalog, 130, sample_size: 101) == ["total 0", "a unknown: waits"]
}

test "a source that costs more than the largest budget waits" {
  (terms, sample_size) = each(
    (Terms { ..usual, cost_per_result: largest }, 100),
    (Terms { cost_per_query: largest, cost_per_result: largest, max_results: 1 }, largest),
  )

  var catalog = Catalog()
  catalog.add("a", none, terms)
  expect sampling_lines(catalog, largest, sample_size) == ["total 0", "a unknown: waits"]
}

test "the largest sample can spend all of the largest budget" {
  var catalog = Catalog()
  catalog.add("a", largest, Terms { cost_per_query: 0, cost_per_result: 1 })
  expect sampling_lines(catalog, largest, sample_size: largest)
    == ["a unknown: 1 of {largest} for {largest}", "total {largest}"]
}

test "an empty archive stays unknown, and keeps being offered" {
  var catalog = Catalog()
  catalog.add("a", 0)
  catalog.add_sample("a", [])
  expect sampling_lines(catalog, 1000) == ["a unknown: 1 of 1 for 11", "total 11"]
}

test "a misleading source is sampled afresh, after the unknown ones" {
  var catalog = Catalog()
  catalog.add_sampled("m", 1_000_000)
  report_each(edit catalog, "m", "ash elm oak", :total(100))
  catalog.add("u", 1000)
  unknown = "u unknown: 1 of 100 for 120"
  expect sampling_lines(catalog, 1000) == [unknown, "m misleading: 1 of 100 for 120", "total 240"]
  expect sampling_lines(catalog, 120) == [unknown, "total 120", "m misleading: waits"]

  catalog.set_size("m", none)
  expect sampling_lines(catalog, 1000) == [unknown, "m misleading: 2 of 100 for 240", "total 360"]
  expect sampling_lines(catalog, 359) == [unknown, "total 120", "m misleading: waits"]
}

test "misleading sources go by their present sizes, whether stated or estimated" {
  var catalog = Catalog()
  catalog.add_sampled("outgrown", 30, seen: 2000)
  catalog.add_estimated("about_1000", repeats: 9)
  catalog.add_estimated("at_least_10000", repeats: 0)
  catalog.add_sampled("stated", 5000)
  for name in catalog.source_names() { report_each(edit catalog, name, "ash elm oak", :total(0)) }
  expect sampling_lines(catalog, 1000) == [
    "at_least_10000 misleading: 2 of 100 for 240",
    "stated misleading: 1 of 100 for 120",
    "outgrown misleading: 1 of 30 for 40",
    "about_1000 misleading: 2 of 100 for 240",
    "total 640",
  ]
}

test "a source that understates is only unsure if it has few repeats, and doesn't also overstate" {
  var catalog = Catalog()
  for (name, repeats) in [("few", 9), ("enough", 10), ("both", 9)] {
    catalog.add_estimated(name, repeats)
    report_each(edit catalog, name, "fir yew box", :total(50_000))
  }

  report_each(edit catalog, "both", "ash elm oak", :total(0))
  expect sampling_lines(catalog, 0)
    == ["total 0", "both misleading: waits", "enough misleading: waits", "few unsure: waits"]
}

test "unsure sources that have had one sample go first, and then the thinnest" {
  var catalog = Catalog()
  catalog.add_estimated("nine", repeats: 9)
  catalog.add_estimated("two", repeats: 2)
  catalog.add_sampled("once", none, seen: 5)
  catalog.add_sample("once", [])
  catalog.add_sampled("also_once", none)
  expect sampling_lines(catalog, 360) == [
    "once unsure: 1 of 100 for 120",
    "also_once unsure: 1 of 100 for 120",
    "two unsure: 1 of 100 for 120",
    "total 360",
    "nine unsure: waits",
  ]
}

test "spare budget goes to the thinnest source, for up to ten samples" {
  var catalog = Catalog()
  for (name, size) in [("a", 10_000), ("b", 3000), ("c", 100)] { catalog.add_sampled(name, size) }
  expect sampling_lines(catalog, 600)
    == ["a thin: 4 of 100 for 480", "b thin: 1 of 100 for 120", "total 600"]
  expect sampling_lines(catalog, 5000)
    == ["a thin: 10 of 100 for 1200", "b thin: 10 of 100 for 1200", "total 2400"]
}

test "a free source is only sampled until the plan covers its size" {
  var catalog = Catalog()
  catalog.add_sampled("a", 250, terms: free)
  catalog.add_sampled("b", 150, seen: 199, terms: free)
  expect sampling_lines(catalog, 0) == ["a thin: 2 of 100 for 0", "total 0"]
}

test "unsure sources get one sample each, and then compete with the thin ones" {
  var catalog = Catalog()
  catalog.add_sampled("t", 1_000_000)
  catalog.add_estimated("r", repeats: 10)
  catalog.add_estimated("q", repeats: 9)
  catalog.add_sampled("p", none)
  if each(false, true) { catalog = reloaded(catalog) }

  p = "p unsure: 1 of 100 for 120"
  expect sampling_lines(catalog, 120) == [p, "total 120", "q unsure: waits"]
  expect sampling_lines(catalog, 480)
    == [p, "q unsure: 1 of 100 for 120", "t thin: 2 of 100 for 240", "total 480"]
  expect sampling_lines(catalog, 5000) == [
    p,
    "q unsure: 9 of 100 for 1080",
    "t thin: 10 of 100 for 1200",
    "r thin: 8 of 100 for 960",
    "total 3360",
  ]
}

test "a source that understates keeps its samples until its size is stated" {
  var catalog = Catalog()
  catalog.add_estimated("a", repeats: 0)
  report_each(edit catalog, "a", "fir yew box", :total(50_000))
  expect bias_of(catalog) == :understates
  expect sampling_lines(catalog, 360) == ["a unsure: 3 of 100 for 360", "total 360"]

  catalog.set_size("a", 1_000_000)
  expect sampling_lines(catalog, 360) == ["a misleading: 1 of 100 for 120", "total 120"]
}

test "a thin source that's too costly is passed over and doesn't wait, and planning changes nothing" {
  var catalog = Catalog()
  catalog.add_sampled("z", 1_000_000, terms: Terms { ..usual, cost_per_query: 500 })
  for name in ["x", "y"] { catalog.add_sampled(name, 1000) }
  saved = bytes.encode(catalog)
  for _ in 0..2 {
    expect sampling_lines(catalog, 400)
      == ["x thin: 2 of 100 for 240", "y thin: 1 of 100 for 120", "total 360"]
  }

  expect bytes.encode(catalog) == saved
}

test "a tie in thinness goes to the source that was added first, not the one chosen first" {
  var catalog = Catalog()
  catalog.add_sampled("a", 1000)
  catalog.add_sampled("b", 2000)
  expect sampling_lines(catalog, 240)
    == ["b thin: 1 of 100 for 120", "a thin: 1 of 100 for 120", "total 240"]
}

test "thinness is compared exactly, even for the largest sizes and samples" {
  var catalog = Catalog()
  terms = Terms { cost_per_query: 1, max_results: largest }
  catalog.add_sampled("a", largest - 1, terms: terms)
  catalog.add_sampled("b", largest, terms: terms)
  third = largest / 3
  expect sampling_lines(catalog, 3, sample_size: third)
    == ["b thin: 2 of {third} for 2", "a thin: 1 of {third} for 1", "total 3"]
  expect sampling_lines(catalog, largest, sample_size: largest)
    == ["b thin: 1 of {largest} for 1", "a thin: 1 of {largest - 1} for 1", "total 2"]
}

test "a stated size that's too low stops further sampling until it's corrected" {
  var catalog = Catalog()
  catalog.add_sampled("a", 100)
  expect sampling_lines(catalog, 120) == ["total 0"]
  catalog.set_size("a", 5000)
  expect sampling_lines(catalog, 120) == ["a thin: 1 of 100 for 120", "total 120"]
}

test "a stated size replaces the estimate while it's given, and a retried sample shrinks that" {
  var catalog = Catalog()
  catalog.add_estimated("a", repeats: 1)
  expect catalog.size_of("a") == :about(5000)
  expect sampling_lines(catalog, 120) == ["a unsure: 1 of 100 for 120", "total 120"]

  catalog.set_size("a", 150)
  expect catalog.size_of("a") == :at_least(199) and sampling_lines(catalog, 120) == ["total 0"]

  catalog.set_size("a", none)
  expect catalog.size_of("a") == :about(5000)

  catalog.draw("a", 99, 199)
  expect catalog.size_of("a") == :about(293)
  expect sampling_lines(catalog, 120) == ["a thin: 1 of 100 for 120", "total 120"]
}

test "an archive that has all been seen isn't sampled again until a larger size is stated" {
  var catalog = Catalog()
  catalog.add_sampled("a", none, seen: 300)
  catalog.draw("a", 0, 300)
  expect catalog.size_of("a") == :about(300) and sampling_lines(catalog, 1000) == ["total 0"]

  catalog.set_size("a", 100_000)
  expect sampling_lines(catalog, 1000) == ["a thin: 8 of 100 for 960", "total 960"]
}

test "a stated size that's too high takes the sampling budget until it's corrected" {
  var catalog = Catalog()
  catalog.add("a", 1_000_000)
  for _ in 0..3 { catalog.draw("a", 0, 1000) }
  catalog.add_sampled("b", 10_000)
  expect sampling_lines(catalog, 1200) == ["a thin: 10 of 100 for 1200", "total 1200"]

  catalog.set_size("a", 1000)
  expect sampling_lines(catalog, 1200) == ["b thin: 10 of 100 for 1200", "total 1200"]
}

test "rounds of planning, drawing and adding replace a misleading sample, and find each size" {
  var catalog = Catalog(), rng = random.new(1)
  true_sizes = Map.of_pairs([("small", 300), ("large", 5000), ("stale", 2000)])
  for name in ["small", "large"] { catalog.add(name, none) }
  catalog.add_sampled("stale", none)
  report_each(edit catalog, "stale", "ash elm oak", :total(0))
  for _ in 0..5 {
    for entry in catalog.plan_sampling(1000).entries {
      if entry.reason == :misleading { catalog.forget_samples(entry.source) }
      for _ in 0..entry.samples {
        catalog.add_sample(entry.source, List.filled_by(entry.documents_each, _ => Document {
          id: "{rng.below(true_sizes[entry.source])}",
          text: "harvest",
        }))
      }
    }
  }

  plan = catalog.plan_sampling(largest)
  expect plan.entries.all(entry => entry.reason == :thin) and plan.waiting.is_empty()
  for name, size in true_sizes {
    expect catalog.size_of(name) is :about(estimate) and (estimate - size).abs() <= size / 4
  }
}

// Sizes come from short lists, so that ties are common. Some stated ones are below what's seen.
fn draw_archive_to_sample(edit rng: random.Rng, name: Str) -> Archive {
  true_size = [8, 30, 1000][rng.below(3)]
  var archive = Archive {
    name,
    terms: Terms {
      cost_per_query: rng.below(1 << rng.between(0, 5)),
      cost_per_result: rng.below(2),
      max_results: 1 + rng.below(12),
    },
    is_available: rng.below(8) > 0,
    stated_size: if rng.below(2) == 0 { none } else { [0, 6, 12, 24, 48, 1000][rng.below(6)] },
    draws: List.filled_by(rng.below(5), _ => List.filled_by(6 * rng.below(3), _ => Document {
      id: "{rng.below(true_size)}",
      text: "ash elm oak",
    })),
  }

  if rng.below(5) == 0 { archive.see("ash elm oak", total: 0) }
  if rng.below(5) == 0 { archive.see("fir yew box", total: 50_000) }
  archive
}

fn Archive.see(edit self, queries: Str, total: Int) {
  for text in queries.words() { @report(Query(text), :total(total)) }
}

test "sampling plans agree with a plain list of archives, for every reason" {
  var chosen = Set<SamplingReason>(), waited = Set<SamplingReason>()
  for seed in 0..200 {
    var rng = random.new(seed)
    archives = List.filled_by(12, at => draw_archive_to_sample(edit rng, "{at}"))
    catalog = catalog_of(archives)
    for bits in 3..=11 {
      budget = rng.below(1 << bits)
      sample_size = 1 + rng.below(12)
      plan = catalog.plan_sampling(budget, sample_size)
      expect plan == plain_sampling.plan(archives, budget, sample_size)
      for entry in plan.entries { chosen.add(entry.reason) }
      for each in plan.waiting { waited.add(each.reason) }
    }
  }

  expect chosen.size == 4 and waited.size == 3
}
