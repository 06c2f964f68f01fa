// Which reports make a sample misleading: examples, and then drawn series against a plain model.

import random
import scout { Bias, Catalog, Document, Estimate, Misleading, Outcome, Plan, Query, Terms }
import ./helpers {
  add_archive, asked, bias_of, flood_documents, order, reloaded, report_each, sampling_lines,
  three_archives,
}
import ./plain_judge { Report }

test "a sample that searches contradict is reported until it's replaced, and keeps its rank" {
  var catalog = three_archives()
  for text in ["river", "flood", "harvest"] {
    expect catalog.misleading().is_empty()
    catalog.report("state", Query(text), :page(requested: 20, good: 1))
    catalog.report("parish", Query(text), :page(requested: 20, good: 18))
    catalog.report("attic", Query(text), :total(0))
  }

  misleading: List<Misleading> = [Misleading { source: "state", bias: :overstates }]
  expect catalog.plan(Query("flood"), 95)
    == Plan { ..three_archives().plan(Query("flood"), 95), misleading }

  catalog.forget_samples("state")
  catalog.add_sample("state", flood_documents(0, 100, 50))
  expect catalog.misleading().is_empty()
}

test "reports count while a source is unavailable, and adding a sample doesn't clear them" {
  var catalog = Catalog()
  add_archive(edit catalog, "a", hits: 30, text: "flood river dam")
  add_archive(edit catalog, "b", hits: 10)
  catalog.set_available("a", false)
  report_each(edit catalog, "a", "flood river dam", :total(0))
  listed: List<Misleading> = [Misleading { source: "a", bias: :overstates }]
  expect catalog.misleading() == listed
  expect asked(catalog.plan(Query("flood"), 100)) == "b=50 for 60"
  expect sampling_lines(catalog, 120) == ["b thin: 1 of 100 for 120", "total 120"]

  catalog.set_available("a", true)
  expect asked(catalog.plan(Query("flood"), 100)) == "a=50 b=30 for 100"
  expect sampling_lines(catalog, 120) == ["a misleading: 1 of 100 for 120", "total 120"]

  catalog.add_sample("a", List.filled_by(100, at => Document { id: "new {at}", text: "harvest" }))
  plan = catalog.plan(Query("flood"), 100)
  expect order(plan) == "a b" and plan.misleading == listed
  expect plan.ranking[0].forecast == :estimated(Estimate { hits: 30, sampled: 200, answers: 1500 })
}

test "an archive that returns all that its terms allow hasn't contradicted its sample" {
  var catalog = three_archives()
  catalog.set_terms("state", Terms { max_results: 10 })
  (good, is_misleading) = each((10, false), (4, false), (3, true))
  report_each(edit catalog, "state", "river flood harvest", :page(requested: 100, good))
  expect catalog.misleading().is_empty() != is_misleading
}

test "a search for one word counts once against a sample, whatever its matching" {
  var catalog = three_archives()
  for query in [Query("flood"), Query("flood", :any_word), Query("river flood")] {
    catalog.report("state", query, :total(0))
  }

  expect catalog.misleading().is_empty()
  catalog.report("state", Query("river flood", :any_word), :total(0))
  expect catalog.misleading().size == 1
}

// The archive has a million documents, and its sample has 100.
fn catalog_with(hits: Int) -> Catalog {
  var catalog = Catalog()
  add_archive(edit catalog, "state", hits, 1_000_000, Terms {}, "ash elm oak fir yew box")
  catalog
}

// The catalog is saved and loaded after each report.
fn Catalog.see(edit self, queries: Str, outcome: Outcome) {
  for text in queries.words() {
    @report("state", Query(text), outcome)
    self = reloaded(self)
  }
}

test "pages that agree with a total don't clear its error, but a later total does" {
  var catalog = catalog_with(hits: 50)
  catalog.see("ash elm oak", :total(100))
  expect bias_of(catalog) == :overstates
  for (requested, good) in [(100, 100), (20, 0), (20, 20)] {
    catalog.see("ash elm oak", :page(requested, good))
    expect bias_of(catalog) == :overstates
  }

  catalog.see("ash", :total(500_000))
  expect bias_of(catalog) is none
}

test "a page replaces a page" {
  var catalog = catalog_with(hits: 50)
  catalog.see("ash elm oak", :page(20, 0))
  expect bias_of(catalog) == :overstates
  catalog.see("ash", :page(20, 20))
  expect bias_of(catalog) is none
}

test "a page replaces a total that was no error" {
  var catalog = catalog_with(hits: 50)
  catalog.see("ash elm oak", :total(500_000))
  catalog.see("ash elm oak", :page(20, 0))
  expect bias_of(catalog) == :overstates
}

test "a page clears a total's error if it would as a total" {
  // Of 50 hits, 14 may be luck, which leaves 360,000 answers.
  var catalog = catalog_with(hits: 50)
  catalog.see("ash elm oak", :total(100))
  catalog.see("ash", :page(200_000, 119_999))
  expect bias_of(catalog) == :overstates
  catalog.see("ash", :page(200_000, 120_000))
  expect bias_of(catalog) is none
}

test "a page doesn't make a total's error any younger" {
  var catalog = catalog_with(hits: 50)
  catalog.see("ash elm oak", :total(100))
  catalog.see("fir yew", :total(500_000))
  catalog.see("ash elm oak", :page(20, each(0, 20)))
  expect bias_of(catalog) == :overstates
  catalog.see("box", :total(500_000))
  expect bias_of(catalog) is none
}

test "once a total's error is forgotten, a page for that query counts as usual" {
  var catalog = catalog_with(hits: 50)
  catalog.see("ash elm oak fir yew box", :total(100))
  catalog.see("ash elm", :page(20, 20))
  expect bias_of(catalog) == :overstates
  catalog.see("oak", :page(20, 20))
  expect bias_of(catalog) is none
}

fn bias_after(hits: Int, outcome: Outcome) -> Bias? {
  var catalog = catalog_with(hits)
  catalog.see("ash elm oak", outcome)
  bias_of(catalog)
}

test "luck doesn't excuse finding under a thirtieth of the forecast" {
  expect bias_after(hits: 4, outcome: :total(4)) == :overstates
  expect bias_after(hits: 4, outcome: :total(1333)) == :overstates
  expect bias_after(hits: 4, outcome: :total(1334)) is none
  expect bias_after(hits: 2, outcome: :total(666)) == :overstates
  expect bias_after(hits: 3, outcome: :total(1000)) is none
}

test "such a page also has to have under a third of the results requested" {
  expect bias_after(hits: 4, outcome: :page(20, 6)) == :overstates
  expect bias_after(hits: 4, outcome: :page(20, 7)) is none
}

test "a single hit only overstates if nothing is found" {
  expect bias_after(hits: 1, outcome: :total(4)) is none
  expect bias_after(hits: 1, outcome: :total(0)) == :overstates
}

test "a full page doesn't clear a total that was under a thirtieth of the forecast" {
  var catalog = catalog_with(hits: 4)
  catalog.see("ash elm oak", :total(1000))
  catalog.see("ash elm oak", :page(100, 100))
  expect bias_of(catalog) == :overstates
}

// The drawn reports are on one archive, whose sample has this many documents.
const sample_size = 40

// How many of the sampled documents are on each topic. There are more topics than are remembered.
const topic_hits = [0, 0, 0, 0, 1, 2, 3, 4, 5, 9, 20, 40]

fn catalog_of_topics(documents: Int, max_results: Int) -> Catalog {
  var catalog = Catalog()
  catalog.add_source("state", Terms { max_results })
  catalog.set_size("state", documents)
  catalog.add_sample("state", List.filled_by(sample_size, number => {
    var text = ""
    for topic, hits in topic_hits {
      if number < hits { text.add("topic{topic} ") }
    }

    Document { id: "{number}", text }
  }))

  catalog
}

// The numbers are on either side of the points at which a verdict changes.
fn draw_report(edit rng: random.Rng, documents: Int, max_results: Int) -> Report {
  topic = rng.below(topic_hits.size)
  report = Report {
    query: "topic{topic}",
    hits: topic_hits[topic],
    sampled: sample_size,
    documents,
    max_results,
    outcome: :total(0),
  }

  edges = [
    0,
    report.forecast() / 30,
    report.fewest_answers() / 3,
    report.most_answers() * 3,
    report.most_answers() * 4,
  ]
  found = max(edges[rng.below(edges.size)] + rng.between(-2, 2), 0)
  requested = max(edges[rng.below(edges.size)] + rng.between(-1, 1), 0)
  Report {
    ..report,
    outcome: if rng.below(2) == 0 { :total(found) } else { :page(requested, found) },
  }
}

// Returns the bias after each report.
fn check_series(seed: Int, length: Int) -> List<Bias?> {
  var rng = random.new(seed), reports = List<Report>(), biases = List<Bias?>()
  documents = sample_size + rng.below(1 << rng.between(0, 14))
  max_results = 1 + rng.below(1 << rng.between(0, 20))
  var catalog = catalog_of_topics(documents, max_results)
  for _ in 0..length {
    report = draw_report(edit rng, documents, max_results)
    catalog.report("state", Query(report.query), report.outcome)
    reports.push(report)
    if rng.below(10) == 0 { catalog = reloaded(catalog) }

    expect bias_of(catalog) == plain_judge.bias(reports)
    biases.push(bias_of(catalog))
  }

  biases
}

test "a sample is judged as it would be from the whole history of its reports" (seed: Int) {
  _ = check_series(seed, 40)
}

test "a long series of reports comes to every verdict" {
  biases = check_series(1, 1000)
  expect biases.has(none) and Bias.all.all(bias => biases.has(bias))
}

// This takes its numbers from the plan, and not from the rules for judging.
test "searches that find between a third and three times the forecast never condemn it" (
  seed: Int,
) {
  var rng = random.new(seed), catalog = catalog_of_topics(sample_size + rng.below(10_000), 20)
  for topic in 0..topic_hits.size {
    query = Query("topic{topic}")
    :estimated(estimate) = catalog.plan(query, 0).ranking[0].forecast else panic("it's sampled")
    total = if seed % 2 == 0 { estimate.answers.ceil_div(3) } else { estimate.answers * 3 }
    requested = rng.below(200)
    outcome: Outcome = if rng.below(2) == 0 {
      :total(total)
    } else {
      :page(requested, min(min(requested, 20), total))
    }

    catalog.report("state", query, outcome)
    expect bias_of(catalog) is none
  }
}
