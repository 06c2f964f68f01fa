// Drawn series of reports on one archive.

import random
import scout { Bias, Catalog, Document, Outcome, Query, Terms }
import ./helpers { bias_of, reloaded }
import ./plain_judge { Report }

const sample_size = 40

// How many of the sampled documents are on each topic. There are more topics than are remembered.
const topic_hits = [0, 0, 0, 0, 1, 2, 3, 4, 5, 9, 20, 40]

fn catalog_with(documents: Int, max_results: Int) -> Catalog {
  var catalog = Catalog()
  catalog.add_source("state", Terms { max_results })
  catalog.set_size("state", documents)
  catalog.add_sample("state", List.filled_by(sample_size, number => {
    var text = ""
    for topic, hits in topic_hits {
      if number < hits { text.add("topic{topic} ") }
    }

    Document { id: "{number}", text }
  }))

  catalog
}

// The numbers are on either side of the points at which a verdict changes.
fn draw_report(edit rng: random.Rng, documents: Int, max_results: Int) -> Report {
  topic = rng.below(topic_hits.size)
  report = Report {
    query: "topic{topic}",
    hits: topic_hits[topic],
    sampled: sample_size,
    documents,
    max_results,
    outcome: :total(0),
  }

  edges = [
    0,
    report.forecast() / 30,
    report.fewest_answers() / 3,
    report.most_answers() * 3,
    report.most_answers() * 4,
  ]
  found = max(edges[rng.below(edges.size)] + rng.between(-2, 2), 0)
  requested = max(edges[rng.below(edges.size)] + rng.between(-1, 1), 0)
  Report {
    ..report,
    outcome: if rng.below(2) == 0 { :total(found) } else { :page(requested, found) },
  }
}

// Returns the bias after each report.
fn check_series(seed: Int, length: Int) -> List<Bias?> {
  var rng = random.new(seed), reports = List<Report>(), biases = List<Bias?>()
  documents = sample_size + rng.below(1 << rng.between(0, 14))
  max_results = 1 + rng.below(1 << rng.between(0, 20))
  var catalog = catalog_with(documents, max_results)
  for _ in 0..length {
    report = draw_report(edit rng, documents, max_results)
    catalog.report("state", Query(report.query), report.outcome)
    reports.push(report)
    if rng.below(10) == 0 { catalog = reloaded(catalog) }

    expect bias_of(catalog) == plain_judge.bias(reports)
    biases.push(bias_of(catalog))
  }

  biases
}

test "a sample is judged as it would be from the whole history of its reports" (seed: Int) {
  _ = check_series(seed, 40)
}

test "a long series of reports comes to every verdict" {
  biases = check_series(1, 1000)
  expect biases.has(none) and Bias.all.all(bias => biases.has(bias))
}

// This takes its numbers from the plan, and not from the rules for judging.
test "searches that find between a third and three times the forecast never condemn it" (
  seed: Int,
) {
  var rng = random.new(seed), catalog = catalog_with(sample_size + rng.below(10_000), 20)
  for topic in 0..topic_hits.size {
    query = Query("topic{topic}")
    :estimated(estimate) = catalog.plan(query, 0).ranking[0].forecast else panic("it's sampled")
    total = if seed % 2 == 0 { estimate.answers.ceil_div(3) } else { estimate.answers * 3 }
    requested = rng.below(200)
    outcome: Outcome = if rng.below(2) == 0 {
      :total(total)
    } else {
      :page(requested, min(min(requested, 20), total))
    }

    catalog.report("state", query, outcome)
    expect bias_of(catalog) is none
  }
}
