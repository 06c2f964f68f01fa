// What the tests share for building catalogs and reading plans.

import bytes
import random
import scout { Bias, Catalog, Document, Outcome, Plan, Query, Request, Terms }
import ./plain_catalog { Archive }

// On these terms, a sample of 100 costs 120.
pub const usual = Terms { cost_per_query: 10, cost_per_result: 1, max_results: 50 }

// The ids count up from 0, and the first `hits` documents have the text.
pub fn sample_with(hits: Int, text: Str = "flood", documents: Size = 100) -> List<Document> {
  List.filled_by(documents, number => Document {
    id: "{number}",
    text: if number < hits { text } else { "harvest" },
  })
}

// Adds a source with a stated size and one sample of 100.
pub fn add_archive(
  edit catalog: Catalog,
  name: Str,
  hits: Int,
  size: Int = 10_000,
  terms: Terms = usual,
  text: Str = "flood",
) {
  catalog.add_source(name, terms)
  catalog.set_size(name, size)
  catalog.add_sample(name, sample_with(hits, text))
}

// Documents with the ids `first` up to `end`, of which every `one_in`th is about floods.
pub fn flood_documents(first: Int, end: Int, one_in: Int) -> List<Document> {
  List.filled_by(end - first, at => Document {
    id: "{first + at}",
    text: if (first + at) % one_in == 0 { "The river flood" } else { "The harvest" },
  })
}

// A tenth of each archive is about floods. The samples show that "state" has about 1,000 documents,
// and "parish" 200.
pub fn three_archives() -> Catalog {
  var catalog = Catalog()
  for name in ["parish", "state", "attic"] {
    catalog.add_source(name, Terms { cost_per_query: 5, cost_per_result: 1 })
  }

  catalog.add_sample("parish", flood_documents(0, 100, 10))
  catalog.add_sample("parish", flood_documents(51, 151, 10))
  catalog.add_sample("state", flood_documents(0, 100, 10))
  catalog.add_sample("state", flood_documents(91, 191, 10))
  catalog
}

// Reports the outcome for each of the words, as a query of its own.
pub fn report_each(edit catalog: Catalog, name: Str, words: Str, outcome: Outcome) {
  for word in words.words() { catalog.report(name, Query(word), outcome) }
}

// The bias of the first sample that's misleading, if any is.
pub fn bias_of(catalog: Catalog) -> Bias? { catalog.misleading().first()?.bias }

pub fn load(saved: [u8]) -> Catalog {
  bytes.try_decode<Catalog>(saved) else panic("the catalog should load")
}

pub fn reloaded(catalog: Catalog) -> Catalog { load(bytes.encode(catalog)) }

// For example, "a=50 b=30".
pub fn requests_text(requests: [Request]) -> Text {
  requests.map(request => "{request.source}={request.results}").join(" ")
}

// For example, "a=50 b=30 for 100".
pub fn asked(plan: Plan) -> Text { "{requests_text(plan.requests)} for {plan.cost}" }

pub fn order(plan: Plan) -> Text { plan.ranking.map(prospect => prospect.source).join(" ") }

// A sampling plan, with a line for each entry, one for the total, and one for each source that
// waits.
pub fn sampling_lines(catalog: Catalog, budget: Int, sample_size: Int = 100) -> List<Text> {
  plan = catalog.plan_sampling(budget, sample_size)
  var lines = plan.entries.map(each => {
    "{each.source} {each.reason.name}: {each.samples} of {each.documents_each} for {each.cost}"
  })

  lines.push("total {plan.cost}")
  for each in plan.waiting { lines.push("{each.source} {each.reason.name}: waits") }
  lines
}

// An archive to search for "flood". Its query often costs much of a small budget, so that places go
// unused, and its results may be free. It may be unsampled, or have no stated size.
pub fn draw_archive(edit rng: random.Rng, name: Str, most_hits: Int, most_results: Int) -> Archive {
  hits = rng.below(most_hits + 1)
  Archive {
    name,
    terms: Terms {
      cost_per_query: rng.below(1 << rng.between(2, 6)),
      cost_per_result: rng.below(3),
      max_results: 1 + rng.below(most_results),
    },
    is_available: rng.below(8) > 0,
    stated_size: if rng.below(6) > 0 { rng.below(200) } else { none },
    draws: [sample_with(hits, documents: 4 * rng.below(3))],
  }
}

// The real catalog that has been told all that the plain model's archives have.
pub fn catalog_of(archives: [Archive]) -> Catalog {
  var catalog = Catalog()
  for archive in archives {
    catalog.add_source(archive.name, archive.terms)
    catalog.set_available(archive.name, archive.is_available)
    catalog.set_size(archive.name, archive.stated_size)
    for draw in archive.draws { catalog.add_sample(archive.name, draw) }
    for report in archive.reports {
      catalog.report(archive.name, Query(report.query), report.outcome)
    }
  }

  catalog
}
