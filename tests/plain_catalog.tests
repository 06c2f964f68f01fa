// A slow, plain version of a Catalog, written from README.md and NOTES.md. It keeps all that it's
// told, and works everything out afresh. It uses the package's types, and none of its functions.

import scout { ArchiveSize, Document, Estimate, Forecast, Outcome, Query, Request, Terms }
import /src/shares { Bid }
import ./plain_judge { Report }
import ./plain_shares

pub data Archive {
  name: Text,
  terms: Terms,
  is_available: Bool = true,
  stated_size: Int? = none,
  draws: List<List<Document>> = [],
  reports: List<Report> = [],
}

// The latest text of each document.
fn pooled(draws: [List<Document>]) -> Map<Text, Text> {
  var texts = Map<Text, Text>()
  for draw in draws {
    for document in draw { texts[document.id] = document.text }
  }

  texts
}

pub fn Archive.size(self) -> ArchiveSize {
  seen = @seen()
  if @stated_size is some(size) {
    return if size < seen { :at_least(seen) } else { :stated(size) }
  }

  if seen == 0 { return :unknown }

  (pairs, repeats) = @pairs_and_repeats()
  if repeats == 0 { :at_least(max(pairs, seen)) } else { :about(max(pairs / (repeats + 1), seen)) }
}

pub fn Archive.seen(self) -> Int { pooled(@draws).size }

pub fn Archive.pairs_and_repeats(self) -> (Int, Int) {
  var pairs = 0, repeats = 0
  for at in 0..@draws.size {
    earlier = pooled(@draws[..at])
    for id, _ in pooled(@draws[at..at + 1]) {
      pairs += earlier.size
      if earlier.has(id) { repeats += 1 }
    }
  }

  (pairs, repeats)
}

pub fn Archive.documents(self) -> Int {
  match @size() {
    :unknown => Int.max_value()
    :stated(count) | :about(count) | :at_least(count) => count
  }
}

pub fn Archive.forecast(self, query: Query) -> Forecast {
  texts = pooled(@draws)
  if texts.is_empty() { return :unknown }
  hits = texts.count((_, text) => match query.matching {
    :all_words => query.words.all(word => text.words().has(word))
    :any_word => query.words.any(word => text.words().has(word))
  })

  answers = (hits * @documents()).ceil_div(texts.size)
  :estimated(Estimate { hits, sampled: texts.size, answers })
}

pub fn Archive.report(edit self, query: Query, outcome: Outcome) {
  :estimated(estimate) = @forecast(query) else return
  @reports.push(Report {
    query: query.words.join(if query.matching == :all_words { " and " } else { " or " }),
    hits: estimate.hits,
    sampled: estimate.sampled,
    documents: @documents(),
    max_results: @terms.max_results,
    outcome,
  })
}

fn Archive.weight(self, archives: [Archive], query: Query) -> Int {
  if @forecast(query) is :estimated(estimate) { return estimate.answers }
  known = archives.filter_map(archive => archive.estimate(query)?.answers)
  if known.is_empty() { 1 } else { max(min(known.sum() / known.size, @documents()), 1) }
}

fn Archive.estimate(self, query: Query) -> Estimate? {
  if @forecast(query) is :estimated(estimate) { estimate } else { none }
}

fn Archive.most_results(self, query: Query) -> Int {
  useful = match @forecast(query) {
    :unknown => max(@documents(), 1)
    :estimated(estimate) => (max(estimate.hits, 1) * @documents()).ceil_div(estimate.sampled)
  }

  min(useful, @terms.max_results)
}

pub fn ranking(archives: [Archive], query: Query) -> List<Archive> {
  // The sorts are stable, so the last one matters most.
  archives
    .sorted_by(archive => plain_shares.cost(archive.terms, 1))
    .sorted_by(archive => -archive.documents())
    .sorted_by(archive => archive.estimate(query) is none)
    .sorted_by(archive => -archive.weight(archives, query))
}

fn in_reach(ranked: [Archive], budget: Int) -> List<Archive> {
  ranked.filter(archive => archive.is_available and plain_shares.cost(archive.terms, 1) <= budget)
}

fn could_ask_for_hits(ranked: [Archive], query: Query, budget: Int) -> Bool {
  in_reach(ranked, budget).any(archive => archive.estimate(query) is some(found) and found.hits > 0)
}

pub fn requests(ranked: [Archive], query: Query, budget: Int, max_sources: Int?) -> List<Request> {
  divide(ranked, query, budget, max_sources, could_ask_for_hits(ranked, query, budget))
}

fn divide(
  ranked: [Archive],
  query: Query,
  budget: Int,
  max_sources: Int?,
  has_hits: Bool,
) -> List<Request> {
  var candidates = in_reach(ranked, budget)
  if has_hits {
    candidates.retain(archive => archive.estimate(query)?.hits != 0)
  }

  places = max_sources else candidates.size
  considered = candidates.first_items(places)
  bids = considered.map(archive => Bid {
    terms: archive.terms,
    weight: if has_hits { archive.weight(ranked, query) } else { 1 },
    most: archive.most_results(query),
  })

  unknown = considered.count(archive => archive.estimate(query) is none)
  favored = if has_hits or unknown == considered.size { 0 } else { unknown }
  var made = List<Request>()
  for at, results in plain_shares.divide(bids, budget, favored) {
    cost = plain_shares.cost(considered[at].terms, results)
    if results > 0 {
      made.push(Request { source: considered[at].name, results, cost })
    }
  }

  for archive in candidates[considered.size..] {
    left = budget - made.sum(request => request.cost)
    var results = archive.most_results(query)
    while plain_shares.cost(archive.terms, results) > left { results -= 1 }
    if made.size < places and results > 0 {
      made.push(Request {
        source: archive.name,
        results,
        cost: plain_shares.cost(archive.terms, results),
      })
    }
  }

  made
}

pub fn requests_with_home(
  ranked: [Archive],
  query: Query,
  budget: Int,
  home: Archive,
  max_sources: Int?,
) -> List<Request> {
  usual = requests(ranked, query, budget, max_sources)
  var results = min(10, home.most_results(query))
  while plain_shares.cost(home.terms, results) > budget { results -= 1 }
  usual_results = usual.first_where(request => request.source == home.name)?.results else 0
  if usual_results >= results or not home.is_available or max_sources == 0 { return usual }

  has_hits = could_ask_for_hits(ranked, query, budget)
  var made = divide(
    ranked.map(each => Archive {
      ..each,
      is_available: each.is_available and each.name != home.name,
    }),
    query,
    budget - plain_shares.cost(home.terms, results),
    max_sources.map(places => places - 1),
    has_hits,
  )

  is_considered = home.estimate(query)?.hits != 0 or not has_hits
  left = budget - made.sum(request => request.cost)
  if is_considered and home.terms.cost_per_result > 0 {
    while results < home.most_results(query)
        and plain_shares.cost(home.terms, results + 1) <= left {
      results += 1
    }
  }

  made.push(Request { source: home.name, results, cost: plain_shares.cost(home.terms, results) })
  ranked.flat_map(archive => made.filter(request => request.source == archive.name))
}
