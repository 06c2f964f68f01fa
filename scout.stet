// Chooses which archives to search, from small samples of their contents.
//
// Add each archive to a Catalog as a source, and give it a few random samples. `plan` then says
// which sources to ask for a query, and for how many results. The package itself asks nobody.

pub module

import bytes { Bytes }
import ./src/query as queries
import ./src/ranking
import ./src/requests
import ./src/sample
import ./src/sampling
import ./src/sizing
import ./src/source { Source }
import ./src/terms as pricing
import ./src/track_record

pub type Count = sizing.Count
pub type PositiveCount = pricing.PositiveCount

pub type Terms = pricing.Terms
pub type Document = sample.Document
pub type ArchiveSize = sizing.ArchiveSize

pub type Query = queries.Query
pub type Matching = queries.Matching
pub type NoWords = queries.NoWords

pub type Prospect = ranking.Prospect
pub type Forecast = ranking.Forecast
pub type Estimate = ranking.Estimate
pub type Request = requests.Request

pub type Outcome = track_record.Outcome
pub type Bias = track_record.Bias

pub type SamplingPlan = sampling.SamplingPlan
pub type SamplingEntry = sampling.SamplingEntry
pub type SamplingReason = sampling.Reason
pub type Waiting = sampling.Waiting

pub data Misleading { source: Text, bias: Bias }

pub data Plan {
  // The sources to ask, with the most promising first.
  requests: List<Request>,
  // The total cost of the requests.
  cost: Count,
  // Every source, even one that's unavailable, with the most promising first.
  ranking: List<Prospect>,
  // The sources that should be sampled afresh.
  misleading: List<Misleading>,
}

pub data NoSuchSource { name: Text }
pub data DuplicateSource { name: Text }

pub NoSuchSource is Shown {
  fn text(self) -> Text { "there's no source named {@name}" }
}

pub DuplicateSource is Shown {
  fn text(self) -> Text { "there's already a source named {@name}" }
}

pub type Catalog { sources: Map<Text, Source> }
  // Only `set_available` brings a source back.
  claim every pub method except [set_available] {
    every name, source in @sources {
      if (old @sources).get(name) is some(before) { source.is_available == before.is_available }
    }
  }

  // Only `report` counts anything against a sample.
  claim every pub method except [report] {
    every name, source in @sources {
      source.is_untried() or source.track_record == (old @sources).get(name)?.track_record
    }
  }

// Sampling is costly, so a catalog can be saved with `bytes.encode`.
pub Catalog is Bytes

pub fn Catalog.new() -> Catalog {
  claim result.sources.is_empty()

  Catalog { sources: Map() }
}

// The new source is available, and unknown until it's sampled.
pub fn Catalog.add_source(edit self, name: Str, terms: Terms = Terms {}) fails DuplicateSource {
  claim fails == (old @sources).has(name)
  claim @differs_only_in(name, old self)
  claim if fails { identical(self, old self) }
  claim if succeeds {
    @sources.get(name) is some(source)
      and source.terms == terms
      and source.is_available
      and source.stated_size is none
      and source.is_untried()
  }

  if @sources.has(name) { fail DuplicateSource { name } }
  @sources[name] = Source { terms, sample: sample.Sample() }
}

pub fn Catalog.remove_source(edit self, name: Str) fails NoSuchSource {
  claim fails == not (old @sources).has(name)
  claim not @sources.has(name) and @differs_only_in(name, old self)

  if not @sources.has(name) { fail NoSuchSource { name } }
  @sources.retain((other, _) => other != name)  // This keeps the order, which settles ties.
}

// In the order that they were added.
pub fn Catalog.source_names(self) -> List<Text> { @sources.keys() }

pub fn Catalog.set_terms(edit self, name: Str, terms: Terms) fails NoSuchSource {
  claim fails == not (old @sources).has(name)
  claim @is_edit_of(old self, name, (before, after) => identical(after, Source { ..before, terms }))

  @source(name).terms = terms
}

pub fn Catalog.set_available(edit self, name: Str, is_available: Bool) fails NoSuchSource {
  claim fails == not (old @sources).has(name)
  claim if succeeds { @sources.get(name)?.is_available == is_available }
  claim @is_edit_of(old self, name, (before, after) => identical(after, Source {
    ..before,
    is_available,
  }))

  @source(name).is_available = is_available
}

// For an archive that says how many documents it has. With none, its size is estimated again.
pub fn Catalog.set_size(edit self, name: Str, documents: Count?) fails NoSuchSource {
  claim fails == not (old @sources).has(name)
  claim @is_edit_of(old self, name, (before, after) => identical(after, Source {
    ..before,
    stated_size: documents,
  }))

  @source(name).stated_size = documents
}

// Adds one random sample of an archive. Draw each sample afresh, and don't leave out documents that
// earlier ones had, since the repeats are what show the archive's size.
pub fn Catalog.add_sample(edit self, name: Str, documents: [Document]) fails NoSuchSource {
  claim fails == not (old @sources).has(name)
  claim @is_edit_of(old self, name, (before, after) => {
    identical(after, Source { ..before, sample: after.sample })
      and after.sample.is_pool_of(before.sample, documents)
  })

  @source(name).sample.add(documents)
}

// Makes a source unknown again, so that it can be sampled from the start.
pub fn Catalog.forget_samples(edit self, name: Str) fails NoSuchSource {
  claim fails == not (old @sources).has(name)
  claim @is_edit_of(old self, name, (before, after) => {
    identical(after, Source { ..before, sample: after.sample, track_record: after.track_record })
      and after.is_untried()
  })

  @source(name).forget_samples()
}

pub fn Catalog.size_of(self, name: Str) -> ArchiveSize fails NoSuchSource {
  claim fails == not @sources.has(name)
  claim if succeeds { (result.documents() else 0) >= @sources[name].sample.size() }

  @source(name).size()
}

// Ranks the sources for a query, and divides the budget among at most `max_sources` of them.
pub fn Catalog.plan(self, query: Query, budget: Count, max_sources: Count? = none) -> Plan {
  claim never panics
  claim terminates

  // SPEC.md: The requests never cost more than the budget, and unavailable sources get none.
  claim result.cost == result.requests.sum(request => request.cost) <= budget
  claim @allows(result.requests)

  // SPEC.md: With equal evidence, a larger source never ranks below a smaller one. An unsampled one
  // is marked as unknown, and is never treated as empty.
  spec places = max_sources else @sources.size
  claim @is_ranked_by(result.ranking, query)
  claim @tries_the_unsampled(result, budget, places)

  claim result.requests.size <= places
  claim if places > 0 and @can_ask_anyone(budget) { not result.requests.is_empty() }
  claim requests.divides_fairly(result.requests, result.ranking, budget, places)
  claim @is_judged_by(result.misleading)

  ranked = @rank(query)
  planned = requests.choose(ranked, budget, max_sources else ranked.size)
  Plan {
    cost: planned.sum(request => request.cost),
    requests: planned,
    ranking: ranked,
    misleading: @misleading(),
  }
}

// Like `plan`, but `home` is asked for at least its first page, if it's available and the budget
// and `max_sources` allow. This is a call of its own so that `plan`'s callers have no failure to
// handle.
pub fn Catalog.plan_with_home(
  self,
  query: Query,
  budget: Count,
  home: Str,
  max_sources: Count? = none,
) -> Plan fails NoSuchSource {
  claim never panics
  claim terminates
  claim fails == not @sources.has(home)

  // SPEC.md: The requests never cost more than the budget, and unavailable sources get none.
  claim if succeeds {
    result.cost == result.requests.sum(request => request.cost) <= budget
  }

  claim if succeeds { @allows(result.requests) }

  spec places = max_sources else @sources.size
  claim if succeeds {
    result.requests.size <= places
      and requests.asks_only_candidates(result.requests, result.ranking, home, budget)
      and requests.leaves_nothing_usable(result.requests, result.ranking, home, budget, places)
  }

  // `plan` is proved to return, so `returns` leaves no case out. An importer's release needs it,
  // since it can't take for granted that code with a `proved require` in it returns.
  claim if succeeds and @plan(query, budget, max_sources) returns usual {
    result.differs_only_to_serve(home, usual, budget, places)
  }

  usual = @plan(query, budget, max_sources)
  at = usual.ranking.find_where(each => each.source == home) else fail NoSuchSource { name: home }
  planned =
    requests.with_home(usual.requests, usual.ranking, at, budget, max_sources else @sources.size)
  Plan { ..usual, cost: planned.sum(request => request.cost), requests: planned }
}

// Says what a source really had for a query, so that its sample can be judged.
pub fn Catalog.report(edit self, name: Str, query: Query, outcome: Outcome) fails NoSuchSource {
  claim never panics
  claim terminates
  claim fails == not (old @sources).has(name)
  claim @is_edit_of(
    old self,
    name,
    (before, after) => after.is_after_report(before, query, outcome),
  )

  @source(name).report(name, query, outcome)
}

// The sources whose samples recent reports have contradicted.
pub fn Catalog.misleading(self) -> List<Misleading> {
  claim @is_judged_by(result)

  @sources.filter_map((name, source) => Misleading {
    source: name,
    bias: try source.track_record.bias(),
  })
}

// Says which sources to sample next, within the budget. Draw and add those samples, and ask again.
pub fn Catalog.plan_sampling(
  self,
  budget: Count,
  sample_size: PositiveCount = 100,
) -> SamplingPlan {
  claim never panics
  claim terminates
  claim result.cost == result.entries.sum(entry => entry.cost) <= budget

  // Only available sources are included, each for its true reason and at its own prices.
  claim every entry in result.entries {
    @sources.get(entry.source) is some(source)
      and source.is_available
      and sampling.is_right_for(entry, source, sample_size)
  }

  claim every each in result.waiting {
    @sources.get(each.source) is some(source)
      and source.is_available
      and sampling.reason_for(source) == each.reason
      and each.reason != :thin
  }

  claim sampling.accounts_for_everyone(result, @sources)
  claim sampling.puts_the_unsampled_first(result, @sources, budget, sample_size)
  claim sampling.leaves_nothing_usable(result, @sources, budget, sample_size)

  sampling.plan(@sources, budget, sample_size)
}

fn Catalog.rank(self, query: Query) -> List<Prospect> {
  claim @is_ranked_by(result, query)

  var prospects = @sources.map((name, source) => source.prospect(name, query))
  ranking.rank(edit prospects)
  prospects
}

fn Catalog.source(self, name: Str) -> edit Source fails NoSuchSource {
  @sources.get(name) else fail NoSuchSource { name }
}

// Only available sources are asked, each once, and at its own prices and within its own limit.
spec fn Catalog.allows(self, planned: [Request]) -> Bool {
  planned.all_distinct(request => request.source) and every request in planned {
    @sources.get(request.source) is some(source)
      and source.is_available
      and request.results <= source.terms.max_results
      and request.cost == source.terms.charge(request.results)
  }
}

spec fn Catalog.can_ask_anyone(self, budget: Count) -> Bool {
  any _, source in @sources { source.is_available and source.terms.charge(1) <= budget }
}

// An available, unsampled source is asked, unless the budget or the places have run out.
spec fn Catalog.tries_the_unsampled(self, plan: Plan, budget: Count, places: Count) -> Bool {
  every name, source in @sources {
    if source.is_available and source.sample.size() == 0 {
      plan.requests.any(request => request.source == name)
        or plan.cost + source.terms.charge(1) > budget
        or plan.requests.size == places < @sources.size
    }
  }
}

// Only the requests can differ from the usual plan's, and only to get the home source its first
// page. It never gets fewer results.
spec fn Plan.differs_only_to_serve(
  self,
  home: Str,
  usual: Plan,
  budget: Count,
  places: Count,
) -> Bool {
  @ranking == usual.ranking and @misleading == usual.misleading and every each in usual.ranking {
    if each.source == home {
      requests.serves_the_home(@requests, usual.requests, each, budget, places)
        and requests.results_from(@requests, each) >= requests.results_from(usual.requests, each)
    }
  }
}

// Each source is listed once, as it really is, and in an order that keeps the ranking's promises.
pub spec fn Catalog.is_ranked_by(self, ranked: [Prospect], query: Query) -> Bool {
  ranked.size == @sources.size
    and ranked.all_distinct(prospect => prospect.source)
    and ranking.is_by_expected_answers(ranked, ranking.mean_answers(ranked))
    and (every name, _ in @sources {
      any prospect in ranked { prospect.source == name }
    })
    and (every prospect in ranked {
      @sources.get(prospect.source) is some(source) and source.is_described_by(prospect, query)
    })
    and every i in 0..ranked.size {
      every j in i + 1..ranked.size { ranking.may_rank_above(ranked[i], ranked[j]) }
    }
}

// The sources that are listed are exactly those whose track records condemn their samples.
pub spec fn Catalog.is_judged_by(self, listed: [Misleading]) -> Bool {
  (every entry in listed {
    @sources.get(entry.source) is some(source) and source.track_record.supports(entry.bias)
  })
    and every name, source in @sources {
      source.track_record.supports(none) or listed.any(entry => entry.source == name)
    }
}

// The source with this name, if there is one, has changed in the given way, and no other has.
spec fn Catalog.is_edit_of(
  self,
  earlier: Catalog,
  name: Str,
  is_change: fn(Source, Source) -> Bool,
) -> Bool {
  before = earlier.sources.get(name) else return identical(self, earlier)
  @sources.keys() == earlier.sources.keys()
    and @differs_only_in(name, earlier)
    and @sources.get(name) is some(after)
    and is_change(before, after)
}

pub spec fn Catalog.differs_only_in(self, name: Str, earlier: Catalog) -> Bool {
  every other: Text {
    other == name or identical(@sources.get(other), earlier.sources.get(other))
  }
}
