// Compares what a sample predicted with what real searches found.

part track_record_legacy

import fnv
import ./query { Matching, Query }
import ./ranking { Estimate, scale_up }
import ./sizing { Count }

// What an archive really had for a query. A search that failed or timed out has no outcome.
pub type Outcome =
  // It has this many good answers in all.
  | total(Count)
  // It was asked for `requested` results, and `good` of them were good answers.
  | page(requested: Count, good: Count)

// An archive returns no more than `max_results`, so the results beyond those aren't missing.
internal fn Outcome.limited_to(self, max_results: Count) -> Outcome {
  // It leaves alone any outcome that a plan's request could have, and a full page is never too few.
  claim result == self or (self is :page(requested, _) and requested > max_results)
  claim if self is :page(_, good) and good >= max_results {
    every answers: Int { not is_far_below(result, answers) }
  }

  claim every answers: Int {
    is_far_above(result, answers) == is_far_above(self, answers)
      and (is_far_below(self, answers) or not is_far_below(result, answers))
  }

  match self {
    :total(_) => self
    :page(requested, good) => :page(min(requested, max_results), good)
  }
}

// How a sample has misled: by promising too many answers, too few, or each for different queries.
pub type Bias = overstates | understates | both

// A prediction is only wrong if it's out by more than this factor, after allowing for luck.
const tolerance = 3

// With two hits or more, luck can only make a prediction this many times too high. So with the
// tolerance, finding under a thirtieth of it is always an error.
const luckiest_factor = 10

// A sample is misleading if it was wrong the same way for 3 of the last 5 queries that could tell.
const remembered_checks = 5
const wrong_checks_to_mislead = 3

// A query is kept as a hash, so that a catalog holds no text that people searched for.
pub data Check {
  query_hash: u64,
  was_wrong: Bool,
  // It's an overstatement that a total showed. A page can seldom see enough to disprove one.
  outlasts_pages: Bool = false,
}

// The two kinds of error have a list each, since many outcomes can only reveal one of them, and
// mustn't push out the evidence for the other.
pub data TrackRecord { too_high: List<Check> = [], too_low: List<Check> = [] }

// `documents` is the size of the archive.
pub fn TrackRecord.add(
  edit self,
  query: Query,
  estimate: Estimate,
  documents: Count,
  outcome: Outcome,
) {
  proved require estimate.is_scaled_to(documents)

  claim @is_fair_update_of(old self, query, estimate.answers, outcome)

  spec error = Check { query_hash: hash_of(query), was_wrong: true }
  spec total_error = Check { ..error, outlasts_pages: true }

  // The plainest errors are always counted.
  claim @counts_gross_errors(query, estimate.hits, estimate.answers, outcome)
  claim if estimate.hits > 0 and outcome is :total(0) { @too_high.last() == total_error }
  claim if outcome is :total(total) and total > 3 * documents { @too_low.last() == error }

  // A total's error is marked as one, and a page that would be an error as a total leaves it alone.
  claim if estimate.hits > 0 and outcome is :total(_) {
    @too_high.last()
      == if was_too_high(estimate, documents, outcome) == true {
        total_error
      } else {
        Check { ..error, was_wrong: false }
      }
  }

  claim if outcome is :page(_, good)
      and was_too_high(estimate, documents, :total(good)) == true
      and (old @too_high).has(total_error) {
    @too_high == (old @too_high).filter(check => not check.was_kept_apart_from(query))
  }

  query_hash = hash_of(query)
  defers = @defers_to_a_total(query_hash, estimate, documents, outcome)
  high = if defers { none } else { was_too_high(estimate, documents, outcome) }
  low = was_too_low(estimate, documents, outcome)

  // Only a catalog that the first version saved has anything to drop.
  @drop_legacy_repeats(
    query,
    query_hash,
    is_high_settled: defers or high is not none,
    is_low_settled: low is not none,
  )

  if high is some(was_wrong) {
    outlasts_pages = was_wrong and outcome is :total(_)
    remember(edit @too_high, Check { query_hash, was_wrong, outlasts_pages })
  }

  if low is some(was_wrong) { remember(edit @too_low, Check { query_hash, was_wrong }) }
}

// A page leaves a total's overstatement as it is, if its good answers would be one as a total too.
fn TrackRecord.defers_to_a_total(
  self,
  query_hash: u64,
  estimate: Estimate,
  documents: Count,
  outcome: Outcome,
) -> Bool {
  proved require estimate.is_scaled_to(documents)

  outcome is :page(_, good)
    and @too_high.has(Check { query_hash, was_wrong: true, outlasts_pages: true })
    and was_too_high(estimate, documents, :total(good)) == true
}

// Returns none unless the sample has proved misleading.
pub fn TrackRecord.bias(self) -> Bias? {
  claim @supports(result)

  match (is_often_wrong(@too_high), is_often_wrong(@too_low)) {
    (true, true) => :both
    (true, false) => :overstates
    (false, true) => :understates
    (false, false) => none
  }
}

// With one word, both ways of matching are the same search.
pub fn hash_of(query: Query) -> u64 {
  hash_with(query, if query.words.size == 1 { :all_words } else { query.matching })
}

fn hash_with(query: Query, matching: Matching) -> u64 {
  fnv.hash_64("{matching} {query.words.join(" ")}")
}

fn is_often_wrong(checks: [Check]) -> Bool {
  checks.count(check => check.was_wrong) >= wrong_checks_to_mislead
}

// A query that's repeated replaces its earlier check, so one popular fluke can't condemn a sample.
fn remember(edit checks: List<Check>, latest: Check) {
  claim gains_at_most(checks, old checks, latest.query_hash, latest.was_wrong)
  claim checks.last() == latest

  checks.retain(check => check.query_hash != latest.query_hash)
  checks.push(latest)
  if checks.size > remembered_checks { _ = checks.remove(0) }
}

// Returns none if the outcome couldn't have shown it either way. The sample is only held to the
// hits that luck can't explain, and to the documents that it has itself.
fn was_too_high(estimate: Estimate, documents: Count, outcome: Outcome) -> Bool? {
  proved require estimate.is_scaled_to(documents)

  claim if result == true { is_far_below(outcome, estimate.answers) }

  if estimate.hits == 0 { return none }
  sure_hits = max(estimate.hits - luck(estimate.hits), 0)
  var fewest = max(scale_up(sure_hits, estimate.sampled, documents), estimate.hits)
  if estimate.hits >= 2 {
    fewest = max(fewest, estimate.answers.ceil_div(luckiest_factor))
  }

  (promised, found) = match outcome {
    :total(total) => (fewest, total)
    :page(requested, good) => (min(fewest, requested), good)
  }

  if promised == 0 { none } else { i128(found) * tolerance < promised }
}

// Likewise, but here the sample is allowed to have missed some hits, even if it had none.
fn was_too_low(estimate: Estimate, documents: Count, outcome: Outcome) -> Bool? {
  proved require estimate.is_scaled_to(documents)

  claim if result == true { is_far_above(outcome, estimate.answers) }

  possible_hits = min(estimate.hits + 1 + luck(estimate.hits + 1), estimate.sampled)
  most = scale_up(possible_hits, estimate.sampled, documents)
  limit = i128(most) * tolerance
  match outcome {
    :total(total) => total > limit
    :page(requested, good) => if max(requested, good) > limit { good > limit } else { none }
  }
}

// How far chance alone may move a count of hits: two standard deviations of a Poisson count.
fn luck(hits: Int) -> Int { (4 * hits).isqrt() }

// The claims below have their own numbers, so that a slip in a constant above would break them.

// A sample is called misleading exactly when it has three errors of one kind against it.
pub spec fn TrackRecord.supports(self, bias: Bias?) -> Bool {
  (bias is some(:overstates | :both)) == (errors(@too_high) >= 3)
    and (bias is some(:understates | :both)) == (errors(@too_low) >= 3)
}

// A search only adds an error if it contradicted the `answers` that were forecast, in that
// direction. Its query then counts once, whichever version saved the earlier checks.
pub spec fn TrackRecord.is_fair_update_of(
  self,
  earlier: TrackRecord,
  query: Query,
  answers: Int,
  outcome: Outcome,
) -> Bool {
  gains_at_most(@too_high, earlier.too_high, hash_of(query), is_far_below(outcome, answers))
    and gains_at_most(@too_low, earlier.too_low, hash_of(query), is_far_above(outcome, answers))
    and has_one_matching(@too_high, query)
    and has_one_matching(@too_low, query)
}

// With two hits or more, finding under a thirtieth of the `answers` that were forecast stands as an
// overstatement. A page also has to have under a third of the results requested.
pub spec fn TrackRecord.counts_gross_errors(
  self,
  query: Query,
  hits: Int,
  answers: Int,
  outcome: Outcome,
) -> Bool {
  is_gross = match outcome {
    :total(total) => 30 * total < answers
    :page(requested, good) => 30 * good < answers and 3 * good < requested
  }

  if hits >= 2 and is_gross {
    @too_high.any(check => check.query_hash == hash_of(query) and check.was_wrong)
  }
}

// There's at most one new error, which is this query's, and no query has come to count twice.
spec fn gains_at_most(checks: [Check], earlier: [Check], query_hash: u64, may_gain: Bool) -> Bool {
  errors(checks) <= errors(earlier) + Int(may_gain)
    and (every check in checks { check.query_hash == query_hash or earlier.has(check) })
    and if has_no_repeats(earlier) { has_no_repeats(checks) }
}

spec fn errors(checks: [Check]) -> Int { checks.count(check => check.was_wrong) }

spec fn has_no_repeats(checks: [Check]) -> Bool { checks.all_distinct(check => check.query_hash) }

spec fn is_far_below(outcome: Outcome, answers: Int) -> Bool {
  match outcome {
    :total(total) => 3 * total < answers
    :page(requested, good) => 3 * good < answers and 3 * good < requested
  }
}

spec fn is_far_above(outcome: Outcome, answers: Int) -> Bool {
  match outcome {
    :total(found) | :page(_, found) => found > 3 * answers
  }
}
