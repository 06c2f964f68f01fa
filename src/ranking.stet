// Ranks sources by how many good answers each probably holds.

import ./sizing { ArchiveSize, Count }
import ./terms { PositiveCount, Terms }

// `hits` of the `sampled` documents matched, which suggests `answers` in the whole archive.
pub data Estimate { hits: Size, sampled: Size, answers: Count }

// An unsampled source has no number at all, so that it can't be mistaken for one with no answers.
pub type Forecast = unknown | estimated(Estimate)

// What's known about one source, for one query.
pub type Prospect {
  pub readonly source: Text,
  pub readonly terms: Terms,
  pub readonly is_available: Bool,
  pub readonly size: ArchiveSize,
  pub readonly forecast: Forecast,
}
  claim if @forecast is :estimated(estimate) {
    @size.documents() is some(documents) and estimate.is_scaled_to(documents)
  }

internal fn Prospect.new(
  take source: Text,
  terms: Terms,
  is_available: Bool,
  size: ArchiveSize,
  hits: Size,
  sampled: Size,
) -> Prospect {
  require hits <= sampled <= (size.documents() else 0)

  forecast: Forecast = if sampled > 0 and size.documents() is some(documents) {
    :estimated(Estimate { hits, sampled, answers: scale_up(hits, sampled, documents) })
  } else {
    :unknown
  }

  Prospect { source, terms, is_available, size, forecast }
}

internal fn Prospect.set_unavailable(edit self) { @is_available = false }

// How many of an archive's documents `hits` in its sample stand for.
pub fn scale_up(hits: Size, sampled: Size, documents: Count) -> Count {
  require hits <= sampled and sampled > 0

  claim result == (hits * documents).ceil_div(sampled)

  Int((i128(hits) * i128(documents) + i128(sampled) - 1) / i128(sampled))
}

// Puts the most promising source first. A tie goes to a sampled source over an unknown one, then
// to the larger, then to the cheaper, and then to the one that was first already.
pub fn rank(edit prospects: List<Prospect>) {
  claim is_permutation(prospects, old prospects)
  claim is_by_expected_answers(prospects, mean_answers(prospects))
  claim every i in 0..prospects.size {
    every j in i + 1..prospects.size { may_rank_above(prospects[i], prospects[j]) }
  }

  typical = typical_answers(prospects)
  prospects.sort_by(
    prospect => (
      -prospect.weight(typical),
      prospect.forecast is :unknown,
      -prospect.possible_documents(),
      prospect.terms.cost(1),
    )
  )

  prove every i in 0..prospects.size {
    every j in i + 1..prospects.size { is_ahead(prospects[i], prospects[j], typical) }
  }
}

// The mean estimate of the sampled sources, and at least 1.
pub fn typical_answers(prospects: [Prospect]) -> PositiveCount {
  claim result == mean_answers(prospects)

  var total = i128(0), sampled = 0
  for prospect in prospects {
    if prospect.forecast is :estimated(estimate) {
      total += i128(estimate.answers)
      sampled += 1
    }
  }

  if sampled == 0 { 1 } else { max(Int(total / i128(sampled)), 1) }
}

// The number of answers to plan on. An unknown source is taken to be typical, as far as its size
// allows, and is always worth something.
internal fn Prospect.weight(self, typical: PositiveCount) -> Count {
  match @forecast {
    :estimated(estimate) => estimate.answers
    :unknown => max(min(typical, @possible_documents()), 1)
  }
}

internal fn Prospect.possible_documents(self) -> Count { @size.documents() else Int.max_value() }

// The estimate is the sample's rate of hits times the archive's size, rounded up.
internal spec fn Estimate.is_scaled_to(self, documents: Int) -> Bool {
  @hits <= @sampled
    and 0 < @sampled <= documents
    and @answers == (@hits * documents).ceil_div(@sampled)
}

pub spec fn is_by_expected_answers(prospects: [Prospect], mean: Int) -> Bool {
  every i in 0..prospects.size {
    every j in i + 1..prospects.size {
      expected_answers(prospects[i], mean) >= expected_answers(prospects[j], mean)
    }
  }
}

pub spec fn expected_answers(prospect: Prospect, mean: Int) -> Int {
  if prospect.forecast is :estimated(estimate) { return estimate.answers }
  if prospect.size.documents() is some(documents) and documents < mean {
    max(documents, 1)
  } else {
    mean
  }
}

pub spec fn mean_answers(prospects: [Prospect]) -> Int {
  sampled = prospects.count(each => each.forecast is :estimated(_))
  total =
    prospects.sum(each => if each.forecast is :estimated(estimate) { estimate.answers } else { 0 })
  if sampled == 0 { 1 } else { max(total / sampled, 1) }
}

// What the ranking promises about any two sources, whatever they cost.
pub spec fn may_rank_above(higher: Prospect, lower: Prospect) -> Bool {
  is_smaller = higher.size.documents() is some(a) and lower.size.documents() is some(b) and a < b
  match (higher.forecast, lower.forecast) {
    (:estimated(a), :estimated(b)) =>
      a.answers >= b.answers and not (a.hits == b.hits and a.sampled == b.sampled and is_smaller)
    (:estimated(a), :unknown) => a.hits > 0
    (:unknown, :estimated(_)) => true
    (:unknown, :unknown) => not is_smaller
  }
}

// The first three keys of the sort.
spec fn is_ahead(a: Prospect, b: Prospect, typical: PositiveCount) -> Bool {
  claim if result { may_rank_above(a, b) }

  if a.weight(typical) != b.weight(typical) { return a.weight(typical) > b.weight(typical) }
  if (a.forecast is :unknown) != (b.forecast is :unknown) { return b.forecast is :unknown }
  a.possible_documents() >= b.possible_documents()
}
