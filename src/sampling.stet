// Decides which archives to sample next, and how many samples each of them gets from a budget.

part sampling_proofs, sampling_rules

import ./sizing { Count }
import ./source { Source }
import ./terms { PositiveCount, Terms }

// Why a source needs sampling, with the most pressing first.
pub type Reason =
  // It has no sampled documents.
  | unknown
  // Searches have contradicted its samples. Forget those before adding the new ones.
  | misleading
  // It has no stated size, and too few repeats for a good estimate.
  | unsure
  // It has more documents than have been seen.
  | thin

const repeats_to_be_sure = 10

// No source gets more than this in one plan, even if they're free.
const most_samples = 10

// Draw `samples` separate samples of `documents_each` documents. `cost` is for all of them.
pub data SamplingEntry {
  source: Text,
  reason: Reason,
  samples: PositiveCount,
  documents_each: PositiveCount,
  cost: Count,
}

pub data Waiting { source: Text, reason: Reason }

pub data SamplingPlan {
  // The sources to sample, in the order that they were first chosen.
  entries: List<SamplingEntry>,
  // The total cost of the entries.
  cost: Count,
  // The sources that the budget couldn't pay for, in the order that they were skipped.
  waiting: List<Waiting>,
}

// What planning has to know about a source that needs sampling.
data Need {
  source: Text,
  // This is lower for a source that was added earlier.
  position: Size,
  reason: Reason,
  size: Count?,
  seen: Size,
  has_one_sample: Bool,
  // It gets this many samples before anyone gets more, or else it waits. A thin source has none.
  first_samples: Count,
  documents_each: PositiveCount,
  // The cost of one sample, which may be more than any budget.
  price: i128,
} where price >= 0 and (reason == :unknown or size is not none)

// An archive's size divided by the documents that its samples cover, kept as an exact fraction.
data Thinness { size: Count, covered: Count }

// A need's place in the queue for one more sample.
data Turn { at: Size, position: Size, thinness: Thinness }

pub fn plan(sources: Map<Text, Source>, budget: Count, sample_size: PositiveCount) -> SamplingPlan {
  claim result.cost == result.entries.sum(entry => entry.cost) <= budget
  claim every entry in result.entries {
    sources.get(entry.source) is some(source) and is_right_for(entry, source, sample_size)
  }

  claim every each in result.waiting {
    sources.get(each.source) is some(source)
      and reason_for(source) == each.reason
      and each.reason != :thin
  }

  claim accounts_for_everyone(result, sources)
  claim puts_the_unsampled_first(result, sources, budget, sample_size)
  claim leaves_nothing_usable(result, sources, budget, sample_size)

  needs = needs_in_order(sources, sample_size)
  made = write_out(needs, allot(needs, budget))
  proof spending_is_split(made.entries, sources)
  made
}

fn needs_in_order(sources: Map<Text, Source>, sample_size: PositiveCount) -> List<Need> {
  claim every need in result {
    sources.get(need.source) is some(source) and need.describes(source, sample_size)
  }

  claim result.all_distinct(need => need.source) and has_the_unknown_first(result)
  claim every name, source in sources {
    reason_for(source) is none or result.any(need => need.source == name)
  }

  var needs = List<Need>()
  for name, source in sources {
    invariant needs.all_distinct(need => need.source)
    invariant every need in needs {
      not _rest.has(need.source)
        and sources.get(need.source) is some(other)
        and need.describes(other, sample_size)
    }

    if need_of(name, source, needs.size, sample_size) is some(need) { needs.push(need) }
  }

  needs.sort_with(is_chosen_before)
  needs
}

fn write_out(needs: [Need], allotted: [Count]) -> SamplingPlan {
  proved require allotted.size == needs.size and total_cost(needs, allotted) <= Int.max_value()
  proved require needs.all_distinct(need => need.source)

  claim result.cost == result.entries.sum(entry => entry.cost) == total_cost(needs, allotted)
  claim every entry in result.entries {
    any at in 0..needs.size { needs[at].is_met_by(entry, allotted[at]) }
  }

  claim every each in result.waiting {
    any at in 0..needs.size { needs[at].waits_as(each, allotted[at]) }
  }

  claim lists_nobody_twice(result.entries, result.waiting)
  claim every at, need in needs { need.is_listed(allotted[at], result.entries, result.waiting) }
  claim paid_for_unknown(result.entries) == cost_of_unknown(needs, allotted)

  var entries = List<SamplingEntry>(), waiting = List<Waiting>()
  for at, samples in allotted {
    invariant entries.sum(entry => entry.cost) == total_cost(needs, allotted[..at])
    invariant every entry in entries {
      any i in 0..at { needs[i].is_met_by(entry, allotted[i]) }
    }

    invariant every each in waiting {
      any i in 0..at { needs[i].waits_as(each, allotted[i]) }
    }

    invariant lists_nobody_twice(entries, waiting)
    invariant every i in 0..at { needs[i].is_listed(allotted[i], entries, waiting) }
    invariant paid_for_unknown(entries) == cost_of_unknown(needs, allotted[..at])

    Need { source, reason, documents_each, price, .. } = needs[at]
    if samples > 0 {
      cost = Int(price * samples)
      entries.push(SamplingEntry { source, reason, samples, documents_each, cost })
    } else if reason != :thin {
      waiting.push(Waiting { source, reason })
    }
  }

  SamplingPlan { cost: entries.sum(entry => entry.cost), entries, waiting }
}

fn reason_to_sample(source: Source) -> Reason? {
  claim result == reason_for(source)

  if not source.is_available { return none }
  if source.sample.size() == 0 { return :unknown }

  is_unsure = source.stated_size is none and source.sample.overlaps.repeats < repeats_to_be_sure
  is_thin = source.size().documents() is some(size) and size > source.sample.size()
  match source.track_record.bias() {
    some(:overstates | :both) => :misleading
    // An estimate that's too low may be all that's wrong, and more samples would mend that.
    some(:understates) => if is_unsure { :unsure } else { :misleading }
    none => if is_unsure { :unsure } else if is_thin { :thin } else { none }
  }
}

fn need_of(name: Str, source: Source, position: Size, sample_size: PositiveCount) -> Need? {
  claim (result is none) == (reason_for(source) is none)
  claim if result is some(need) { need.source == name and need.describes(source, sample_size) }

  reason = try reason_to_sample(source)
  documents_each = max(min(source.stated_size else sample_size, sample_size), 1)
  Need {
    source: name,
    position,
    reason,
    size: source.size().documents(),
    seen: source.sample.size(),
    has_one_sample: source.sample.is_one_draw(),
    first_samples: match reason {
      // Without a stated size, a single sample would make the archive look tiny.
      :unknown | :misleading => if source.stated_size is none { 2 } else { 1 }
      :unsure => 1
      :thin => 0
    },
    documents_each,
    price: source.terms.sample_cost(documents_each),
  }
}

// The order in which sources are first chosen, or skipped. The sort is stable, so a tie goes to the
// source that was added first.
fn is_chosen_before(a: Need, b: Need) -> Bool {
  if a.reason != b.reason { return Int(a.reason) < Int(b.reason) }
  match a.reason {
    :unknown | :misleading => is_larger(a.size, b.size)
    :unsure if a.has_one_sample != b.has_one_sample => a.has_one_sample
    :unsure | :thin => a.thinness().exceeds(b.thinness())
  }
}

// An unknown size counts as the largest.
fn is_larger(size: Count?, other: Count?) -> Bool {
  other_documents = other else return false
  documents = size else return true
  documents > other_documents
}

fn Need.thinness(self) -> Thinness {
  Thinness { size: @size else panic("a sampled source has a size"), covered: @seen }
}

fn Thinness.exceeds(self, other: Thinness) -> Bool {
  i128(@size) * i128(other.covered) > i128(other.size) * i128(@covered)
}

// Returns how many samples each need gets.
fn allot(needs: [Need], budget: Count) -> List<Count> {
  proved require every need in needs { need.first_samples <= 2 }
  proved require has_the_unknown_first(needs)

  claim result.size == needs.size and total_cost(needs, result) <= budget
  claim every at, need in needs { need.may_get(result[at]) }

  spec unspent = budget - total_cost(needs, result)
  claim every at, need in needs {
    need.is_served(result[at], unspent) and not need.could_grow(result[at], unspent)
  }

  claim every at, need in needs {
    if need.reason == :unknown {
      need.is_served(result[at], budget - cost_of_unknown(needs, result))
    }
  }

  var samples = List<Count>.filled(needs.size, 0), left: Count = budget
  for at, need in needs {
    invariant total_cost(needs, samples) + left == budget
    invariant every i in at..needs.size { samples[i] == 0 }
    invariant every i in 0..at { needs[i].is_served(samples[i], left) }
    invariant every i in at..needs.size {
      if needs[i].reason == :unknown { cost_of_unknown(needs, samples) + left == budget }
    }

    invariant every i in 0..at {
      if needs[i].reason == :unknown {
        needs[i].is_served(samples[i], budget - cost_of_unknown(needs, samples))
      }
    }

    // This divides, since twice a price may not fit even in an i128.
    if need.first_samples > 0 and need.price <= left / need.first_samples {
      proof cost_of_change(needs, samples, at, need.first_samples)
      samples[at] = need.first_samples
      left -= Int(need.price * need.first_samples)
    }
  }

  top_up(needs, edit samples, edit left)
  samples
}

// One at a time, a sample goes to the thinnest source that could use it and that can be paid for.
fn top_up(needs: [Need], edit samples: List<Count>, edit left: Count) {
  proved require samples.size == needs.size
  proved require every at, need in needs { need.may_get(samples[at]) }

  claim terminates
  claim samples.size == needs.size
  claim total_cost(needs, samples) + left == total_cost(needs, old samples) + old left
  claim left <= old left
  claim every at, need in needs { not need.could_grow(samples[at], left) }
  claim every at, need in needs {
    need.may_get(samples[at]) and samples[at] >= (old samples)[at]
  }

  claim cost_of_unknown(needs, samples) == cost_of_unknown(needs, old samples)

  var queue = Heap<Turn>()
  for at, need in needs {
    invariant is_up_to_date(queue.items(), needs, samples)
    invariant every turn in queue.items() { turn.at < at }
    invariant every i in 0..at {
      if needs[i].could_use_more(samples[i]) { is_queued(queue.items(), i) }
    }

    if next_turn(at, need, samples[at]) is some(turn) { queue.push(turn, goes_before) }
  }

  spec var turns = queue.items()
  while queue.pop(goes_before) is some(turn) {
    decreases samples.sum(count => 10 - count) + queue.size
    invariant samples.size == needs.size
    invariant total_cost(needs, samples) + left == total_cost(needs, old samples) + old left
    invariant every at, each in needs {
      each.may_get(samples[at]) and samples[at] >= (old samples)[at]
    }

    invariant cost_of_unknown(needs, samples) == cost_of_unknown(needs, old samples)
    invariant turns == queue.items() and is_up_to_date(queue.items(), needs, samples)
    invariant left <= old left
    invariant every at, each in needs {
      if each.could_grow(samples[at], left) { is_queued(queue.items(), at) }
    }

    proof turn_is_taken(turns, turn, queue.items(), needs, samples)
    need = needs[turn.at]

    // What's left only shrinks, so a source that can't be paid for now leaves the queue.
    if need.price <= left {
      proof cost_of_change(needs, samples, turn.at, samples[turn.at] + 1)
      left -= Int(need.price)
      samples[turn.at] += 1
      if next_turn(turn.at, need, samples[turn.at]) is some(next) {
        spec others = queue.items()
        queue.push(next, goes_before)
        proof turn_is_added(others, next, queue.items(), needs, samples)
      }
    }

    spec turns = queue.items()
  }
}

// Returns none if the source could use no more than the `samples` that it has in this plan.
fn next_turn(at: Size, need: Need, samples: Count) -> Turn? {
  claim (result is not none) == need.could_use_more(samples)
  claim if result is some(turn) { turn.at == at }

  if need.reason is :unknown | :misleading or samples >= most_samples { return none }
  size = need.thinness().size
  covered = i128(need.seen) + i128(need.documents_each) * samples
  if covered >= size { return none }
  Turn { at, position: need.position, thinness: Thinness { size, covered: Int(covered) } }
}

fn goes_before(a: Turn, b: Turn) -> Bool {
  a.thinness.exceeds(b.thinness) or (not b.thinness.exceeds(a.thinness) and a.position < b.position)
}
