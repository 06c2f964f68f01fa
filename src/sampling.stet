// Decides which archives to sample next, and how many samples each of them gets from a budget.

import ./sizing { Count }
import ./source { Source }
import ./terms { PositiveCount }

// Why a source needs sampling, with the most pressing first.
pub type Reason =
  // It has no sampled documents.
  | unknown
  // Searches have contradicted its samples. Forget those before adding the new ones.
  | misleading
  // It has no stated size, and too few repeats for a good estimate.
  | unsure
  // It has more documents than have been seen.
  | thin

const repeats_to_be_sure = 10

// No source gets more than this in one plan, even if they're free.
const most_samples = 10

// Draw `samples` separate samples of `documents_each` documents. `cost` is for all of them.
pub data SamplingEntry {
  source: Text,
  reason: Reason,
  samples: PositiveCount,
  documents_each: PositiveCount,
  cost: Count,
}

pub data Waiting { source: Text, reason: Reason }

pub data SamplingPlan {
  // The sources to sample, in the order that they were first chosen.
  entries: List<SamplingEntry>,
  // The total cost of the entries.
  cost: Count,
  // The sources that the budget couldn't pay for, in the order that they were skipped.
  waiting: List<Waiting>,
}

// What planning has to know about a source that needs sampling.
data Need {
  source: Text,
  // This is lower for a source that was added earlier.
  position: Size,
  reason: Reason,
  size: Count?,
  seen: Size,
  has_one_sample: Bool,
  // It gets this many samples before anyone gets more, or else it waits. A thin source has none.
  first_samples: Count,
  documents_each: PositiveCount,
  // The cost of one sample, which may be more than any budget.
  price: i128,
}

// An archive's size divided by the documents that its samples cover, kept as an exact fraction.
data Thinness { size: Count, covered: Count }

// A need's place in the queue for one more sample.
data Turn { at: Size, position: Size, thinness: Thinness }

pub fn plan(sources: Map<Text, Source>, budget: Count, sample_size: PositiveCount) -> SamplingPlan {
  var needs = List<Need>()
  for name, source in sources {
    if need_of(name, source, needs.size, sample_size) is some(need) { needs.push(need) }
  }

  needs.sort_with(is_chosen_before)

  var entries = List<SamplingEntry>(), waiting = List<Waiting>()
  for at, samples in allot(needs, budget) {
    Need { source, reason, documents_each, price, .. } = needs[at]
    if samples > 0 {
      cost = Int(price * samples)
      entries.push(SamplingEntry { source, reason, samples, documents_each, cost })
    } else if reason != :thin {
      waiting.push(Waiting { source, reason })
    }
  }

  SamplingPlan { cost: entries.sum(entry => entry.cost), entries, waiting }
}

fn reason_to_sample(source: Source) -> Reason? {
  if not source.is_available { return none }
  if source.sample.size() == 0 { return :unknown }

  is_unsure = source.stated_size is none and source.sample.overlaps.repeats < repeats_to_be_sure
  is_thin = source.size().documents() is some(size) and size > source.sample.size()
  match source.track_record.bias() {
    some(:overstates | :both) => :misleading
    // An estimate that's too low may be all that's wrong, and more samples would mend that.
    some(:understates) => if is_unsure { :unsure } else { :misleading }
    none => if is_unsure { :unsure } else if is_thin { :thin } else { none }
  }
}

fn need_of(name: Str, source: Source, position: Size, sample_size: PositiveCount) -> Need? {
  reason = try reason_to_sample(source)
  documents_each = max(min(source.stated_size else sample_size, sample_size), 1)
  Need {
    source: name,
    position,
    reason,
    size: source.size().documents(),
    seen: source.sample.size(),
    has_one_sample: source.sample.is_one_draw(),
    first_samples: match reason {
      // Without a stated size, a single sample would make the archive look tiny.
      :unknown | :misleading => if source.stated_size is none { 2 } else { 1 }
      :unsure => 1
      :thin => 0
    },
    documents_each,
    price: source.terms.sample_cost(documents_each),
  }
}

// The order in which sources are first chosen, or skipped. The sort is stable, so a tie goes to the
// source that was added first.
fn is_chosen_before(a: Need, b: Need) -> Bool {
  if a.reason != b.reason { return Int(a.reason) < Int(b.reason) }
  match a.reason {
    :unknown | :misleading => is_larger(a.size, b.size)
    :unsure if a.has_one_sample != b.has_one_sample => a.has_one_sample
    :unsure | :thin => a.thinness().exceeds(b.thinness())
  }
}

// An unknown size counts as the largest.
fn is_larger(size: Count?, other: Count?) -> Bool {
  other_documents = other else return false
  documents = size else return true
  documents > other_documents
}

fn Need.thinness(self) -> Thinness {
  Thinness { size: @size else panic("a sampled source has a size"), covered: @seen }
}

fn Thinness.exceeds(self, other: Thinness) -> Bool {
  i128(@size) * i128(other.covered) > i128(other.size) * i128(@covered)
}

// Returns how many samples each need gets.
fn allot(needs: [Need], budget: Count) -> List<Count> {
  var samples = List<Count>.filled(needs.size, 0), left = budget
  for at, need in needs {
    // This divides, since twice a price may not fit even in an i128.
    if need.first_samples > 0 and need.price <= left / need.first_samples {
      samples[at] = need.first_samples
      left -= Int(need.price * need.first_samples)
    }
  }

  top_up(needs, edit samples, left)
  samples
}

// One at a time, a sample goes to the thinnest source that could use it and that can be paid for.
fn top_up(needs: [Need], edit samples: List<Count>, budget: Count) {
  var left = budget, queue = Heap<Turn>()
  for at, need in needs {
    if next_turn(at, need, samples[at]) is some(turn) { queue.push(turn, goes_before) }
  }

  while queue.pop(goes_before) is some(turn) {
    need = needs[turn.at]

    // What's left only shrinks, so a source that can't be paid for now leaves the queue.
    if need.price > left { continue }
    left -= Int(need.price)
    samples[turn.at] += 1
    if next_turn(turn.at, need, samples[turn.at]) is some(next) { queue.push(next, goes_before) }
  }
}

// Returns none if the source could use no more than the `samples` that it has in this plan.
fn next_turn(at: Size, need: Need, samples: Count) -> Turn? {
  if need.reason is :unknown | :misleading or samples >= most_samples { return none }
  size = need.thinness().size
  covered = i128(need.seen) + i128(need.documents_each) * samples
  if covered >= size { return none }
  Turn { at, position: need.position, thinness: Thinness { size, covered: Int(covered) } }
}

fn goes_before(a: Turn, b: Turn) -> Bool {
  a.thinness.exceeds(b.thinness) or (not b.thinness.exceeds(a.thinness) and a.position < b.position)
}
