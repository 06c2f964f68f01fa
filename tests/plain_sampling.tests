// A slow, plain version of the rules in NOTES.md for planning samples. It takes the four steps in
// turn, and shares no code with src/sampling.stet.

import scout { SamplingEntry, SamplingPlan, SamplingReason, Waiting }
import ./plain_catalog { Archive }
import ./plain_judge

data Candidate {
  archive: Archive,
  reason: SamplingReason,
  size: Int,
  seen: Int,
  documents: Int,
  price: Int,
}

fn reason_for(archive: Archive) -> SamplingReason? {
  if archive.seen() == 0 { return :unknown }
  bias = plain_judge.bias(archive.reports)
  fits_unsure = archive.stated_size is none and archive.pairs_and_repeats().1 < 10
  if bias is not none and not (bias == :understates and fits_unsure) { return :misleading }
  if fits_unsure { return :unsure }
  if archive.documents() > archive.seen() { :thin } else { none }
}

fn candidate(archive: Archive, sample_size: Int) -> Candidate? {
  if not archive.is_available { return none }
  var documents = sample_size, price = 0
  if archive.stated_size is some(size) and size < documents { documents = max(size, 1) }
  for number in 0..documents {
    if number % archive.terms.max_results == 0 { price += archive.terms.cost_per_query }
    price += archive.terms.cost_per_result
  }

  reason = try reason_for(archive)
  Candidate { archive, reason, size: archive.documents(), seen: archive.seen(), documents, price }
}

fn Candidate.planned(self, made: SamplingPlan) -> Int {
  made.entries.first_where(entry => entry.source == @archive.name)?.samples else 0
}

// The numbers in these tests are small enough for floats to compare as the fractions would.
fn Candidate.thinness(self, made: SamplingPlan) -> F64 {
  F64(@size) / F64(@seen + @planned(made) * @documents)
}

fn give(edit made: SamplingPlan, to: Candidate, samples: Int, budget: Int) {
  source = to.archive.name
  cost = samples * to.price
  if made.cost + cost > budget {
    made.waiting.push(Waiting { source, reason: to.reason })
    return
  }

  made.cost += cost
  if edit made.entries.first_where(entry => entry.source == source) is some(entry) {
    entry.samples += samples
    entry.cost += cost
  } else {
    made.entries.push(SamplingEntry {
      source,
      reason: to.reason,
      samples,
      documents_each: to.documents,
      cost,
    })
  }
}

pub fn plan(archives: [Archive], budget: Int, sample_size: Int) -> SamplingPlan {
  candidates = archives.filter_map(archive => candidate(archive, sample_size))
  var made = SamplingPlan { entries: [], cost: 0, waiting: [] }
  for reason in [SamplingReason.unknown, SamplingReason.misleading] {
    for next in candidates.filter(each => each.reason == reason).sorted_by(each => -each.size) {
      give(edit made, next, if next.archive.stated_size is none { 2 } else { 1 }, budget)
    }
  }

  // The sorts are stable, so the last one matters most.
  unsure = candidates
    .filter(each => each.reason == :unsure)
    .sorted_by(each => -each.thinness(made))
    .sorted_by(each => each.archive.draws.count(draw => not draw.is_empty()) > 1)
  for next in unsure { give(edit made, next, 1, budget) }

  loop {
    open = candidates.filter(each => {
      each.reason is :unsure | :thin
        and made.cost + each.price <= budget
        and each.thinness(made) > 1.0
        and each.planned(made) < 10
    })

    thinnest = open.sorted_by(each => -each.thinness(made))
    give(edit made, thinnest.first() else return made, 1, budget)
  }
}
