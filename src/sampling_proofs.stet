// Why `plan` keeps its claims. Nothing here runs.

part of sampling

spec fn Need.describes(self, source: Source, sample_size: Int) -> Bool {
  reason_for(source) == @reason
    and (@size else 0) == present_size(source)
    and @seen == source.sample.size()
    and @first_samples == samples_needed(source)
    and @documents_each == documents_in_sample(source, sample_size)
    and @price == price_of_sample(source, sample_size)
}

spec fn Need.could_use_more(self, samples: Int) -> Bool {
  @reason is :unsure | :thin and samples < 10 and @seen + samples * @documents_each < (@size else 0)
}

spec fn Need.could_grow(self, samples: Int, left: Int) -> Bool {
  @could_use_more(samples) and @price <= left
}

spec fn Need.may_get(self, samples: Int) -> Bool {
  samples <= 10 and (samples == 0 or samples == @first_samples or @could_use_more(samples - 1))
}

spec fn Need.is_met_by(self, entry: SamplingEntry, samples: Int) -> Bool {
  entry.source == @source
    and entry.reason == @reason
    and entry.samples == samples
    and entry.documents_each == @documents_each
    and entry.cost == samples * @price
}

spec fn Need.waits_as(self, waiting: Waiting, samples: Int) -> Bool {
  samples == 0 and waiting.source == @source and waiting.reason == @reason and @reason != :thin
}

spec fn Need.is_listed(self, samples: Int, entries: [SamplingEntry], waiting: [Waiting]) -> Bool {
  if samples > 0 {
    entries.any(entry => @is_met_by(entry, samples))
  } else {
    @reason == :thin or waiting.any(each => each.source == @source)
  }
}

// It has the samples that it needs first, or else `spare` couldn't pay for them.
spec fn Need.is_served(self, samples: Int, spare: Int) -> Bool {
  samples >= @first_samples or @first_samples * @price > spare
}

spec fn has_the_unknown_first(needs: [Need]) -> Bool {
  every i in 0..needs.size {
    every j in i + 1..needs.size {
      if needs[j].reason == :unknown { needs[i].reason == :unknown }
    }
  }
}

spec fn paid_for_unknown(entries: [SamplingEntry]) -> Int {
  entries.sum(entry => if entry.reason == :unknown { entry.cost } else { 0 })
}

proof fn spending_is_split(entries: [SamplingEntry], sources: Map<Text, Source>) {
  require every entry in entries {
    has_samples(sources, entry.source) == (entry.reason != :unknown)
  }

  claim entries.sum(entry => entry.cost)
    == paid_for_unknown(entries) + paid_for_sampled(entries, sources)

  if not entries.is_empty() { spending_is_split(entries[..entries.size - 1], sources) }
}

spec fn cost_of_unknown(needs: [Need], samples: [Count]) -> Int {
  range_list(0, min(needs.size, samples.size))
    .sum(at => if needs[at].reason == :unknown { samples[at] * needs[at].price } else { 0 })
}

spec fn total_cost(needs: [Need], samples: [Count]) -> Int {
  range_list(0, min(needs.size, samples.size)).sum(at => samples[at] * needs[at].price)
}

proof fn cost_of_change(needs: [Need], samples: [Count], at: Int, after: Count) {
  require 0 <= at < needs.size == samples.size

  spec changed = samples.with_item_at(at, after)
  spec extra = (after - samples[at]) * needs[at].price
  claim total_cost(needs, changed) == total_cost(needs, samples) + extra
  claim cost_of_unknown(needs, changed)
    == cost_of_unknown(needs, samples) + if needs[at].reason == :unknown { extra } else { 0 }

  sum_differs_at(
    range_list(0, needs.size),
    at,
    i => if needs[i].reason == :unknown { changed[i] * needs[i].price } else { 0 },
    i => if needs[i].reason == :unknown { samples[i] * needs[i].price } else { 0 },
  )

  sum_differs_at(
    range_list(0, needs.size),
    at,
    i => changed[i] * needs[i].price,
    i => samples[i] * needs[i].price,
  )
}

// Each need has at most one turn, and only if it could use another sample.
spec fn is_up_to_date(turns: [Turn], needs: [Need], samples: [Count]) -> Bool {
  turns.all_distinct(turn => turn.at) and every turn in turns {
    turn.at < min(needs.size, samples.size) and needs[turn.at].could_use_more(samples[turn.at])
  }
}

spec fn is_queued(turns: [Turn], at: Int) -> Bool { turns.count(turn => turn.at == at) > 0 }

// The other turns stay up to date, whether or not this one's need gets its sample.
proof fn turn_is_taken(turns: [Turn], turn: Turn, others: [Turn], needs: [Need], samples: [Count]) {
  require is_permutation(others + [turn], turns) and is_up_to_date(turns, needs, samples)

  claim turn.at < min(needs.size, samples.size) and needs[turn.at].could_use_more(samples[turn.at])
  claim every other in others { other.at != turn.at }
  claim is_up_to_date(others, needs, samples)
  claim is_up_to_date(others, needs, samples.with_item_at(turn.at, samples[turn.at] + 1))
  claim every at: Int {
    is_queued(turns, at) == (at == turn.at or is_queued(others, at))
  }
}

proof fn turn_is_added(others: [Turn], turn: Turn, turns: [Turn], needs: [Need], samples: [Count]) {
  require is_permutation(others + [turn], turns) and is_up_to_date(others, needs, samples)
  require turn.at < min(needs.size, samples.size)
    and needs[turn.at].could_use_more(samples[turn.at])
  require every other in others { other.at != turn.at }

  claim is_up_to_date(turns, needs, samples)
  claim every at: Int {
    is_queued(turns, at) == (at == turn.at or is_queued(others, at))
  }
}
