// What the claims on a sampling plan mean. These have their own numbers and arithmetic, so that a
// slip in the code would break them. Nothing here runs.

part of sampling

// The first reason that fits, or none if the source needs nothing.
pub spec fn reason_for(source: Source) -> Reason? {
  fits_unsure = source.stated_size is none and source.sample.overlaps.repeats < 10
  is_excused = fits_unsure and source.track_record.supports(:understates)
  if not source.is_available { return none }
  if source.sample.size() == 0 { return :unknown }
  if not source.track_record.supports(none) and not is_excused { return :misleading }
  if fits_unsure { return :unsure }
  if present_size(source) > source.sample.size() { :thin } else { none }
}

// The entry has the source's reason, a number of samples that the reason allows, and their price.
pub spec fn is_right_for(entry: SamplingEntry, source: Source, sample_size: Int) -> Bool {
  reason_for(source) == entry.reason
    and entry.documents_each == documents_in_sample(source, sample_size)
    and entry.cost == entry.samples * price_of_sample(source, sample_size)
    and match entry.reason {
      :unknown | :misleading => entry.samples == samples_needed(source)
      :unsure => entry.samples == 1 or has_room(source, entry.samples - 1, sample_size)
      :thin => has_room(source, entry.samples - 1, sample_size)
    }
}

// Each unknown, misleading or unsure source has an entry or waits, and no source is listed twice.
pub spec fn accounts_for_everyone(made: SamplingPlan, sources: Map<Text, Source>) -> Bool {
  lists_nobody_twice(made.entries, made.waiting) and every name, source in sources {
    if reason_for(source) is some(:unknown | :misleading | :unsure) {
      made.entries.any(entry => entry.source == name)
        or made.waiting.any(each => each.source == name)
    }
  }
}

// An unsampled source only waits if what's left, plus all that's spent on sources that already have
// samples, couldn't pay for what it needs.
pub spec fn puts_the_unsampled_first(
  made: SamplingPlan,
  sources: Map<Text, Source>,
  budget: Int,
  sample_size: Int,
) -> Bool {
  spare = budget - made.cost + paid_for_sampled(made.entries, sources)
  every each in made.waiting {
    if sources.get(each.source) is some(source) and source.sample.size() == 0 {
      samples_needed(source) * price_of_sample(source, sample_size) > spare
    }
  }
}

// A source that what's left could pay for has an entry, and could use no more samples than it has.
pub spec fn leaves_nothing_usable(
  made: SamplingPlan,
  sources: Map<Text, Source>,
  budget: Int,
  sample_size: Int,
) -> Bool {
  every name, source in sources {
    price = price_of_sample(source, sample_size)
    match reason_for(source) {
      none => true
      some(:unknown | :misleading) => samples_needed(source) * price > budget - made.cost
        or made.entries.any(entry => entry.source == name)
      some(:unsure | :thin) => price > budget - made.cost
        or made.entries.any(
          entry => entry.source == name and not has_room(source, entry.samples, sample_size)
        )
    }
  }
}

spec fn paid_for_sampled(entries: [SamplingEntry], sources: Map<Text, Source>) -> Int {
  entries.sum(entry => if has_samples(sources, entry.source) { entry.cost } else { 0 })
}

spec fn has_samples(sources: Map<Text, Source>, name: Text) -> Bool {
  sources.get(name) is some(source) and source.sample.size() > 0
}

spec fn lists_nobody_twice(entries: [SamplingEntry], waiting: [Waiting]) -> Bool {
  entries.all_distinct(entry => entry.source)
    and waiting.all_distinct(each => each.source)
    and every entry in entries {
      every each in waiting { entry.source != each.source }
    }
}

// What a source needs from one of the first three steps.
spec fn samples_needed(source: Source) -> Int {
  match reason_for(source) {
    some(:unknown | :misleading) => if source.stated_size is none { 2 } else { 1 }
    some(:unsure) => 1
    some(:thin) | none => 0
  }
}

// With `planned` samples, it has fewer than ten, and its thinness is still more than 1.
spec fn has_room(source: Source, planned: Int, sample_size: Int) -> Bool {
  covered = source.sample.size() + planned * documents_in_sample(source, sample_size)
  planned < 10 and covered < present_size(source)
}

spec fn present_size(source: Source) -> Int { source.size().documents() else 0 }

spec fn documents_in_sample(source: Source, sample_size: Int) -> Int {
  if source.stated_size is some(size) and size < sample_size { max(size, 1) } else { sample_size }
}

spec fn price_of_sample(source: Source, sample_size: Int) -> Int {
  documents = documents_in_sample(source, sample_size)
  Terms { cost_per_query, cost_per_result, max_results } = source.terms
  documents * cost_per_result + documents.ceil_div(max_results) * cost_per_query
}
