// Estimates how many documents an archive holds, from how much its samples overlap.
//
// This is capture and recapture, as used for counting fish. If an archive has N documents and M of
// them have been seen, a random sample of C should repeat about C * M / N of them. Adding that up
// over the samples and solving for N gives Schnabel's estimate.

pub type Count = Int where it >= 0

pub type ArchiveSize =
  // Nothing has been sampled, and no size has been stated.
  | unknown
  // The caller's own figure.
  | stated(Count)
  // An estimate from the overlaps between samples.
  | about(Count)
  // No two samples have overlapped, so the archive may be much larger than this.
  | at_least(Count)

pub fn ArchiveSize.documents(self) -> Count? {
  match self {
    :unknown => none
    :stated(count) | :about(count) | :at_least(count) => count
  }
}

// All that the estimate needs to know about a series of samples.
pub data Overlaps {
  // The sum, over the samples, of each one's size times the number of documents seen before it.
  pairs: Count = 0,
  // How many times a sample had a document that an earlier one had.
  repeats: Count = 0,
}

pub fn Overlaps.record(edit self, seen_before: Size, sample_size: Size, repeats: Size) {
  @pairs += seen_before * sample_size
  @repeats += repeats
}

// `seen` is the number of different documents in all of the samples.
pub fn archive_size(overlaps: Overlaps, seen: Size, stated: Count?) -> ArchiveSize {
  claim (result is :unknown) == (seen == 0 and stated is none)
  claim if result.documents() is some(documents) { documents >= seen }
  claim if stated is some(figure) and figure >= seen { result == :stated(figure) }

  if stated is some(figure) {
    // A figure below what has been seen is out of date.
    return if figure >= seen { :stated(figure) } else { :at_least(seen) }
  }

  if seen == 0 { return :unknown }

  // The extra repeat is Chapman's correction, without which few repeats give too high an estimate.
  estimate = max(Int(i128(overlaps.pairs) / (i128(overlaps.repeats) + 1)), seen)
  if overlaps.repeats == 0 { :at_least(estimate) } else { :about(estimate) }
}
