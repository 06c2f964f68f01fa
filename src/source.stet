// Everything that a catalog holds about one archive.

import ./query { Query }
import ./ranking { Prospect }
import ./sample { Sample }
import ./sizing { ArchiveSize, Count, Overlaps, archive_size }
import ./terms { Terms }
import ./track_record { Outcome, TrackRecord }

pub data Source {
  terms: Terms,
  is_available: Bool = true,
  stated_size: Count? = none,
  sample: Sample,
  track_record: TrackRecord = TrackRecord {},
}

pub fn Source.size(self) -> ArchiveSize {
  archive_size(@sample.overlaps, @sample.size(), @stated_size)
}

pub fn Source.prospect(self, name: Str, query: Query) -> Prospect {
  claim result.source == name and @is_described_by(result, query)

  Prospect(name, @terms, @is_available, @size(), @sample.hits(query), @sample.size())
}

pub fn Source.forget_samples(edit self) {
  @sample = Sample()
  @track_record = TrackRecord {}
}

// An unsampled source predicts nothing, so no outcome counts against it.
pub fn Source.report(edit self, name: Str, query: Query, outcome: Outcome) {
  claim @is_after_report(old self, query, outcome)

  prospect = @prospect(name, query)
  if prospect.forecast is :estimated(estimate) and prospect.size.documents() is some(documents) {
    @track_record.add(query, estimate, documents, outcome.limited_to(@terms.max_results))
  }
}

pub spec fn Source.is_described_by(self, prospect: Prospect, query: Query) -> Bool {
  prospect.terms == @terms
    and prospect.is_available == @is_available
    and prospect.size == @size()
    and match prospect.forecast {
      :unknown => @sample.size() == 0
      :estimated(estimate) =>
        estimate.sampled == @sample.size() > 0 and estimate.hits == @sample.true_hits(query)
    }
}

// It has no samples, and no reports.
pub spec fn Source.is_untried(self) -> Bool {
  @sample.size() == 0 and @sample.overlaps == Overlaps {} and @track_record == TrackRecord {}
}

// Only the track record has changed, and it's judged by this source's own forecast for this query.
pub spec fn Source.is_after_report(self, earlier: Source, query: Query, outcome: Outcome) -> Bool {
  if earlier.sample.size() == 0 { return identical(self, earlier) }
  documents = earlier.size().documents() else return false
  hits = earlier.sample.true_hits(query)
  answers = (hits * documents).ceil_div(earlier.sample.size())
  limited = outcome.limited_to(earlier.terms.max_results)
  identical(self, Source { ..earlier, track_record: @track_record })
    and @track_record.is_fair_update_of(earlier.track_record, query, answers, limited)
    and @track_record.counts_gross_errors(query, hits, answers, limited)
}
