// Everything that a catalog holds about one archive.

import ./query { Query }
import ./ranking { Prospect }
import ./sample { Sample }
import ./sizing { ArchiveSize, Count, archive_size }
import ./terms { Terms }

pub data Source {
  terms: Terms,
  is_available: Bool = true,
  stated_size: Count? = none,
  sample: Sample,
}

pub fn Source.size(self) -> ArchiveSize {
  archive_size(@sample.overlaps, @sample.size(), @stated_size)
}

pub fn Source.prospect(self, name: Str, query: Query) -> Prospect {
  claim result.source == name and @is_described_by(result)

  Prospect(name, @terms, @is_available, @size(), @sample.hits(query), @sample.size())
}

pub spec fn Source.is_described_by(self, prospect: Prospect) -> Bool {
  prospect.terms == @terms
    and prospect.is_available == @is_available
    and prospect.size == @size()
    and match prospect.forecast {
      :unknown => @sample.size() == 0
      :estimated(estimate) => estimate.sampled == @sample.size() > 0
    }
}
