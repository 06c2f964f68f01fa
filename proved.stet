// Laws about several calls. This file is only here for its proofs, and users can't import it.

import ./src/query { Query }
import ./src/sizing { Count }
import ./src/source { Source }

// A page that shows no more than a total did never clears that total's overstatement, or changes
// its age. `later` is the source at any time when it still remembers that error, and has the same
// samples and size. All that the page removes is an earlier check that the first version saved for
// the same word.
pub fn report_total_then_page(
  take source: Source,
  edit later: Source,
  query: Query,
  total: Count,
  requested: Count,
  good: Count,
) -> Bool {
  require good <= total
  proved require identical(later.sample, source.sample) and later.stated_size == source.stated_size

  claim result

  source.report("name", query, :total(total))
  errors = copy later.track_record.too_high
  is_remembered = source.sample.hits(query) > 0
    and source.track_record.too_high.last() is some(check)
    and check.was_wrong
    and errors.has(check)
  later.report("name", query, :page(requested, good))
  not is_remembered
    or later.track_record.too_high == errors.filter(each => not each.was_kept_apart_from(query))
}
