// Cleans up after the package's first version. None of this changes a catalog that began later.
//
// That version hashed a word's :any_word reports apart from its :all_words ones, so one word could
// count twice. A hash doesn't give its word back, so the repeat can only be found when the word is
// reported again.

part of track_record

// Leaves each list with no more than one check for the query. A list `is_settled` if the report
// brings it a new check, or agrees with a total's error in it.
fn TrackRecord.drop_legacy_repeats(
  edit self,
  query: Query,
  query_hash: u64,
  is_high_settled: Bool,
  is_low_settled: Bool,
) {
  claim if is_high_settled and query_hash == hash_of(query) {
    @too_high == (old @too_high).filter(check => not check.was_kept_apart_from(query))
  }

  if query.words.size > 1 { return }
  legacy_hash = hash_with(query, :any_word)
  if legacy_hash == query_hash { return }
  drop_repeat(edit @too_high, query_hash, legacy_hash, is_high_settled)
  drop_repeat(edit @too_low, query_hash, legacy_hash, is_low_settled)
}

// The legacy check only stays if nothing later has been said of the query.
fn drop_repeat(edit checks: List<Check>, query_hash: u64, legacy_hash: u64, is_settled: Bool) {
  claim gains_at_most(checks, old checks, query_hash, may_gain: false)
  claim if is_settled {
    checks == (old checks).filter(check => check.query_hash != legacy_hash)
  }

  legacy_at = checks.find_last_where(check => check.query_hash == legacy_hash) else return
  is_outdated = is_settled or checks[legacy_at..].any(check => check.query_hash == query_hash)
  dropped = if is_outdated { legacy_hash } else { query_hash }
  checks.retain(check => check.query_hash != dropped)
}

// For claims: it's a check that the first version saved for this query's word, under the legacy
// hash.
pub fn Check.was_kept_apart_from(self, query: Query) -> Bool {
  query.words.size == 1
    and @query_hash == hash_with(query, :any_word)
    and @query_hash != hash_of(query)
}

// A query of one word isn't remembered under a different hash for each matching.
spec fn has_one_matching(checks: [Check], query: Query) -> Bool {
  all_words = hash_with(query, :all_words)
  any_word = hash_with(query, :any_word)
  if query.words.size == 1 and all_words != any_word {
    not checks.any(check => check.query_hash == all_words)
      or not checks.any(check => check.query_hash == any_word)
  }
}
