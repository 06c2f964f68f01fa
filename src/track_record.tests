import random

// In a sample of 100 from 10,000 documents, each hit stands for 100 answers.
fn with_hits(hits: Size) -> Estimate { Estimate { hits, sampled: 100, answers: hits * 100 } }

fn TrackRecord.see(edit self, queries: Str, hits: Size, outcome: Outcome) {
  for text in queries.words() { @add(Query(text), with_hits(hits), 10_000, outcome) }
}

test "a prediction is too high if under a third of it was found, allowing for luck" {
  // Of 9 hits, 6 may be luck.
  expect was_too_high(with_hits(9), 10_000, :total(99)) == true
  expect was_too_high(with_hits(9), 10_000, :total(100)) == false
  expect was_too_high(with_hits(1), 10_000, :total(0)) == true
  expect was_too_high(with_hits(1), 10_000, :total(1)) == false
  expect was_too_high(with_hits(0), 10_000, :total(0)) is none
}

test "luck's limit is exact for the largest archive" {
  top = Int.max_value()
  estimate = Estimate { hits: 2, sampled: 2, answers: top }
  expect was_too_high(estimate, top, :total(top / 30)) == true
  expect was_too_high(estimate, top, :total(top / 30 + 1)) == false
}

test "a page is only judged by what was requested" {
  expect was_too_high(with_hits(50), 10_000, :page(9, 3)) == false
  expect was_too_high(with_hits(50), 10_000, :page(9, 2)) == true
  expect was_too_high(with_hits(50), 10_000, :page(0, 0)) is none
  expect was_too_low(with_hits(0), 10_000, :page(900, 900)) is none
  expect was_too_low(with_hits(0), 10_000, :page(1000, 901)) == true
}

test "a prediction is too low if over three times it was found, allowing for luck" {
  // A sample with no hits may have missed 3.
  expect was_too_low(with_hits(0), 10_000, :total(901)) == true
  expect was_too_low(with_hits(0), 10_000, :total(900)) == false
  expect was_too_low(with_hits(100), 10_000, :total(Int.max_value())) == true
}

test "three wrong queries of the last five make a sample misleading, and it can recover" {
  var record = TrackRecord {}
  record.see("a b", 5, :total(0))
  record.see("c d", 5, :total(500))
  expect record.bias() is none
  record.see("e", 5, :total(0))
  expect record.bias() == :overstates
  record.see("f", 5, :total(500))
  expect record.bias() is none
}

test "one query counts once, however often it's reported" {
  var record = TrackRecord {}
  record.see("a A a b B", 5, :total(0))
  expect record.bias() is none
}

test "outcomes that couldn't reveal an error don't clear it" {
  var record = TrackRecord {}
  record.see("a b c", 0, :total(5000))
  record.see("d e f g h", 5, :page(10, 10))
  expect record.bias() == :understates
  record.see("i j k", 5, :page(10, 0))
  expect record.bias() == :both
}

test "a truly random sample is never called misleading, over topics both rare and common" {
  var rng = random.new(1), record = TrackRecord {}
  for topic in 0..3000 {
    total = 1 + rng.below(1 << rng.between(0, 12))
    hits = List.filled_by(100, _ => rng.below(10_000)).count(document => document < total)
    record.see("topic{topic}", hits, :total(total))
    expect record.bias() is none
  }
}

fn first_version_hash(query: Query) -> u64 {
  fnv.hash_64("{query.matching} {query.words.join(" ")}")
}

fn draw_query(edit rng: random.Rng) -> Query {
  Query(["ash", "elm", "ash elm"][rng.below(3)], Matching.all[rng.below(2)]) catch _ {
    panic("it has a word")
  }
}

// The first version kept the two matchings apart. A later one may then have marked a total's error.
fn draw_old_checks(edit rng: random.Rng, may_have_a_total: Bool) -> List<Check> {
  var drawn = List.filled_by(rng.below(9), _ => Check {
    query_hash: first_version_hash(draw_query(edit rng)),
    was_wrong: rng.below(3) > 0,
  })

  if may_have_a_total and rng.below(2) == 0 {
    drawn.push(Check {
      query_hash: hash_of(draw_query(edit rng)),
      was_wrong: true,
      outlasts_pages: true,
    })
  }

  var checks = List<Check>()
  for latest in drawn {
    checks.retain(check => check.query_hash != latest.query_hash)
    checks.push(latest)
  }

  copy checks.last_items(5)
}

// Gives all of the checks for this query the hash that they'd have today.
fn rehashed(checks: [Check], query: Query) -> List<Check> {
  matchings = Matching.all.filter(each => query.words.size == 1 or each == query.matching)
  hashes = matchings.map(each => fnv.hash_64("{each} {query.words.join(" ")}"))
  checks.map(check => if hashes.has(check.query_hash) {
    Check { ..check, query_hash: hash_of(query) }
  } else {
    check
  })
}

fn as_saved_today(checks: [Check], query: Query) -> List<Check> {
  var kept = List<Check>()
  for latest in rehashed(checks, query) {
    kept.retain(check => check.query_hash != latest.query_hash)
    kept.push(latest)
  }

  kept
}

test "a report has the same effect whichever version saved its query's earlier ones" (seed: Int) {
  var rng = random.new(seed)
  saved = TrackRecord {
    too_high: draw_old_checks(edit rng, may_have_a_total: true),
    too_low: draw_old_checks(edit rng, may_have_a_total: false),
  }

  outcomes: List<Outcome> = [
    :total(0),
    :total(900),
    :total(9000),
    :page(0, 0),
    :page(20, 0),
    :page(20, 20),
  ]
  for outcome in outcomes {
    query = draw_query(edit rng)
    estimate = with_hits(9 * rng.below(2))
    var upgraded = copy saved
    var modern = TrackRecord {
      too_high: as_saved_today(saved.too_high, query),
      too_low: as_saved_today(saved.too_low, query),
    }

    upgraded.add(query, estimate, 10_000, outcome)
    modern.add(query, estimate, 10_000, outcome)
    expect rehashed(upgraded.too_high, query) == modern.too_high
    expect rehashed(upgraded.too_low, query) == modern.too_low
  }
}
