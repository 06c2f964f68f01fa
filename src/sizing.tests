import random

expect archive_size(Overlaps {}, 0, none) == :unknown
expect archive_size(Overlaps {}, 0, 5000) == :stated(5000)

test "one sample only shows that the archive is at least that large" {
  var overlaps = Overlaps {}
  overlaps.record(seen_before: 0, sample_size: 100, repeats: 0)
  expect archive_size(overlaps, 100, none) == :at_least(100)
}

test "the less that two samples of 100 overlap, the larger the archive" {
  (repeats, size) = each(
    (100, ArchiveSize.about(100)),
    (49, ArchiveSize.about(200)),
    (9, ArchiveSize.about(1000)),
    (0, ArchiveSize.at_least(10_000)),
  )

  var overlaps = Overlaps {}
  overlaps.record(seen_before: 100, sample_size: 100, repeats)
  expect archive_size(overlaps, 200 - repeats, none) == size
}

test "a stated size wins, unless more documents than that have been seen" {
  overlaps = Overlaps { pairs: 10_000, repeats: 9 }
  expect archive_size(overlaps, 191, 400) == :stated(400)
  expect archive_size(overlaps, 191, 190) == :at_least(191)
}

fn estimate_by_sampling(true_size: Size, seed: Int) -> Int {
  var rng = random.new(seed), overlaps = Overlaps {}, seen = Set<Int>()
  for _ in 0..5 {
    var sample = Set<Int>()
    while sample.size < 200 { sample.add(rng.below(true_size)) }
    overlaps.record(seen.size, sample.size, sample.count(id => seen.has(id)))
    seen.add_all(sample)
  }

  archive_size(overlaps, seen.size, none).documents() else panic("it was sampled")
}

test "five random samples of 200 find the true size, to within 5% on average" {
  true_size = each(300, 2000, 10_000)
  estimates = List.filled_by(40, seed => estimate_by_sampling(true_size, seed))
  expect (estimates.sum() / 40 - true_size).abs() <= true_size / 20
  expect estimates.all(estimate => true_size / 2 < estimate < true_size * 2)
}
