import /tests/helpers { requests_text }
import ./sizing { ArchiveSize }
import ./terms { Terms }

const metered = Terms { cost_per_query: 10, cost_per_result: 1 }

fn sampled(name: Str, hits: Size, documents: Count, is_available: Bool = true) -> Prospect {
  Prospect(name, metered, is_available, :about(documents), hits, sampled: 100)
}

fn unsampled(name: Str, size: ArchiveSize = :unknown) -> Prospect {
  Prospect(name, metered, true, size, hits: 0, sampled: 0)
}

fn asked(ranked: [Prospect], budget: Count, max_sources: Count = 99) -> Text {
  requests_text(choose(ranked, budget, max_sources))
}

expect asked([], 100) == ""

test "each request says what it costs" {
  expect choose([sampled("a", 6, 10_000), sampled("b", 3, 10_000)], 90, 99) == [
    Request { source: "a", results: 50, cost: 60 },
    Request { source: "b", results: 20, cost: 30 },
  ]
}

test "an unavailable source takes neither budget nor a place" {
  ranked = [sampled("down", 90, 10_000, is_available: false), sampled("up", 3, 10_000)]
  expect asked(ranked, 50, max_sources: 1) == "up=40"
}

test "a source isn't asked for more than it probably holds, or than it will return" {
  ranked = [sampled("a", 50, 10_000), sampled("b", 3, 400), unsampled("c", :stated(7))]
  expect asked(ranked, 9000) == "a=100 b=12 c=7"
}

test "only the best few sources are asked" {
  ranked = [sampled("a", 3, 400), sampled("b", 2, 400), sampled("c", 1, 400)]
  expect asked(ranked, 9000, max_sources: 2) == "a=12 b=8"
  expect asked(ranked, 9000, max_sources: 0) == ""
}

test "an unknown source gets a typical source's share, and one with no hits gets none" {
  ranked = [sampled("rich", 6, 10_000), unsampled("new"), sampled("barren", 0, 10_000)]
  expect asked(ranked, 90) == "rich=50 new=20"
  expect asked(ranked, 9000) == "rich=100 new=100"
}

test "when no sample has a hit, the unknown and the largest sources share the budget" {
  ranked = [unsampled("new"), sampled("large", 0, 10_000), sampled("small", 0, 200)]
  expect asked(ranked, 11) == "new=1"
  expect asked(ranked, 24) == "new=2 large=2"
  expect asked(ranked, 52) == "new=10 large=10 small=2"
}

test "when no sample has a hit, cheaper sources don't crowd out an unknown one" {
  costly = Prospect("new", Terms { cost_per_query: 22 }, true, :unknown, hits: 0, sampled: 0)
  expect asked([costly, sampled("a", 0, 500)], 22) == "new=100"
  expect asked([costly, sampled("a", 0, 500), sampled("b", 0, 500)], 22) == "new=100"
  expect asked([costly, sampled("a", 0, 500), sampled("b", 0, 500)], 33) == "new=100 a=1"
}

test "every unknown source that fits is asked before any whose sample has no hits" {
  unknown = [30, 40, 20].map(
    cost => Prospect("new{cost}", Terms { cost_per_query: cost }, true, :unknown, 0, sampled: 0)
  )

  expect asked(unknown + [sampled("a", 0, 500)], 61) == "new30=100 new20=100 a=1"
}

test "hits in a source that can't be asked don't keep the others from being tried" {
  ranked = [sampled("down", 9, 10_000, is_available: false), sampled("barren", 0, 500)]
  expect asked(ranked, 50) == "barren=5"
}
