fn sampled(name: Str, hits: Size, documents: Count, terms: Terms = Terms {}) -> Prospect {
  Prospect(name, terms, true, :about(documents), hits, sampled: 100)
}

fn unsampled(name: Str, size: ArchiveSize = :unknown) -> Prospect {
  Prospect(name, Terms {}, true, size, hits: 0, sampled: 0)
}

fn order(take prospects: List<Prospect>) -> Text {
  rank(edit prospects)
  prospects.map(prospect => prospect.source).join(" ")
}

expect sampled("a", 3, 5000).forecast
  == :estimated(Estimate { hits: 3, sampled: 100, answers: 150 })

expect unsampled("a", :stated(5000)).forecast == :unknown
expect scale_up(1, 100, 101) == 2 and scale_up(0, 100, 101) == 0
expect scale_up(7, 7, Int.max_value()) == Int.max_value()
expect order([]) == ""

test "a few hits in a large archive beat many in a small one" {
  expect order([sampled("small", 50, 200), sampled("large", 2, 90_000)]) == "large small"
}

test "the larger archive is first even if neither sample has a hit" {
  expect order([sampled("small", 0, 200), sampled("large", 0, 900)]) == "large small"
}

test "a tie goes to the cheaper source, and then to the earlier one" {
  costly = sampled("costly", 5, 900, Terms { cost_per_query: 9 })
  expect order([costly, sampled("b", 5, 900), sampled("a", 5, 900)]) == "b a costly"
}

test "an unknown source ranks as an average one" {
  prospects = [sampled("poor", 1, 1000), unsampled("new"), sampled("rich", 9, 1000)]
  expect typical_answers(prospects) == 50
  expect order(prospects) == "rich new poor"
  expect order([unsampled("new"), sampled("only", 9, 1000)]) == "only new"
}

test "an unknown source isn't expected to have more answers than documents" {
  tiny = unsampled("tiny", :stated(5))
  expect order([tiny, sampled("poor", 1, 1000), sampled("rich", 9, 1000)]) == "rich poor tiny"
}

test "an unknown source is above any sample with no hits, even if it's said to be empty" {
  unknown = unsampled("new", each(ArchiveSize.unknown, ArchiveSize.stated(0)))
  expect order([sampled("huge", 0, 1_000_000), unknown]) == "new huge"
}
