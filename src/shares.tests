import /tests/plain_shares

fn bid(weight: PositiveCount, per_query: Count, per_result: Count, most: Count = 1000) -> Bid {
  Bid { terms: Terms { cost_per_query: per_query, cost_per_result: per_result }, weight, most }
}

expect divide([], 100).is_empty()

test "the budget is divided in proportion to the weights" {
  expect divide([bid(600, 0, 1), bid(300, 0, 1), bid(100, 0, 1)], 50) == [30, 15, 5]
}

test "a source whose share wouldn't cover its cost per query isn't asked" {
  expect divide([bid(600, 10, 1), bid(300, 10, 1), bid(20, 10, 1)], 90) == [50, 20, 0]
}

test "what one source can't use goes to the others" {
  expect divide([bid(900, 0, 1, most: 5), bid(2, 0, 1), bid(1, 0, 1)], 50) == [5, 30, 15]
}

test "a source that's too costly doesn't hold up the rest" {
  expect divide([bid(9000, 51, 0), bid(1, 10, 1)], 50) == [0, 40]
}

test "cheap sources only crowd out the best one if they hold more between them" {
  expect divide([bid(5000, 20, 0, most: 30), bid(2700, 5, 1)], 20) == [30, 0]
  expect divide([bid(5000, 20, 0, most: 30), bid(2700, 5, 1), bid(2700, 5, 1)], 20) == [0, 5, 5]
}

test "a budget of nothing buys only what's free" {
  expect divide([bid(9, 1, 0), bid(9, 0, 1), bid(1, 0, 0, most: 7)], 0) == [0, 0, 7]
}

test "the largest numbers neither overflow nor take long" {
  top = Int.max_value()
  expect divide([bid(top, top, top, top), bid(top, top, 0, top)], top) == [0, top]

  results = divide([bid(3, 0, 1, top), bid(1, 0, 1, top)], top)
  expect results[0] == top - results[1]
  expect 2.9 < F64(results[0]) / F64(results[1]) < 3.1
}

test "a place that's passed on is paid for without overflow" {
  top = Int.max_value()
  costly = bid(top, top - 9, 0)
  expect allot([costly, costly, bid(1, top, top), bid(1, 1, 2, top), bid(1, 0, 0)], top, 2, 0)
    == [1000, 0, 0, 4]
}

type Small = Int where 0 <= it <= 12
type SmallWeight = Int where 1 <= it <= 30

test "it agrees with buying one result at a time" (
  rows: List<(SmallWeight, Small, Small, Small)>,
  budget: u8,
  favored: Small,
) {
  bids =
    rows.map(((weight, per_query, per_result, most)) => bid(weight, per_query, per_result, most))
  expect divide(bids, budget).map(results => Int(results)) == plain_shares.divide(bids, budget, 0)
  expect divide(bids, budget, favored).map(results => Int(results))
    == plain_shares.divide(bids, budget, favored)
}

test "on the same terms, the heavier bid never gets less" (
  a: PositiveCount,
  b: PositiveCount,
  other: Bid,
  terms: Terms,
  most: Count,
  budget: Count,
) {
  heavier = Bid { terms, weight: max(a, b), most }
  results = divide([heavier, other, Bid { ..heavier, weight: min(a, b) }], budget)
  expect results[0] >= results[2]
}
