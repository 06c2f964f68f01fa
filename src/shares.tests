fn bid(weight: PositiveCount, per_query: Count, per_result: Count, most: Count = 1000) -> Bid {
  Bid { terms: Terms { cost_per_query: per_query, cost_per_result: per_result }, weight, most }
}

expect divide([], 100).is_empty()

test "the budget is divided in proportion to the weights" {
  expect divide([bid(600, 0, 1), bid(300, 0, 1), bid(100, 0, 1)], 50) == [30, 15, 5]
}

test "a source whose share wouldn't cover its cost per query isn't asked" {
  expect divide([bid(600, 10, 1), bid(300, 10, 1), bid(20, 10, 1)], 90) == [50, 20, 0]
}

test "what one source can't use goes to the others" {
  expect divide([bid(900, 0, 1, most: 5), bid(2, 0, 1), bid(1, 0, 1)], 50) == [5, 30, 15]
}

test "a source that's too costly doesn't hold up the rest" {
  expect divide([bid(9000, 51, 0), bid(1, 10, 1)], 50) == [0, 40]
}

test "cheap sources only crowd out the best one if they hold more between them" {
  expect divide([bid(5000, 20, 0, most: 30), bid(2700, 5, 1)], 20) == [30, 0]
  expect divide([bid(5000, 20, 0, most: 30), bid(2700, 5, 1), bid(2700, 5, 1)], 20) == [0, 5, 5]
}

test "a budget of nothing buys only what's free" {
  expect divide([bid(9, 1, 0), bid(9, 0, 1), bid(1, 0, 0, most: 7)], 0) == [0, 0, 7]
}

test "the largest numbers neither overflow nor take long" {
  top = Int.max_value()
  expect divide([bid(top, top, top, top), bid(top, top, 0, top)], top) == [0, top]

  results = divide([bid(3, 0, 1, top), bid(1, 0, 1, top)], top)
  expect results[0] == top - results[1]
  expect 2.9 < F64(results[0]) / F64(results[1]) < 3.1
}

type Small = Int where 0 <= it <= 12
type SmallWeight = Int where 1 <= it <= 30

fn plain_cost(bid: Bid, results: Int) -> Int {
  if results == 0 {
    0
  } else {
    bid.terms.cost_per_query + bid.terms.cost_per_result * results
  }
}

// Buys one result at a time, looking at every bid for each.
fn buy_one_by_one(bids: [Bid], budget: Int, take start: List<Int>) -> List<Int> {
  var results = start
  loop {
    spent = List.filled_by(bids.size, at => plain_cost(bids[at], results[at]))
    next_costs = List.filled_by(bids.size, at => plain_cost(bids[at], results[at] + 1))
    possible = List
      .filled_by(bids.size, at => at)
      .filter(
        at => results[at] < bids[at].most and spent.sum() - spent[at] + next_costs[at] <= budget
      )

    best = possible.min_by(at => F64(next_costs[at]) / F64(bids[at].weight)) else return results
    results[best] += 1
  }
}

fn plain_divide(bids: [Bid], budget: Int) -> List<Int> {
  var start = List.filled(bids.size, 0)
  results = buy_one_by_one(bids, budget, start)
  best = bids.first() else return results
  funded = List.filled_by(bids.size, at => if results[at] > 0 { bids[at].weight } else { 0 })
  could_be_asked = best.most > 0 and plain_cost(best, 1) <= budget
  if results[0] > 0 or not could_be_asked or funded.sum() > best.weight { return results }

  start[0] = 1
  buy_one_by_one(bids, budget, start)
}

test "it agrees with buying one result at a time" (
  rows: List<(SmallWeight, Small, Small, Small)>,
  budget: u8,
) {
  bids =
    rows.map(((weight, per_query, per_result, most)) => bid(weight, per_query, per_result, most))
  expect divide(bids, budget).map(results => Int(results)) == plain_divide(bids, budget)
}

test "on the same terms, the heavier bid never gets less" (
  a: PositiveCount,
  b: PositiveCount,
  other: Bid,
  terms: Terms,
  most: Count,
  budget: Count,
) {
  heavier = Bid { terms, weight: max(a, b), most }
  results = divide([heavier, other, Bid { ..heavier, weight: min(a, b) }], budget)
  expect results[0] >= results[2]
}
