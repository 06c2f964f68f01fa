// A slow, plain version of src/shares.stet, for requests of up to 64 results.

import /src/shares { Bid }
import /src/terms { Terms }

pub fn cost(terms: Terms, results: Int) -> Int {
  if results == 0 { 0 } else { terms.cost_per_query + terms.cost_per_result * results }
}

// Buys one result at a time, looking at every bid for each.
fn buy_one_by_one(bids: [Bid], budget: Int, take start: List<Int>) -> List<Int> {
  var results = start
  loop {
    spent = List.filled_by(bids.size, at => cost(bids[at].terms, results[at]))
    next_costs = List.filled_by(bids.size, at => cost(bids[at].terms, results[at] + 1))
    possible = List
      .filled_by(bids.size, at => at)
      .filter(
        at => results[at] < bids[at].most and spent.sum() - spent[at] + next_costs[at] <= budget
      )

    best = possible.min_by(at => F64(next_costs[at]) / F64(bids[at].weight)) else return results
    results[best] += 1
  }
}

pub fn divide(bids: [Bid], budget: Int, favored: Int) -> List<Int> {
  var start = List.filled(bids.size, 0), left = budget
  for at, bid in bids.first_items(favored) {
    if bid.most > 0 and cost(bid.terms, 1) <= left {
      start[at] = 1
      left -= cost(bid.terms, 1)
    }
  }

  results = buy_one_by_one(bids, budget, start)
  best = bids.first() else return results
  funded = List.filled_by(bids.size, at => if results[at] > 0 { bids[at].weight } else { 0 })
  could_be_asked = best.most > 0 and cost(best.terms, 1) <= budget
  if results[0] > 0 or not could_be_asked or funded.sum() > best.weight { return results }

  start[0] = 1
  buy_one_by_one(bids, budget, start)
}
