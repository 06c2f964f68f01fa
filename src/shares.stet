// Divides a budget among sources in proportion to their weights.
//
// This is the D'Hondt method of sharing out seats, applied to cost. The next result is always
// bought from the source that would then have the most weight for each unit spent on it. So a
// source isn't asked until its share covers its cost per query, and what one can't use goes to the
// others.

import ./sizing { Count }
import ./terms { PositiveCount, Terms }

// `most` is the most results that are worth asking for.
pub data Bid { terms: Terms, weight: PositiveCount, most: Count }

// A bid's place in the queue. `cost` is what its request would cost with one more result.
data Turn { at: Size, weight: PositiveCount, cost: Count }

// A request grows by a 64th at a time, so that a huge one takes thousands of turns and not
// billions. The first 64 results are bought one by one.
const growth_divisor = 64

// Returns how many results to request for each bid. The best bid comes first, and a tie goes to the
// earlier one.
pub fn divide(bids: [Bid], budget: Count) -> List<Count> {
  claim is_full_division(bids, budget, result)

  // Buying what's cheapest for its weight can leave too little for the best source. That's only
  // right if the others hold more between them.
  results = share_out(bids, budget, favors_first: false)
  if bids.is_empty() or results[0] > 0 { return results }

  var funded_weight = i128(0)
  for at, bid in bids {
    if results[at] > 0 { funded_weight += i128(bid.weight) }
  }

  if funded_weight > bids[0].weight { results } else { share_out(bids, budget, favors_first: true) }
}

fn share_out(bids: [Bid], budget: Count, favors_first: Bool) -> List<Count> {
  claim is_full_division(bids, budget, result)

  var results = List<Count>.filled(bids.size, 0), left = budget, queue = Heap<Turn>()
  for at, bid in bids {
    invariant every i in 0..at {
      if could_grow(bids[i], 0, left) { is_queued(queue.items(), i) }
    }

    if next_turn(at, bid, 0, left) is some(turn) {
      queue.push(
        if favors_first and at == 0 { Turn { ..turn, cost: 0 } } else { turn },
        goes_before,
      )
    }
  }

  while queue.pop(goes_before) is some(turn) {
    invariant total_cost(bids, results) + left == budget
    invariant every i in 0..bids.size { results[i] <= bids[i].most }
    invariant every i in 0..bids.size {
      if could_grow(bids[i], results[i], left) { is_queued(queue.items(), i) }
    }

    bid = bids[turn.at]
    before = results[turn.at]
    after = grown(bid, before, left)
    left -= Int(bid.terms.cost(after) - bid.terms.cost(before))
    proof cost_of_change(bids, results, turn.at, after)
    results[turn.at] = after
    if next_turn(turn.at, bid, after, left) is some(next) { queue.push(next, goes_before) }
  }

  results
}

// Returns none if the bid has all that it wants, or if `left` can't pay for another result.
fn next_turn(at: Size, bid: Bid, results: Count, left: Count) -> Turn? {
  if results >= bid.most { return none }
  cost = bid.terms.cost(results + 1)
  if cost - bid.terms.cost(results) > left { return none }
  Turn { at, weight: bid.weight, cost: Int(cost) }
}

// Returns the size of a request after its turn, which is unchanged if others have spent too much
// since it joined the queue.
fn grown(bid: Bid, results: Count, left: Count) -> Count {
  Terms { cost_per_query, cost_per_result, .. } = bid.terms
  for_results = if results == 0 { left - cost_per_query } else { left }
  if for_results < 0 { return results }
  if cost_per_result == 0 { return bid.most }
  results
    + min(min(results / growth_divisor + 1, bid.most - results), for_results / cost_per_result)
}

// Compares weight / cost exactly. A free request goes before any that isn't.
fn goes_before(a: Turn, b: Turn) -> Bool {
  for_a = i128(a.weight) * i128(b.cost)
  for_b = i128(b.weight) * i128(a.cost)
  for_a > for_b or (for_a == for_b and a.at < b.at)
}

// The results fit the budget, no bid gets more than it wants, and what's left over couldn't buy
// anything that's wanted.
pub spec fn is_full_division(bids: [Bid], budget: Int, results: [Count]) -> Bool {
  left = budget - total_cost(bids, results)
  results.size == bids.size and left >= 0 and every at, bid in bids {
    results[at] <= bid.most and not could_grow(bid, results[at], left)
  }
}

pub spec fn total_cost(bids: [Bid], results: [Count]) -> Int {
  range_list(0, min(bids.size, results.size)).sum(at => bids[at].terms.charge(results[at]))
}

pub spec fn could_grow(bid: Bid, results: Int, left: Int) -> Bool {
  results < bid.most and bid.terms.charge(results + 1) - bid.terms.charge(results) <= left
}

spec fn is_queued(turns: [Turn], at: Int) -> Bool { turns.count(turn => turn.at == at) > 0 }

proof fn cost_of_change(bids: [Bid], results: [Count], at: Int, after: Count) {
  require 0 <= at < bids.size == results.size

  spec changed = results.with_item_at(at, after)
  claim total_cost(bids, changed) - bids[at].terms.charge(after)
    == total_cost(bids, results) - bids[at].terms.charge(results[at])

  sum_differs_at(
    range_list(0, bids.size),
    at,
    i => bids[i].terms.charge(changed[i]),
    i => bids[i].terms.charge(results[i]),
  )
}
