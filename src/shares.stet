// Divides a budget among sources in proportion to their weights.
//
// This is the D'Hondt method of sharing out seats, applied to cost. The next result is always
// bought from the source that would then have the most weight for each unit spent on it. So a
// source isn't asked until its share covers its cost per query, and what one can't use goes to the
// others.

part shares_proofs

import ./sizing { Count }
import ./terms { PositiveCount, Terms }

// `most` is the most results that are worth asking for.
pub data Bid { terms: Terms, weight: PositiveCount, most: Count }

// A bid's place in the queue. `cost` is what its request would cost with one more result.
data Turn { at: Size, weight: PositiveCount, cost: Count }

// A request grows by a 64th at a time, so that a huge one takes thousands of turns and not
// billions. The first 64 results are bought one by one.
const growth_divisor = 64

// Like `divide`, but at most `places` bids get anything. The budget is divided among the first
// ones. A place that they don't use goes to the next bid that what's left can pay for. The result
// ends with the last bid that had a place.
pub fn allot(bids: [Bid], budget: Count, places: Count, favored: Size) -> List<Count> {
  claim keeps_to_places(bids, places, result)
  claim is_full_division(bids[..result.size], budget, result)
  claim respects_order(bids[..result.size], result)
  claim serves_the_favored(bids[..result.size], budget, result, favored)
  claim if places > 0 and bids.first() is some(best) and could_grow(best, 0, budget) {
    result[0] > 0 or weight_funded(bids[..min(places, bids.size)], result) > best.weight
  }

  // If all of the first bids are favored, none of them has to go ahead of the others.
  first = bids.first_items(places)
  var results = divide(first, budget, if favored < first.size { favored } else { 0 })
  spec divided = results
  var left = budget, free = places
  for at, count in results {
    invariant left == budget - total_cost(bids, results[..at])
    invariant free == places - places_used(results[..at])

    left -= Int(bids[at].terms.cost(count))
    if count > 0 { free -= 1 }
  }

  while free > 0 and results.size < bids.size {
    decreases bids.size - results.size
    invariant first.size <= results.size <= bids.size
    invariant left == budget - total_cost(bids[..results.size], results)
    invariant free == places - places_used(results)
    invariant free > 0 or results.last() != 0
    invariant is_full_division(bids[..results.size], budget, results)
    invariant respects_order(bids[..results.size], results)
    invariant serves_the_favored(bids[..results.size], budget, results, favored)
    invariant results[..first.size] == divided

    bid = bids[results.size]
    count = most_affordable(bid, left)
    proof place_is_passed_on(bids[..results.size], budget, results, favored, bid, count)
    prove bids[..results.size] + [bid] == bids[..results.size + 1]
    results.push(count)
    left -= Int(bid.terms.cost(count))
    if count > 0 { free -= 1 }
  }

  results
}

// As many results as the bid wants and `left` can pay for.
pub fn most_affordable(bid: Bid, left: Count) -> Count {
  claim result <= bid.most and bid.terms.charge(result) <= left
  claim not could_grow(bid, result, left - bid.terms.charge(result))

  Terms { cost_per_query, cost_per_result, .. } = bid.terms
  if left < cost_per_query { return 0 }
  if cost_per_result == 0 { return bid.most }
  min(bid.most, (left - cost_per_query) / cost_per_result)
}

// Returns how many results to request for each bid. The best bid comes first, and a tie goes to the
// earlier one. The first `favored` bids each get a result, if they can, before the rest get any.
pub fn divide(bids: [Bid], budget: Count, favored: Size = 0) -> List<Count> {
  claim is_full_division(bids, budget, result)
  claim respects_order(bids, result)
  claim serves_the_favored(bids, budget, result, favored)

  // The first bid is only left out if it can't be met, or if those that are met outweigh it.
  claim if bids.first() is some(best) and could_grow(best, 0, budget) {
    result[0] > 0 or weight_funded(bids, result) > best.weight
  }

  // Buying what's cheapest for its weight can leave too little for the best source. That's only
  // right if the others hold more between them.
  results = share_out(bids, budget, favored)
  if favored > 0 or bids.is_empty() or results[0] > 0 { return results }

  var funded_weight = i128(0)
  for at, bid in bids {
    if results[at] > 0 { funded_weight += i128(bid.weight) }
  }

  if funded_weight > bids[0].weight { results } else { share_out(bids, budget, favored: 1) }
}

fn share_out(bids: [Bid], budget: Count, favored: Size) -> List<Count> {
  claim is_full_division(bids, budget, result)
  claim respects_order(bids, result)
  claim serves_the_favored(bids, budget, result, favored)
  claim terminates
  claim if favored > 0 and bids.first() is some(best) and could_grow(best, 0, budget) {
    result[0] > 0
  }

  var results = List<Count>.filled(bids.size, 0), left = budget, queue = Heap<Turn>()
  for at, bid in bids {
    invariant is_heap(queue.items(), goes_before)
    invariant is_up_to_date(queue.items(), bids, results, favored)
    invariant every turn in queue.items() { turn.at < at }
    invariant every i in 0..at {
      if could_grow(bids[i], 0, left) { is_queued(queue.items(), i) }
    }

    if next_turn(at, bid, 0, left) is some(turn) {
      first = if at < favored { Turn { ..turn, cost: 0 } } else { turn }
      proof turns_are_ordered(queue.items() + [first])
      queue.push(first, goes_before)
    }
  }

  proof turns_are_ordered(queue.items())
  spec var turns = queue.items()
  while queue.pop(goes_before) is some(turn) {
    decreases still_wanted(bids, results) + queue.size
    invariant is_strict_weak_order(queue.items(), goes_before)
    invariant total_cost(bids, results) + left == budget
    invariant turns == queue.items() and is_heap(queue.items(), goes_before)
    invariant is_up_to_date(queue.items(), bids, results, favored)
    invariant every i in 0..bids.size { is_all_or_nothing_if_free(bids[i], results[i]) }
    invariant respects_order(bids, results)
    invariant if favored > 0 and bids.first() is some(best) and could_grow(best, 0, budget) {
      results[0] > 0 or left == budget
    }

    invariant spent_on_the_rest(bids, results, favored) == 0
      or serves_the_favored(bids, budget, results, favored)
    invariant every i in 0..bids.size { results[i] <= bids[i].most }
    invariant every i in 0..bids.size {
      if could_grow(bids[i], results[i], left) { is_queued(queue.items(), i) }
    }

    prove is_current(turn, bids, results, favored)
    bid = bids[turn.at]
    before = results[turn.at]
    after = grown(bid, before, left)
    proof first_turn_is_fair(turns, turn, bids, results, left, after, favored)
    proof favored_go_first(turns, turn, bids, results, left, favored)
    proof others_stay_current(turns, turn, queue.items(), bids, results, after, favored)
    proof one_more_is_queued(queue.items(), turn, turns)
    proof cost_of_change(bids, results, turn.at, after)
    proof rest_after_change(bids, results, turn.at, after, favored)
    proof wanted_after_change(bids, results, turn.at, after)
    left -= Int(bid.terms.cost(after) - bid.terms.cost(before))
    results[turn.at] = after
    prove bid.terms.charge(after) + left <= budget
    if next_turn(turn.at, bid, after, left) is some(next) {
      proof turns_are_ordered(queue.items() + [next])
      prove after > before
      spec others = queue.items()
      queue.push(next, goes_before)
      proof one_more_is_queued(others, next, queue.items())
    }

    proof turns_are_ordered(queue.items())
    spec turns = queue.items()
  }

  results
}

// Returns none if the bid has all that it wants, or if `left` can't pay for another result.
fn next_turn(at: Size, bid: Bid, results: Count, left: Count) -> Turn? {
  if results >= bid.most { return none }
  cost = bid.terms.cost(results + 1)
  if cost - bid.terms.cost(results) > left { return none }
  Turn { at, weight: bid.weight, cost: Int(cost) }
}

// Returns the size of a request after its turn, which is unchanged if others have spent too much
// since it joined the queue.
fn grown(bid: Bid, results: Count, left: Count) -> Count {
  Terms { cost_per_query, cost_per_result, .. } = bid.terms
  for_results = if results == 0 { left - cost_per_query } else { left }
  if for_results < 0 { return results }
  if cost_per_result == 0 { return bid.most }
  results
    + min(min(results / growth_divisor + 1, bid.most - results), for_results / cost_per_result)
}

// Compares weight / cost exactly. A free request goes before any that isn't.
fn goes_before(a: Turn, b: Turn) -> Bool {
  for_a = i128(a.weight) * i128(b.cost)
  for_b = i128(b.weight) * i128(a.cost)
  for_a > for_b or (for_a == for_b and a.at < b.at)
}

// The results fit the budget, no bid gets more than it wants, and what's left over couldn't buy
// anything that's wanted.
pub spec fn is_full_division(bids: [Bid], budget: Int, results: [Count]) -> Bool {
  left = budget - total_cost(bids, results)
  results.size == bids.size and left >= 0 and every at, bid in bids {
    results[at] <= bid.most and not could_grow(bid, results[at], left)
  }
}

pub spec fn total_cost(bids: [Bid], results: [Count]) -> Int {
  range_list(0, min(bids.size, results.size)).sum(at => bids[at].terms.charge(results[at]))
}

// The results go down to the bid that takes the last place, or to the end if a place is left free.
pub spec fn keeps_to_places(bids: [Bid], places: Int, results: [Count]) -> Bool {
  min(places, bids.size) <= results.size <= bids.size
    and if places_used(results) < places {
      results.size == bids.size
    } else {
      places_used(results) == places and results.last() != 0
    }
}

pub spec fn places_used(results: [Count]) -> Int { results.count(count => count > 0) }

pub spec fn could_grow(bid: Bid, results: Int, left: Int) -> Bool {
  results < bid.most and bid.terms.charge(results + 1) - bid.terms.charge(results) <= left
}

// Each bid is treated fairly beside every later one that's no heavier.
pub spec fn respects_order(bids: [Bid], results: [Count]) -> Bool {
  results.size == bids.size and every i in 0..bids.size {
    every j in i + 1..bids.size {
      if bids[i].weight >= bids[j].weight and results[i] < bids[i].most {
        keeps_up(bids[i].terms, results[i], bids[j].terms, results[j])
      }
    }
  }
}

// A source that wants more isn't passed over for a worse one whose first result costs as much. Nor
// does it get fewer results than one whose prices are both as high, beyond one step of growth.
pub spec fn keeps_up(terms: Terms, results: Int, worse_terms: Terms, worse_results: Int) -> Bool {
  is_no_dearer = terms.cost_per_query <= worse_terms.cost_per_query
    and terms.cost_per_result <= worse_terms.cost_per_result
  (if terms.charge(1) <= worse_terms.charge(1) and worse_results > 0 { results > 0 })
    and if is_no_dearer { worse_results <= results + results / 64 }
}

// A favored bid only gets nothing if it couldn't be met even with all that the rest were given.
pub spec fn serves_the_favored(bids: [Bid], budget: Int, results: [Count], favored: Int) -> Bool {
  spare = budget - total_cost(bids, results) + spent_on_the_rest(bids, results, favored)
  results.size == bids.size and every at in 0..min(favored, bids.size) {
    results[at] > 0 or not could_grow(bids[at], 0, spare)
  }
}

pub spec fn spent_on_the_rest(bids: [Bid], results: [Count], favored: Int) -> Int {
  range_list(0, min(bids.size, results.size))
    .sum(at => if at < favored { 0 } else { bids[at].terms.charge(results[at]) })
}

pub spec fn weight_funded(bids: [Bid], results: [Count]) -> Int {
  range_list(0, min(bids.size, results.size))
    .sum(at => if results[at] > 0 { bids[at].weight } else { 0 })
}
