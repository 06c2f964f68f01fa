// Why `share_out` and `allot` keep their claims. Nothing here runs.

part of shares

// Each bid has at most one turn, which has its weight and its next cost.
spec fn is_up_to_date(turns: [Turn], bids: [Bid], results: [Count], favored: Size) -> Bool {
  turns.all_distinct(turn => turn.at)
    and every turn in turns { is_current(turn, bids, results, favored) }
}

spec fn is_current(turn: Turn, bids: [Bid], results: [Count], favored: Size) -> Bool {
  if turn.at >= min(bids.size, results.size) { return false }
  is_favored = turn.at < favored and results[turn.at] == 0
  turn.weight == bids[turn.at].weight
    and turn.cost == if is_favored { 0 } else { bids[turn.at].terms.charge(results[turn.at] + 1) }
}

spec fn is_queued(turns: [Turn], at: Int) -> Bool { turns.count(turn => turn.at == at) > 0 }

proof fn one_more_is_queued(others: [Turn], turn: Turn, turns: [Turn]) {
  require is_permutation(others + [turn], turns)

  claim every at: Int {
    is_queued(turns, at) == (at == turn.at or is_queued(others, at))
  }
}

proof fn cost_of_change(bids: [Bid], results: [Count], at: Int, after: Count) {
  require 0 <= at < bids.size == results.size

  spec changed = results.with_item_at(at, after)
  claim total_cost(bids, changed) - bids[at].terms.charge(after)
    == total_cost(bids, results) - bids[at].terms.charge(results[at])
  claim bids[at].terms.charge(after) <= total_cost(bids, changed)

  sum_differs_at(
    range_list(0, bids.size),
    at,
    i => bids[i].terms.charge(changed[i]),
    i => bids[i].terms.charge(results[i]),
  )
}

proof fn rest_after_change(bids: [Bid], results: [Count], at: Int, after: Count, favored: Size) {
  require 0 <= at < bids.size == results.size

  spec changed = results.with_item_at(at, after)
  spec extra = bids[at].terms.charge(after) - bids[at].terms.charge(results[at])
  claim spent_on_the_rest(bids, changed, favored)
    == spent_on_the_rest(bids, results, favored) + if at < favored { 0 } else { extra }

  sum_differs_at(
    range_list(0, bids.size),
    at,
    i => if i < favored { 0 } else { bids[i].terms.charge(changed[i]) },
    i => if i < favored { 0 } else { bids[i].terms.charge(results[i]) },
  )
}

proof fn turns_are_ordered(turns: [Turn]) { claim is_strict_weak_order(turns, goes_before) }

// Taking a turn leaves the others up to date.
proof fn others_stay_current(
  turns: [Turn],
  turn: Turn,
  others: [Turn],
  bids: [Bid],
  results: [Count],
  after: Count,
  favored: Size,
) {
  require is_up_to_date(turns, bids, results, favored), is_permutation(others + [turn], turns)
  require turn.at < results.size

  claim every other in others { other.at != turn.at }
  claim is_up_to_date(others, bids, results.with_item_at(turn.at, after), favored)
}

// While a favored bid could be met but has nothing, only it or an earlier one can have the turn.
proof fn favored_go_first(
  turns: [Turn],
  turn: Turn,
  bids: [Bid],
  results: [Count],
  left: Count,
  favored: Size,
) {
  require is_up_to_date(turns, bids, results, favored), bids.size == results.size
  require is_minimum(turn, turns, goes_before)
  require every i in 0..bids.size {
    if could_grow(bids[i], results[i], left) { is_queued(turns, i) }
  }

  claim every i in 0..min(favored, bids.size) {
    if results[i] == 0 and could_grow(bids[i], 0, left) { turn.at <= i }
  }
}

// If a better bid would fall behind this turn's, then its own turn would have come first.
proof fn first_turn_is_fair(
  turns: [Turn],
  turn: Turn,
  bids: [Bid],
  results: [Count],
  left: Count,
  after: Count,
  favored: Size,
) {
  require respects_order(bids, results), is_up_to_date(turns, bids, results, favored)
  require is_current(turn, bids, results, favored), is_minimum(turn, turns, goes_before)
  require every i in 0..bids.size {
    if could_grow(bids[i], results[i], left) { is_queued(turns, i) }
  }

  require every i in 0..bids.size { is_all_or_nothing_if_free(bids[i], results[i]) }
  require is_one_step(bids[turn.at], results[turn.at], after, left)

  spec j = turn.at
  claim respects_order(bids, results.with_item_at(j, after))

  // A better bid that's waiting has a dearer turn, or has a result while this one gets its first.
  prove every i in 0..j {
    if bids[i].weight >= bids[j].weight and results[i] < bids[i].most {
      keeps_up(bids[i].terms, results[i], bids[j].terms, after)
    }
  } by {
    // The better bid's turn didn't come first, though it has as much weight.
    if turns.first_where(other => other.at == i) is some(other) { prove other.cost > turn.cost }

    step_keeps_up(bids[i], results[i], bids[j], results[j], after, left)
  }
}

proof fn step_keeps_up(
  bid: Bid,
  results: Count,
  worse: Bid,
  before: Count,
  after: Count,
  left: Count,
) {
  require keeps_up(bid.terms, results, worse.terms, before), is_one_step(worse, before, after, left)
  require results < bid.most, is_all_or_nothing_if_free(bid, results)
  require if could_grow(bid, results, left) {
    bid.terms.charge(results + 1) > worse.terms.charge(before + 1) or (results > 0 and before == 0)
  }

  claim keeps_up(bid.terms, results, worse.terms, after)
}

spec fn is_all_or_nothing_if_free(bid: Bid, results: Int) -> Bool {
  if bid.terms.cost_per_result == 0 { results == 0 or results == bid.most }
}

spec fn is_one_step(bid: Bid, before: Int, after: Int, left: Int) -> Bool {
  after == before
    or (could_grow(bid, before, left)
      and after > before
      and (bid.terms.cost_per_result == 0 or after <= before + before / 64 + 1))
}

spec fn still_wanted(bids: [Bid], results: [Count]) -> Int {
  range_list(0, min(bids.size, results.size)).sum(at => max(bids[at].most - results[at], 0))
}

proof fn wanted_after_change(bids: [Bid], results: [Count], at: Int, after: Count) {
  require 0 <= at < bids.size == results.size, results[at] <= after <= bids[at].most

  spec changed = results.with_item_at(at, after)
  claim 0 <= still_wanted(bids, changed) == still_wanted(bids, results) - (after - results[at])

  sum_differs_at(
    range_list(0, bids.size),
    at,
    i => max(bids[i].most - changed[i], 0),
    i => max(bids[i].most - results[i], 0),
  )
}

// A bid that buys all that it can with what the others left takes nothing from them.
proof fn place_is_passed_on(
  bids: [Bid],
  budget: Count,
  results: [Count],
  favored: Size,
  next: Bid,
  count: Count,
) {
  spec left = budget - total_cost(bids, results) - next.terms.charge(count)

  require is_full_division(bids, budget, results), respects_order(bids, results)
  require serves_the_favored(bids, budget, results, favored)
  require count <= next.most, left >= 0, not could_grow(next, count, left)

  claim total_cost(bids + [next], results + [count]) == budget - left
  claim is_full_division(bids + [next], budget, results + [count])
  claim respects_order(bids + [next], results + [count])
  claim serves_the_favored(bids + [next], budget, results + [count], favored)

  prove spent_on_the_rest(bids + [next], results + [count], favored)
    == spent_on_the_rest(bids, results, favored)
      + if bids.size < favored { 0 } else { next.terms.charge(count) }
}
