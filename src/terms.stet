// What an archive charges, and how much it returns at once.

import ./sizing { Count }

pub type PositiveCount = Int where it >= 1

// Costs are in whatever unit the budget is, such as cents or milliseconds. With the defaults, the
// budget is simply the number of archives to ask.
pub data Terms {
  cost_per_query: Count = 1,
  cost_per_result: Count = 0,
  max_results: PositiveCount = 100,
}

// An archive that's asked for no results isn't asked at all, and so costs nothing.
pub fn Terms.cost(self, results: Count) -> i128 {
  claim result == @charge(results)

  if results == 0 {
    0
  } else {
    i128(@cost_per_query) + i128(@cost_per_result) * i128(results)
  }
}

// A sample may take several queries, since each returns no more than `max_results` documents.
internal fn Terms.sample_cost(self, documents: PositiveCount) -> i128 {
  queries = documents.ceil_div(@max_results)
  i128(@cost_per_query) * i128(queries) + i128(@cost_per_result) * i128(documents)
}

// What the claims mean by the cost of a request.
pub spec fn Terms.charge(self, results: Int) -> Int {
  if results > 0 { @cost_per_query + results * @cost_per_result } else { 0 }
}
