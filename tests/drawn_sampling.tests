// Sampling plans for drawn portals, against a plain model.

import random
import scout { Catalog, Document, Query, SamplingReason, Terms }
import ./helpers { catalog_of }
import ./plain_catalog { Archive }
import ./plain_sampling

// Sizes come from short lists, so that ties are common. Some stated ones are below what's seen.
fn draw_archive_to_sample(edit rng: random.Rng, name: Str) -> Archive {
  true_size = [8, 30, 1000][rng.below(3)]
  var archive = Archive {
    name,
    terms: Terms {
      cost_per_query: rng.below(1 << rng.between(0, 5)),
      cost_per_result: rng.below(2),
      max_results: 1 + rng.below(12),
    },
    is_available: rng.below(8) > 0,
    stated_size: if rng.below(2) == 0 { none } else { [0, 6, 12, 24, 48, 1000][rng.below(6)] },
    draws: List.filled_by(rng.below(5), _ => List.filled_by(6 * rng.below(3), _ => Document {
      id: "{rng.below(true_size)}",
      text: "ash elm oak",
    })),
  }

  if rng.below(5) == 0 { archive.see("ash elm oak", total: 0) }
  if rng.below(5) == 0 { archive.see("fir yew box", total: 50_000) }
  archive
}

fn Archive.see(edit self, queries: Str, total: Int) {
  for text in queries.words() { @report(Query(text), :total(total)) }
}

test "sampling plans agree with a plain list of archives, for every reason" {
  var chosen = Set<SamplingReason>(), waited = Set<SamplingReason>()
  for seed in 0..200 {
    var rng = random.new(seed)
    archives = List.filled_by(12, at => draw_archive_to_sample(edit rng, "{at}"))
    catalog = catalog_of(archives)
    for bits in 3..=11 {
      budget = rng.below(1 << bits)
      sample_size = 1 + rng.below(12)
      plan = catalog.plan_sampling(budget, sample_size)
      expect plan == plain_sampling.plan(archives, budget, sample_size)
      for entry in plan.entries { chosen.add(entry.reason) }
      for each in plan.waiting { waited.add(each.reason) }
    }
  }

  expect chosen.size == 4 and waited.size == 3
}
