// A portal that searches a few made-up archives. Replace Archive with calls to your real ones.

import random
import scout { Catalog, Document, Plan, Query, Terms }

const terms = Terms { cost_per_query: 10, cost_per_result: 1, max_results: 50 }
const budget = 100

// `percent` of the archive's documents are about floods.
data Archive { name: Text, size: Int, percent: Int }

fn Archive.draw_sample(self, edit rng: random.Rng) -> List<Document> {
  List.filled_by(200, _ => {
    number = rng.below(@size)
    text = if number % 100 < @percent {
      "The river flood broke the bridge"
    } else {
      "A fine harvest"
    }

    Document { id: "{number}", text }
  })
}

fn Archive.flood_documents(self) -> Int { @size * @percent / 100 }

fn print_plan(plan: Plan) {
  for prospect in plan.ranking {
    forecast = match prospect.forecast {
      :unknown => "unknown"
      :estimated(estimate) => "{estimate.answers} answers, size {prospect.size}"
    }

    note = if prospect.is_available { "" } else { " (unavailable)" }
    Console.print("  {prospect.source.pad_end(10)} {forecast}{note}")
  }

  for request in plan.requests {
    Console.print(
      "  Ask {request.source} for {request.results} results, at a cost of {request.cost}"
    )
  }
}

fn main() {
  var catalog = Catalog(), rng = random.new(1927)
  archives = [
    Archive { name: "national", size: 20_000, percent: 3 },
    Archive { name: "waterways", size: 1000, percent: 40 },
    Archive { name: "newspaper", size: 8000, percent: 10 },
    Archive { name: "farming", size: 3000, percent: 0 },
  ]

  // Several samples are needed, since their overlaps are what show an archive's size.
  for archive in archives {
    catalog.add_source(archive.name, terms)
    for _ in 0..5 {
      catalog.add_sample(archive.name, archive.draw_sample(edit rng))
    }
  }

  catalog.add_source("museum", terms)
  catalog.set_available("newspaper", false)

  query = Query("river flood")
  Console.print("With a budget of {budget}:")
  print_plan(catalog.plan(query, budget))

  // The national archive gives its flood records away, and searches begin to show it.
  national = Archive { ..archives[0], percent: 0 }
  for text in ["river", "flood", "bridge"] {
    catalog.report(national.name, Query(text), :total(national.flood_documents()))
  }

  for sample in catalog.misleading() {
    Console.print("The sample of {sample.source} {sample.bias}. After sampling it afresh:")
    catalog.forget_samples(sample.source)
    for _ in 0..5 {
      catalog.add_sample(sample.source, national.draw_sample(edit rng))
    }
  }

  print_plan(catalog.plan(query, budget))
}
