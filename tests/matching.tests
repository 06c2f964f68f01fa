// Which sampled documents are hits, through a whole plan.

import scout { Catalog, Document, Query, Terms }

// The archive's sample has 100 documents, and `count` of them have this text.
fn Catalog.add_archive(edit self, name: Str, size: Int, text: Str, count: Int) {
  @add_source(name, Terms { cost_per_query: 10, cost_per_result: 1, max_results: 50 })
  @set_size(name, size)
  @add_sample(name, List.filled_by(100, number => Document {
    id: "{number}",
    text: if number < count { text } else { "harvest" },
  }))
}

fn hits(text: Str, query: Str) -> Int {
  var catalog = Catalog()
  catalog.add_archive("a", 10_000, text, 30)
  :estimated(estimate) =
    catalog.plan(Query(query), 100).ranking[0].forecast else panic("it's sampled")
  estimate.hits
}

test "an archive is asked for a word that its documents have beside a sign" {
  (text, word) = each(
    ("The Prophetﷺ said", "prophet"),
    ("Allahﷻ", "allah"),
    ("محمدﷺ", "محمد"),
    ("ℹ\u{fe0f}Flood warning", "flood"),
  )

  var catalog = Catalog()
  catalog.add_archive("a", 10_000, text, 30)
  catalog.add_archive("b", 100, word, 1)
  plan = catalog.plan(Query(word), 100)
  expect plan.ranking[0].forecast is :estimated(estimate) and estimate.hits == 30
  expect plan.requests.map(each => "{each.source}={each.results}") == ["a=50", "b=1"]
  expect plan.cost == 71
}

expect hits("عبدﷲ", "عبدالله") == 30

test "a voicing mark has to match" {
  expect hits("カ゛ス", each("ガス", "ｶﾞｽ")) == 30 and hits("カ゛ス", "カス") == 0
  expect hits("ハ゜ン", "パン") == 30 and hits("ハ゜ン", "ハン") == 0
  expect hits("ト\u{309a}", "ト゜") == 30 and hits("ト\u{309a}", "ト") == 0
  expect hits("flood゛warning", "flood") == 30
}
