// Which totals and pages show that a sample promised too much.

import bytes
import scout { Bias, Catalog, Document, Outcome, Query }

// The archive has a million documents, and its sample has 100.
fn catalog_with(hits: Int) -> Catalog {
  var catalog = Catalog()
  catalog.add_source("state")
  catalog.set_size("state", 1_000_000)
  catalog.add_sample("state", List.filled_by(100, number => Document {
    id: "{number}",
    text: if number < hits { "ash elm oak fir yew box" } else { "harvest" },
  }))

  catalog
}

// The catalog is saved and loaded after each report.
fn Catalog.see(edit self, queries: Str, outcome: Outcome) {
  for text in queries.words() {
    @report("state", Query(text), outcome)
    self = bytes.try_decode<Catalog>(bytes.encode(self)) else panic("it was just saved")
  }
}

fn Catalog.bias(self) -> Bias? { @misleading().first()?.bias }

test "pages that agree with a total don't clear its error, but a later total does" {
  var catalog = catalog_with(hits: 50)
  catalog.see("ash elm oak", :total(100))
  expect catalog.bias() == :overstates
  for (requested, good) in [(100, 100), (20, 0), (20, 20)] {
    catalog.see("ash elm oak", :page(requested, good))
    expect catalog.bias() == :overstates
  }

  catalog.see("ash", :total(500_000))
  expect catalog.bias() is none
}

test "a page replaces a page" {
  var catalog = catalog_with(hits: 50)
  catalog.see("ash elm oak", :page(20, 0))
  expect catalog.bias() == :overstates
  catalog.see("ash", :page(20, 20))
  expect catalog.bias() is none
}

test "a page replaces a total that was no error" {
  var catalog = catalog_with(hits: 50)
  catalog.see("ash elm oak", :total(500_000))
  catalog.see("ash elm oak", :page(20, 0))
  expect catalog.bias() == :overstates
}

test "a page clears a total's error if it would as a total" {
  // Of 50 hits, 14 may be luck, which leaves 360,000 answers.
  var catalog = catalog_with(hits: 50)
  catalog.see("ash elm oak", :total(100))
  catalog.see("ash", :page(200_000, 119_999))
  expect catalog.bias() == :overstates
  catalog.see("ash", :page(200_000, 120_000))
  expect catalog.bias() is none
}

test "a page doesn't make a total's error any younger" {
  var catalog = catalog_with(hits: 50)
  catalog.see("ash elm oak", :total(100))
  catalog.see("fir yew", :total(500_000))
  catalog.see("ash elm oak", :page(20, each(0, 20)))
  expect catalog.bias() == :overstates
  catalog.see("box", :total(500_000))
  expect catalog.bias() is none
}

test "once a total's error is forgotten, a page for that query counts as usual" {
  var catalog = catalog_with(hits: 50)
  catalog.see("ash elm oak fir yew box", :total(100))
  catalog.see("ash elm", :page(20, 20))
  expect catalog.bias() == :overstates
  catalog.see("oak", :page(20, 20))
  expect catalog.bias() is none
}

fn bias_after(hits: Int, outcome: Outcome) -> Bias? {
  var catalog = catalog_with(hits)
  catalog.see("ash elm oak", outcome)
  catalog.bias()
}

test "luck doesn't excuse finding under a thirtieth of the forecast" {
  expect bias_after(hits: 4, outcome: :total(4)) == :overstates
  expect bias_after(hits: 4, outcome: :total(1333)) == :overstates
  expect bias_after(hits: 4, outcome: :total(1334)) is none
  expect bias_after(hits: 2, outcome: :total(666)) == :overstates
  expect bias_after(hits: 3, outcome: :total(1000)) is none
}

test "such a page also has to have under a third of the results requested" {
  expect bias_after(hits: 4, outcome: :page(20, 6)) == :overstates
  expect bias_after(hits: 4, outcome: :page(20, 7)) is none
}

test "a single hit only overstates if nothing is found" {
  expect bias_after(hits: 1, outcome: :total(4)) is none
  expect bias_after(hits: 1, outcome: :total(0)) == :overstates
}

test "a full page doesn't clear a total that was under a thirtieth of the forecast" {
  var catalog = catalog_with(hits: 4)
  catalog.see("ash elm oak", :total(1000))
  catalog.see("ash elm oak", :page(100, 100))
  expect catalog.bias() == :overstates
}
