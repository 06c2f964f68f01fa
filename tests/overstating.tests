// Which totals and pages show that a sample promised too much.

import scout { Bias, Catalog, Document, Outcome, Query, Terms }
import ./helpers { add_archive, bias_of, reloaded }

// The archive has a million documents, and its sample has 100.
fn catalog_with(hits: Int) -> Catalog {
  var catalog = Catalog()
  add_archive(edit catalog, "state", hits, 1_000_000, Terms {}, "ash elm oak fir yew box")
  catalog
}

// The catalog is saved and loaded after each report.
fn Catalog.see(edit self, queries: Str, outcome: Outcome) {
  for text in queries.words() {
    @report("state", Query(text), outcome)
    self = reloaded(self)
  }
}

test "pages that agree with a total don't clear its error, but a later total does" {
  var catalog = catalog_with(hits: 50)
  catalog.see("ash elm oak", :total(100))
  expect bias_of(catalog) == :overstates
  for (requested, good) in [(100, 100), (20, 0), (20, 20)] {
    catalog.see("ash elm oak", :page(requested, good))
    expect bias_of(catalog) == :overstates
  }

  catalog.see("ash", :total(500_000))
  expect bias_of(catalog) is none
}

test "a page replaces a page" {
  var catalog = catalog_with(hits: 50)
  catalog.see("ash elm oak", :page(20, 0))
  expect bias_of(catalog) == :overstates
  catalog.see("ash", :page(20, 20))
  expect bias_of(catalog) is none
}

test "a page replaces a total that was no error" {
  var catalog = catalog_with(hits: 50)
  catalog.see("ash elm oak", :total(500_000))
  catalog.see("ash elm oak", :page(20, 0))
  expect bias_of(catalog) == :overstates
}

test "a page clears a total's error if it would as a total" {
  // Of 50 hits, 14 may be luck, which leaves 360,000 answers.
  var catalog = catalog_with(hits: 50)
  catalog.see("ash elm oak", :total(100))
  catalog.see("ash", :page(200_000, 119_999))
  expect bias_of(catalog) == :overstates
  catalog.see("ash", :page(200_000, 120_000))
  expect bias_of(catalog) is none
}

test "a page doesn't make a total's error any younger" {
  var catalog = catalog_with(hits: 50)
  catalog.see("ash elm oak", :total(100))
  catalog.see("fir yew", :total(500_000))
  catalog.see("ash elm oak", :page(20, each(0, 20)))
  expect bias_of(catalog) == :overstates
  catalog.see("box", :total(500_000))
  expect bias_of(catalog) is none
}

test "once a total's error is forgotten, a page for that query counts as usual" {
  var catalog = catalog_with(hits: 50)
  catalog.see("ash elm oak fir yew box", :total(100))
  catalog.see("ash elm", :page(20, 20))
  expect bias_of(catalog) == :overstates
  catalog.see("oak", :page(20, 20))
  expect bias_of(catalog) is none
}

fn bias_after(hits: Int, outcome: Outcome) -> Bias? {
  var catalog = catalog_with(hits)
  catalog.see("ash elm oak", outcome)
  bias_of(catalog)
}

test "luck doesn't excuse finding under a thirtieth of the forecast" {
  expect bias_after(hits: 4, outcome: :total(4)) == :overstates
  expect bias_after(hits: 4, outcome: :total(1333)) == :overstates
  expect bias_after(hits: 4, outcome: :total(1334)) is none
  expect bias_after(hits: 2, outcome: :total(666)) == :overstates
  expect bias_after(hits: 3, outcome: :total(1000)) is none
}

test "such a page also has to have under a third of the results requested" {
  expect bias_after(hits: 4, outcome: :page(20, 6)) == :overstates
  expect bias_after(hits: 4, outcome: :page(20, 7)) is none
}

test "a single hit only overstates if nothing is found" {
  expect bias_after(hits: 1, outcome: :total(4)) is none
  expect bias_after(hits: 1, outcome: :total(0)) == :overstates
}

test "a full page doesn't clear a total that was under a thirtieth of the forecast" {
  var catalog = catalog_with(hits: 4)
  catalog.see("ash elm oak", :total(1000))
  catalog.see("ash elm oak", :page(100, 100))
  expect bias_of(catalog) == :overstates
}
