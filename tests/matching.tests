// Which sampled documents are hits, through a whole plan.

import scout { Catalog, Query }
import ./helpers { add_archive, asked }

fn hits(text: Str, query: Str) -> Int {
  var catalog = Catalog()
  add_archive(edit catalog, "a", hits: 30, text: text)
  :estimated(estimate) =
    catalog.plan(Query(query), 100).ranking[0].forecast else panic("it's sampled")
  estimate.hits
}

test "an archive is asked for a word that its documents have beside a sign" {
  (text, word) = each(
    ("The Prophetﷺ said", "prophet"),
    ("Allahﷻ", "allah"),
    ("محمدﷺ", "محمد"),
    ("ℹ\u{fe0f}Flood warning", "flood"),
  )

  var catalog = Catalog()
  add_archive(edit catalog, "a", hits: 30, text: text)
  add_archive(edit catalog, "b", hits: 1, size: 100, text: word)
  plan = catalog.plan(Query(word), 100)
  expect plan.ranking[0].forecast is :estimated(estimate) and estimate.hits == 30
  expect asked(plan) == "a=50 b=1 for 71"
}

expect hits("عبدﷲ", "عبدالله") == 30

test "a voicing mark has to match" {
  expect hits("カ゛ス", each("ガス", "ｶﾞｽ")) == 30 and hits("カ゛ス", "カス") == 0
  expect hits("ハ゜ン", "パン") == 30 and hits("ハ゜ン", "ハン") == 0
  expect hits("ト\u{309a}", "ト゜") == 30 and hits("ト\u{309a}", "ト") == 0
  expect hits("flood゛warning", "flood") == 30
}

test "case is ignored in Russian, but й isn't и" {
  expect hits("мой", "МОЙ") == 30 and hits("мой", "мои") == 0
}

test "a footnote's digit joins its word" {
  expect hits("flood¹", "flood1") == 30 and hits("flood¹", "flood") == 0
}

test "Thai isn't split into words, and a Korean particle is part of its word" {
  expect hits("น้ำท่วมใหญ่", "น้ำท่วมใหญ่") == 30 and hits("น้ำท่วมใหญ่", "น้ำท่วม") == 0
  expect hits("홍수가", "홍수") == 0
}

test "a mark in a romanized name can count as a letter" {
  expect hits("Qur\u{2be}ān", "quran") == 0
}

test "the kana of a query may be anywhere in a document" {
  expect hits("イスとスープ", "スイス") == 30
}
