import ./query { Matching }

test "hits are documents, however often they use a word" {
  var sample = Sample()
  sample.add([
    Document { id: "a", text: "Flood after flood on the river" },
    Document { id: "b", text: "A river trip" },
    Document { id: "c", text: "Floodlights" },
  ])

  expect sample.hits(Query("flood")) == 1
  expect sample.hits(Query("river flood")) == 1
  expect sample.hits(Query("river flood", :any_word)) == 2
  expect sample.hits(Query("river drought")) == 0
}

test "a document that's twice in one draw counts once, and isn't an overlap" {
  var sample = Sample()
  sample.add([Document { id: "a", text: "old" }, Document { id: "a", text: "new" }])
  expect sample.size() == 1 and sample.overlaps == Overlaps { pairs: 0, repeats: 0 }
  expect sample.hits(Query("old")) == 0 and sample.hits(Query("new")) == 1
}

// With so few ids and words, draws often overlap and revise each other.
type Id = Int where 0 <= it < 6
type Word = red | green | blue | gray

fn joined(words: [Word]) -> Text { words.map(word => word.name).join(" ") }

test "it agrees with reading every document" (
  draws: List<List<(Id, List<Word>)>>,
  first_word: Word,
  more_words: List<Word>,
  matching: Matching,
) {
  wanted = more_words + [first_word]
  var sample = Sample(), model = Map<Id, List<Word>>(), pairs = 0, repeats = 0
  for draw in draws {
    sample.add(draw.map(((id, words)) => Document { id: "{id}", text: joined(words) }))

    for id in 0..6 {
      if not draw.any(((drawn, _)) => drawn == id) { continue }
      pairs += model.size
      if model.has(id) { repeats += 1 }
    }

    for (id, words) in draw { model[id] = words }
    hits = model.count((_, words) => match matching {
      :all_words => wanted.all(word => words.has(word))
      :any_word => wanted.any(word => words.has(word))
    })

    expect sample.hits(Query(joined(wanted), matching)) == hits
    expect sample.size() == model.size and sample.overlaps == Overlaps { pairs, repeats }
  }
}
