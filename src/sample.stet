// The documents that have been sampled from one archive.

import ./query { Query }
import ./sizing { Overlaps }
import ./word_index { WordIndex }
import ./words

// The id is how a document is recognized when it turns up again. It only has to be unique within
// its archive.
pub data Document { id: Text, text: Text }

type Entry { number: u32, text: Text }

pub type Sample { entries: Map<Text, Entry>, index: WordIndex, pub readonly overlaps: Overlaps }
  claim every at in 0..@entries.size { @entries.value_at(at).number == at }

  // The index lists each document under the words of its latest text, and has nothing else.
  claim every word: Text {
    every number: Int {
      @index.has(word, number)
        == (0 <= number < @entries.size and words.split(@entries.value_at(number).text).has(word))
    }
  }

pub fn Sample.new() -> Sample {
  Sample { entries: Map(), index: WordIndex(), overlaps: Overlaps {} }
}

// The number of different documents.
pub fn Sample.size(self) -> Size { @entries.size }

// Whether just one draw has had any documents. A second would have made pairs with the first.
pub fn Sample.is_one_draw(self) -> Bool { @entries.size > 0 and @overlaps.pairs == 0 }

// Adds the documents from one independent draw.
pub fn Sample.add(edit self, documents: [Document]) {
  claim @is_pool_of(old self, documents)

  // A document that's twice in one draw isn't an overlap between draws.
  ids = Set.of(documents.map(document => document.id[..]))
  @overlaps.record(@entries.size, ids.size, ids.count(id => @entries.has(id)))
  for document in documents { @keep(document) }
}

// A document that has been seen before gets its new text.
fn Sample.keep(edit self, document: Document) {
  if edit @entries.get(document.id) is some(entry) {
    if entry.text == document.text { return }
    @index.remove(entry.number, entry.text)
    @index.add(entry.number, document.text)
    entry.text = document.text
  } else {
    number = u32(@entries.size)
    @index.add(number, document.text)
    @entries[document.id] = Entry { number, text: document.text }
  }
}

// The number of sampled documents that match the query.
pub fn Sample.hits(self, query: Query) -> Size {
  claim result == @true_hits(query)

  @index.count(query, proof_only(@entries.size))
}

// The index isn't saved. It's rebuilt on loading, so it always splits words as queries do.
pub data SavedSample { documents: List<Document>, overlaps: Overlaps }

pub Sample is StandIn {
  fn stand_in(self) -> SavedSample {
    SavedSample {
      documents: @entries.map((id, entry) => Document { id, text: entry.text }),
      overlaps: @overlaps,
    }
  }

  fn from_stand_in(take saved: SavedSample) -> Sample? {
    var sample = Sample()
    for document in saved.documents { sample.keep(document) }
    sample.overlaps = saved.overlaps
    sample
  }
}

// It has the ids of the earlier sample and of the documents, and no others. An id that was drawn
// has a text from this draw, and any other keeps the text that it had.
pub spec fn Sample.is_pool_of(self, earlier: Sample, documents: [Document]) -> Bool {
  every id: Text {
    if documents.any(document => document.id == id) {
      @entries.get(id) is some(entry)
        and documents.any(document => document.id == id and document.text == entry.text)
    } else {
      @entries.get(id) == earlier.entries.get(id)
    }
  }
}

// Claims use this and not `hits`, which leads to a `proved require`. An importer's release can't
// get past a spec function that calls such code.
pub spec fn Sample.true_hits(self, query: Query) -> Int {
  range_list(0, @entries.size).count(at => is_hit(@entries.value_at(at).text, query))
}

spec fn is_hit(text: Text, query: Query) -> Bool {
  query.is_met_by(word => words.split(text).has(word))
}
