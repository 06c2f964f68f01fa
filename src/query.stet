// What someone is searching for.

import ./words

pub type Matching = all_words | any_word

// The words are sorted and distinct, so two ways of typing one query are equal.
pub type Query { pub readonly words: List<Text>, pub readonly matching: Matching }
  where not words.is_empty()

// A query with no words would match everything or nothing, and say nothing about any archive.
pub data NoWords {}

pub NoWords is Shown {
  fn text(self) -> Text { "the query has no words" }
}

pub fn Query.new(text: Str, matching: Matching = :all_words) -> Query fails NoWords {
  var found = words.split(text)
  found.sort()
  found.dedup()
  if found.is_empty() { fail NoWords {} }
  Query { words: found, matching }
}

// What it means for a document to be a hit. `has` says whether the document has a word.
internal spec fn Query.is_met_by(self, has: fn(Text) -> Bool) -> Bool {
  match @matching {
    :all_words => every word in @words { has(word) }
    :any_word => any word in @words { has(word) }
  }
}
