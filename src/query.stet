// What someone is searching for.

import ./words

pub type Matching = all_words | any_word

// The words are sorted and distinct, so two ways of typing one query are equal.
pub type Query { pub readonly words: List<Text>, pub readonly matching: Matching }
  where not words.is_empty()

// A query with no words would match everything or nothing, and say nothing about any archive.
pub data NoWords {}

pub NoWords is Shown {
  fn text(self) -> Text { "the query has no words" }
}

pub fn Query.new(text: Str, matching: Matching = :all_words) -> Query fails NoWords {
  var found = words.split(text)
  found.sort()
  found.dedup()
  if found.is_empty() { fail NoWords {} }
  Query { words: found, matching }
}
