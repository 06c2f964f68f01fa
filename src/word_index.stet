// An inverted index, which counts the documents that match a query. Its user numbers the documents.

import ./query { Query }
import ./words

// Each word's list of document numbers is in rising order, and is never empty.
pub type WordIndex { postings: Map<Text, List<u32>> }
  claim every _, numbers in @postings { is_rising(numbers) }

pub fn WordIndex.new() -> WordIndex { WordIndex { postings: Map() } }

pub fn WordIndex.add(edit self, document: u32, text: Str) {
  claim every word: Text {
    every number: Int {
      @has(word, number)
        == ((old self).has(word, number) or (number == document and words.split(text).has(word)))
    }
  }

  found = words.split(text)
  for at, word in found {
    invariant every _, numbers in @postings { is_rising(numbers) }
    invariant every other: Text {
      every number: Int {
        is_listed(@postings, other, number)
          == ((old self).has(other, number) or (number == document and found[..at].has(other)))
      }
    }

    insert(edit @postings.get_or_insert(word, []), document)
  }
}

fn insert(edit numbers: List<u32>, document: u32) {
  proved require is_rising(numbers)

  claim is_rising(numbers)
  claim every number: Int {
    holds(numbers, number) == (holds(old numbers, number) or number == document)
  }

  // A new document has the highest number so far, so only a revised one needs a search.
  if numbers.last() is some(last) and last >= document {
    at = position(numbers, document)
    if numbers[at] != document { numbers.insert(at, document) }
  } else {
    numbers.push(document)
  }
}

// `text` is what the document was added with.
pub fn WordIndex.remove(edit self, document: u32, text: Str) {
  proved require every word in words.split(text) { @has(word, document) }

  claim every word: Text {
    every number: Int {
      @has(word, number)
        == ((old self).has(word, number)
          and not (number == document and words.split(text).has(word)))
    }
  }

  found = Set.of(words.split(text))
  for word in found {
    invariant every _, numbers in @postings { is_rising(numbers) }
    invariant every other: Text {
      every number: Int {
        is_listed(@postings, other, number)
          == ((old self).has(other, number)
            and not (number == document and found.has(other) and not _rest.has(other)))
      }
    }

    edit numbers = @postings.get(word) else panic("the document was added with this text")
    delete(edit numbers, document)
    if numbers.is_empty() { _ = @postings.swap_remove(word) }
  }
}

fn delete(edit numbers: List<u32>, document: u32) {
  proved require is_rising(numbers), holds(numbers, document)

  claim is_rising(numbers)
  claim every number: Int {
    holds(numbers, number) == (holds(old numbers, number) and number != document)
  }

  _ = numbers.remove(position(numbers, document))
}

pub fn WordIndex.count(self, query: Query) -> Size {
  var lists = List<[u32]>()
  for word in query.words {
    if @postings.get(word) is some(numbers) { lists.push(numbers) }
  }

  match query.matching {
    :all_words => if lists.size < query.words.size { 0 } else { count_in_all(lists) }
    :any_word => count_in_any(lists)
  }
}

fn count_in_all(lists: [[u32]]) -> Size {
  shortest = lists.min_by(numbers => numbers.size) else panic("a query has a word")
  shortest.count(
    document => lists.all(numbers => numbers.get(position(numbers, document)) == document)
  )
}

fn count_in_any(lists: [[u32]]) -> Size {
  var found = Set<u32>()
  for numbers in lists { found.extend(numbers) }
  found.size
}

// Returns where `document` is in a list, or where it would go.
fn position(numbers: [u32], document: u32) -> Size {
  numbers.partition_point(number => number < document)
}

// The document with this number is listed under this word.
pub spec fn WordIndex.has(self, word: Str, number: Int) -> Bool {
  is_listed(@postings, word, number)
}

spec fn is_listed(postings: Map<Text, List<u32>>, word: Str, number: Int) -> Bool {
  postings.get(word) is some(numbers) and holds(numbers, number)
}

spec fn holds(numbers: [u32], number: Int) -> Bool {
  any each in numbers { each == number }
}

spec fn is_rising(numbers: [u32]) -> Bool {
  every i in 0..numbers.size {
    every j in i + 1..numbers.size { numbers[i] < numbers[j] }
  }
}
