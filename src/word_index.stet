// An inverted index, which counts the documents that match a query. Its user numbers the documents.

import ./query { Query }
import ./words

// Each word's list of document numbers is in rising order, and is never empty.
pub type WordIndex { postings: Map<Text, List<u32>> }
  claim every _, numbers in @postings { is_rising(numbers) }

pub fn WordIndex.new() -> WordIndex { WordIndex { postings: Map() } }

pub fn WordIndex.add(edit self, document: u32, text: Str) {
  claim every word: Text {
    every number: Int {
      @has(word, number)
        == ((old self).has(word, number) or (number == document and words.split(text).has(word)))
    }
  }

  found = words.split(text)
  for at, word in found {
    invariant every _, numbers in @postings { is_rising(numbers) }
    invariant every other: Text {
      every number: Int {
        is_listed(@postings, other, number)
          == ((old self).has(other, number) or (number == document and found[..at].has(other)))
      }
    }

    insert(edit @postings.get_or_insert(word, []), document)
  }
}

fn insert(edit numbers: List<u32>, document: u32) {
  proved require is_rising(numbers)

  claim is_rising(numbers)
  claim every number: Int {
    holds(numbers, number) == (holds(old numbers, number) or number == document)
  }

  // A new document has the highest number so far, so only a revised one needs a search.
  if numbers.last() is some(last) and last >= document {
    at = position(numbers, document)
    if numbers[at] != document { numbers.insert(at, document) }
  } else {
    numbers.push(document)
  }
}

// `text` is what the document was added with.
pub fn WordIndex.remove(edit self, document: u32, text: Str) {
  proved require every word in words.split(text) { @has(word, document) }

  claim every word: Text {
    every number: Int {
      @has(word, number)
        == ((old self).has(word, number)
          and not (number == document and words.split(text).has(word)))
    }
  }

  found = Set.of(words.split(text))
  for word in found {
    invariant every _, numbers in @postings { is_rising(numbers) }
    invariant every other: Text {
      every number: Int {
        is_listed(@postings, other, number)
          == ((old self).has(other, number)
            and not (number == document and found.has(other) and not _rest.has(other)))
      }
    }

    edit numbers = @postings.get(word) else panic("the document was added with this text")
    delete(edit numbers, document)
    if numbers.is_empty() { _ = @postings.swap_remove(word) }
  }
}

fn delete(edit numbers: List<u32>, document: u32) {
  proved require is_rising(numbers), holds(numbers, document)

  claim is_rising(numbers)
  claim every number: Int {
    holds(numbers, number) == (holds(old numbers, number) and number != document)
  }

  _ = numbers.remove(position(numbers, document))
}

// The documents are numbered from 0 up to `total`.
pub fn WordIndex.count(self, query: Query, total: ProofOnly<Size>) -> Size {
  proved require every word: Text {
    every number: Int {
      if @has(word, number) { number < total }
    }
  }

  claim result == range_list(0, total).count(number => query.is_met_by(word => @has(word, number)))

  var lists = List<[u32]>()
  for at, word in query.words {
    invariant lists.size <= at and are_postings(lists, total)
    invariant every number: Int {
      is_in_any(lists, number) == any each in query.words[..at] { @has(each, number) }
    }

    invariant every number: Int {
      (lists.size == at and is_in_all(lists, number))
        == every each in query.words[..at] { @has(each, number) }
    }

    if @postings.get(word) is some(numbers) { lists.push(numbers) }
  }

  match query.matching {
    :all_words => if lists.size < query.words.size { 0 } else { count_in_all(lists, total) }
    :any_word => count_in_any(lists, total)
  }
}

fn count_in_all(lists: [[u32]], total: ProofOnly<Size>) -> Size {
  proved require are_postings(lists, total)

  claim result == range_list(0, total).count(number => is_in_all(lists, number))

  shortest = lists.min_by(numbers => numbers.size) else panic("a query has a word")
  proof count_by_number(shortest, total, number => is_in_all(lists, number))
  shortest.count(document => lists.all(numbers => contains(numbers, document)))
}

fn count_in_any(lists: [[u32]], total: ProofOnly<Size>) -> Size {
  proved require are_postings(lists, total)

  claim result == range_list(0, total).count(number => is_in_any(lists, number))

  var found = Set<u32>()
  for at, numbers in lists {
    invariant every number: u32 { found.has(number) == is_in_any(lists[..at], number) }

    found.extend(numbers)
  }

  proof count_by_number(found.keys(), total, _ => true)
  prove every number in 0..total { holds(found.keys(), number) == is_in_any(lists, number) }
  found.size
}

fn contains(numbers: [u32], document: u32) -> Bool {
  claim if is_rising(numbers) { result == holds(numbers, document) }

  numbers.get(position(numbers, document)) == document
}

// Returns where `document` is in a list, or where it would go.
fn position(numbers: [u32], document: u32) -> Size {
  numbers.partition_point(number => number < document)
}

// The document with this number is listed under this word.
pub spec fn WordIndex.has(self, word: Str, number: Int) -> Bool {
  is_listed(@postings, word, number)
}

spec fn is_listed(postings: Map<Text, List<u32>>, word: Str, number: Int) -> Bool {
  postings.get(word) is some(numbers) and holds(numbers, number)
}

spec fn holds(numbers: [u32], number: Int) -> Bool {
  any each in numbers { each == number }
}

spec fn is_rising(numbers: [u32]) -> Bool {
  every i in 0..numbers.size {
    every j in i + 1..numbers.size { numbers[i] < numbers[j] }
  }
}

spec fn are_postings(lists: [[u32]], total: Int) -> Bool {
  every numbers in lists {
    is_rising(numbers) and every number in numbers { number < total }
  }
}

spec fn is_in_all(lists: [[u32]], number: Int) -> Bool {
  every numbers in lists { holds(numbers, number) }
}

spec fn is_in_any(lists: [[u32]], number: Int) -> Bool {
  any numbers in lists { holds(numbers, number) }
}

// Counting along a list with no repeats is the same as counting over all the documents.
proof fn count_by_number(numbers: [u32], total: Int, is_wanted: fn(Int) -> Bool) {
  require numbers.all_distinct(number => number), every number in numbers { number < total }

  claim numbers.count(number => is_wanted(number))
    == range_list(0, total).count(number => holds(numbers, number) and is_wanted(number))

  if numbers.last() is some(last) {
    spec others = numbers[..numbers.size - 1]
    count_by_number(others, total, is_wanted)
    count_differs_at(
      range_list(0, total),
      last,
      number => holds(numbers, number) and is_wanted(number),
      number => holds(others, number) and is_wanted(number),
    )
  }
}
