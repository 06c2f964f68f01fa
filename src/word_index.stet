// An inverted index, which counts the documents that match a query. Its user numbers the documents.

import ./query { Query }
import ./words

// Each word's list of document numbers is in rising order, and is never empty.
pub type WordIndex { postings: Map<Text, List<u32>> }

pub fn WordIndex.new() -> WordIndex { WordIndex { postings: Map() } }

pub fn WordIndex.add(edit self, document: u32, text: Str) {
  for word in words.split(text) {
    edit numbers = @postings.get_or_insert(word, [])

    // A new document has the highest number so far, so only a revised one needs a search.
    if numbers.last() is some(last) and last >= document {
      at = position(numbers, document)
      if numbers[at] != document { numbers.insert(at, document) }
    } else {
      numbers.push(document)
    }
  }
}

// `text` is what the document was added with.
pub fn WordIndex.remove(edit self, document: u32, text: Str) {
  for word in Set.of(words.split(text)) {
    edit numbers = @postings.get(word) else panic("the document was added with this text")
    _ = numbers.remove(position(numbers, document))
    if numbers.is_empty() { _ = @postings.swap_remove(word) }
  }
}

pub fn WordIndex.count(self, query: Query) -> Size {
  var lists = List<[u32]>()
  for word in query.words {
    if @postings.get(word) is some(numbers) { lists.push(numbers) }
  }

  match query.matching {
    :all_words => if lists.size < query.words.size { 0 } else { count_in_all(lists) }
    :any_word => count_in_any(lists)
  }
}

fn count_in_all(lists: [[u32]]) -> Size {
  shortest = lists.min_by(numbers => numbers.size) else panic("a query has a word")
  shortest.count(
    document => lists.all(numbers => numbers.get(position(numbers, document)) == document)
  )
}

fn count_in_any(lists: [[u32]]) -> Size {
  var found = Set<u32>()
  for numbers in lists { found.extend(numbers) }
  found.size
}

// Returns where `document` is in a list, or where it would go.
fn position(numbers: [u32], document: u32) -> Size {
  numbers.partition_point(number => number < document)
}
