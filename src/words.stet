// Splits text into the words by which queries and documents are matched.

import text_search
import unicode

type Role = in_word | mark | whole_word | separator | invisible

const ascii_word_bytes = ascii_set_where(c => c is 'a'..='z' | '0'..='9')

// Returns the words in order, in one case and without accents.
pub fn split(text: Str) -> List<Text> {
  claim never panics
  claim terminates

  if text.is_ascii() { split_ascii(text) } else { split_unicode(text) }
}

fn split_ascii(text: Str) -> List<Text> {
  var words = List<Text>(), word = ""
  for byte in text.bytes {
    lower = byte.lower_ascii()
    if ascii_word_bytes.has(lower) {
      word.push_char(Char(lower))
    } else {
      end_word(edit word, edit words)
    }
  }

  end_word(edit word, edit words)
  words
}

// A kana's voicing mark would be lost as an accent or a space. So the text is read in pieces that
// end before each such mark, and the mark is then added to the kana.
fn split_unicode(text: Str) -> List<Text> {
  var words = List<Text>(), piece = "", previous = Char(' ')
  for c in text.chars {
    if voicing_mark(c) is some(mark) and is_kana(previous) {
      add_words(replace(edit piece, ""), edit words)
      if edit words.last() is some(kana) { kana = unicode.nfc("{kana}{mark}") }

      // To Unicode, カ and a combining mark are the same text as ガ, which is a kana too.
      previous = unicode.compose_chars(previous, c) else c
    } else {
      add_with_symbols_apart(c, edit piece)
      previous = c
    }
  }

  add_words(piece, edit words)
  words
}

// Returns the combining form of a voicing mark, however it was typed.
table voicing_mark(c: Char) -> Char? {
  '\u{3099}' or '゛' or 'ﾞ' => '\u{3099}'
  '\u{309a}' or '゜' or 'ﾟ' => '\u{309a}'
  else                      => none
}

fn is_kana(c: Char) -> Bool {
  unicode.script(c) is :hiragana | :katakana and unicode.is_letter(c)
}

fn add_words(text: Str, edit words: List<Text>) {
  // `text_search.fold` only knows the case of the common alphabets. It has to come first, since
  // case folding would turn a Greek accent, the iota subscript, into a letter.
  folded = unicode.fold_simple(text_search.fold(unicode.nfkc(text)))
  var word = ""
  for c in folded.chars {
    match role(c) {
      :in_word => word.push_char(c)
      :mark => if not word.is_empty() { word.push_char(c) }
      :whole_word => {
        end_word(edit word, edit words)
        words.push("{c}")
      }
      :separator => end_word(edit word, edit words)
      :invisible => {}
    }
  }

  end_word(edit word, edit words)
}

// NFKC spells some symbols out, as in "TM" for ™ and "1/2" for ½. Without spaces around them, those
// letters and digits would become part of the words beside them.
fn add_with_symbols_apart(c: Char, edit text: Text) {
  if is_symbol(c) { text.add(" {c} ") } else { text.push_char(c) }
}

fn is_symbol(c: Char) -> Bool {
  if c is '¹' | '²' | '³' | '⁰'..='⁹' | '₀'..='₉' { return false }  // These are digits, as in CO₂.
  if c is '\u{fdfa}' | '\u{fdfb}' | 'ℹ' { return true }  // Unicode calls these signs letters.
  unicode.category(c) is :currency_symbol | :other_symbol | :other_number
}

fn end_word(edit word: Text, edit words: List<Text>) {
  if not word.is_empty() { words.push(replace(edit word, "")) }
}

fn role(c: Char) -> Role {
  if c == '\u{200b}' { return :separator }  // A zero-width space is invisible, but it ends a word.
  if unicode.is_default_ignorable(c) { return :invisible }
  category = unicode.category(c)
  if category is :nonspacing_mark | :spacing_mark {
    // A mark that scripts share is an accent. A script's own, such as a vowel sign, is spelling.
    return if unicode.script(c) is :inherited { :invisible } else { :mark }
  }

  if not unicode.is_letter(c) and category is not :decimal_number | :letter_number {
    return :separator
  }

  // Chinese and Japanese have no spaces, so a whole sentence would otherwise be one word.
  if is_chinese_or_japanese(c) { :whole_word } else { :in_word }
}

// Unicode gives no script to the few letters that these scripts share, such as ー.
fn is_chinese_or_japanese(c: Char) -> Bool {
  unicode.script(c) is :han | :hiragana | :katakana or c is 'ー' | '〆' | '〱'..='〵' | '〼'
}
