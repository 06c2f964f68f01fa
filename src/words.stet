// Splits text into the words by which queries and documents are matched.

import text_search
import unicode

type Role = in_word | mark | whole_word | separator | invisible

// A text in three parts. `voiced` is one kana with its voicing marks.
data Cut { before: Str, voiced: Str, after: Str }

const ascii_word_bytes = ascii_set_where(c => c is 'a'..='z' | '0'..='9')

// Returns the words in order, in one case and without accents.
pub fn split(text: Str) -> List<Text> {
  claim never panics
  claim terminates

  if text.is_ascii() { split_ascii(text) } else { split_unicode(text) }
}

fn split_ascii(text: Str) -> List<Text> {
  var words = List<Text>(), word = ""
  for byte in text.bytes {
    lower = byte.lower_ascii()
    if ascii_word_bytes.has(lower) {
      word.push_char(Char(lower))
    } else {
      end_word(edit word, edit words)
    }
  }

  end_word(edit word, edit words)
  words
}

// Text goes through four steps. The order matters, since each loses what an earlier one needs.
// 1. A kana with a voicing mark is read by itself, or the mark would pass for an accent or a space.
// 2. Symbols are set apart from their neighbors. Once it's folded, ™ looks like any other letters.
// 3. Case, accents and ways of typing a character are folded away.
// 4. The folded text is cut into words.
fn split_unicode(text: Str) -> List<Text> {
  var words = List<Text>(), rest = text
  while cut_at_voiced_kana(rest) is some(cut) {
    decreases rest.size

    add_plain_text(cut.before, edit words)
    add_voiced_kana(cut.voiced, edit words)
    rest = cut.after
  }

  add_plain_text(rest, edit words)
  words
}

// Steps 2 to 4.
fn add_plain_text(text: Str, edit words: List<Text>) {
  if not text.is_empty() { add_words(fold(with_symbols_apart(text)), edit words) }
}

// Finds the first kana that's directly followed by a voicing mark.
fn cut_at_voiced_kana(text: Str) -> Cut? {
  claim if result is some(cut) { cut.after.size < text.size }

  var after = text, previous = Char(' ')
  while after.next_char() is some(c) {
    if is_voicing_mark(c) and is_kana(previous) {
      before = text.first_bytes(text.size - after.size - c.utf8_size() - previous.utf8_size())

      // カ and a combining mark are the same text as ガ, which is a kana and can take a mark too.
      if unicode.compose_chars(previous, c) is not none { skip_voicing_mark(edit after) }
      voiced = text.first_bytes(text.size - after.size)[before.size..]
      return Cut { before, voiced, after }
    }

    previous = c
  }

  none
}

fn skip_voicing_mark(edit text: Str) {
  var rest = text
  if rest.next_char() is some(c) and is_voicing_mark(c) { text = rest }
}

fn add_voiced_kana(typed: Str, edit words: List<Text>) {
  // NFKC joins a mark to its kana, except that it would put a space before ゛ or ゜.
  var word = if typed.chars.any(c => c is '゛' | '゜') {
    unicode.nfkc(typed.replace("゛", "\u{3099}").replace("゜", "\u{309a}"))
  } else {
    unicode.nfkc(typed)
  }

  // These two each stand for a pair of kana, and the marks belong to the second.
  if typed.starts_with("ヿ") or typed.starts_with("ゟ") {
    words.push(word.first_chars(1))
    word = word.trim_prefix(word.first_chars(1))
  }

  words.push(word)
}

// Each of the two marks can be typed as a combining, a full-width or a half-width character.
fn is_voicing_mark(c: Char) -> Bool { c is '\u{3099}' | '゛' | 'ﾞ' | '\u{309a}' | '゜' | 'ﾟ' }

fn is_kana(c: Char) -> Bool {
  unicode.script(c) is :hiragana | :katakana and unicode.is_letter(c)
}

// NFKC spells some symbols out, as in "TM" for ™ and "1/2" for ½. Without spaces around them, those
// letters and digits would become part of the words beside them.
fn with_symbols_apart(text: Str) -> Text {
  var spaced = "", copied = 0
  spaced.reserve(text.size)
  for (at, c) in unicode.char_indices(text) {
    if not is_symbol(c) { continue }
    spaced.add(text[copied..at])
    spaced.add(" {c} ")
    copied = at + c.utf8_size()
  }

  spaced.add(text[copied..])
  spaced
}

fn is_symbol(c: Char) -> Bool {
  if c is '¹' | '²' | '³' | '⁰'..='⁹' | '₀'..='₉' { return false }  // These are digits, as in CO₂.
  if c is '\u{fdfa}' | '\u{fdfb}' | 'ℹ' { return true }  // Unicode calls these signs letters.
  unicode.category(c) is :currency_symbol | :other_symbol | :other_number
}

// `text_search.fold` only knows the case of the common alphabets. It has to come before
// `fold_simple`, which would turn a Greek accent, the iota subscript, into a letter.
fn fold(text: Str) -> Text { unicode.fold_simple(text_search.fold(unicode.nfkc(text))) }

fn add_words(folded: Str, edit words: List<Text>) {
  var word = ""
  for c in folded.chars {
    match role(c) {
      :in_word => word.push_char(c)
      :mark => if not word.is_empty() { word.push_char(c) }
      :whole_word => {
        end_word(edit word, edit words)
        words.push("{c}")
      }
      :separator => end_word(edit word, edit words)
      :invisible => {}
    }
  }

  end_word(edit word, edit words)
}

fn end_word(edit word: Text, edit words: List<Text>) {
  if not word.is_empty() { words.push(replace(edit word, "")) }
}

fn role(c: Char) -> Role {
  if c == '\u{200b}' { return :separator }  // A zero-width space is invisible, but it ends a word.
  if unicode.is_default_ignorable(c) { return :invisible }
  category = unicode.category(c)
  if category is :uppercase_letter | :lowercase_letter | :titlecase_letter { return :in_word }
  if category is :nonspacing_mark | :spacing_mark {
    // A mark that scripts share is an accent. A script's own, such as a vowel sign, is spelling.
    return if unicode.script(c) is :inherited { :invisible } else { :mark }
  }

  if category is not :modifier_letter | :other_letter | :decimal_number | :letter_number {
    return :separator
  }

  // Chinese and Japanese have no spaces, so a whole sentence would otherwise be one word.
  if is_chinese_or_japanese(c) { :whole_word } else { :in_word }
}

// Unicode gives no script to the few letters that these scripts share, such as ー.
fn is_chinese_or_japanese(c: Char) -> Bool {
  unicode.script(c) is :han | :hiragana | :katakana or c is 'ー' | '〆' | '〱'..='〵' | '〼'
}
