expect split("The river's flood, 1927!") == ["the", "river", "s", "flood", "1927"]
expect split("").is_empty() and split(" -- … ").is_empty()

test "case, accents and the way that a letter was typed don't matter" {
  expect split(each("CAFÉ", "café", "cafe\u{301}", "ｃａｆｅ")) == ["cafe"]
  expect split("ﬂood") == ["flood"]
  expect split("Straße") == split("STRASSE")
  expect split("Москва—РЕКА") == split("москва река")
}

test "case doesn't matter in Coptic or Cherokee" {
  expect split("Ⲭⲏⲙⲓ") == split("ⲭⲏⲙⲓ")
  expect split("ᏣᎳᎩ") == split("ꮳꮃꭹ")
}

test "the tie that library catalogs put over two letters is ignored" {
  expect split("T\u{fe20}S\u{fe21}vetaeva") == ["tsvetaeva"]
}

test "a soft hyphen doesn't end a word, and a zero-width space does" {
  expect split("ar\u{ad}chive\u{200b}box") == ["archive", "box"]
}

test "a symbol or a fraction isn't part of the word beside it" {
  expect split("Kodak™ camera") == ["kodak", "tm", "camera"]
  expect split("1½ miles") == ["1", "1", "2", "miles"]
  expect split("①flood") == ["1", "flood"]
  expect split("№5") == ["no", "5"]
}

test "nor is a sign that Unicode calls a letter" {
  expect split("The Prophetﷺ said") == split("The Prophet ﷺ said")
  expect split("Allahﷻ") == ["allah"] + split("جل جلاله")
  expect split("محمدﷺ").first() == "محمد"
  expect split(each("ℹFlood warning", "ℹ\u{fe0f}Flood warning")) == ["i", "flood", "warning"]
}

test "a ligature stays in its word" { expect split("عبدﷲ") == split("عبدالله") }

test "a raised or lowered digit is a digit" { expect split("CO₂ m³") == ["co2", "m3"] }

test "a vowel sign stays in its word" { expect split("हिन्दी भाषा").size == 2 }

test "each Chinese character is a word" {
  expect split("1931年长江flood") == ["1931", "年", "长", "江", "flood"]
}

test "the long vowel sign of Japanese isn't part of the word after it" {
  expect split("サーバーLinux") == ["サ", "ー", "バ", "ー", "linux"]
  expect split("センター1927") == ["セ", "ン", "タ", "ー", "1927"]
}

test "a voicing mark belongs to the kana before it, however it's typed" {
  expect split(each("ガス", "カ\u{3099}ス", "カ゛ス", "ｶﾞｽ", "ｶ゛ｽ")) == ["ガ", "ス"]
  expect split("ハ゜ン") == ["パ", "ン"]
  expect split("ト\u{309a}") == split("ト゜") and split("ト゜") != split("ト")
}

test "a voicing mark after a sign for two kana belongs to the second" {
  expect split("ヿ゛") == ["コ", "ド"] and split("ゟ゜") == ["よ", "り\u{309a}"]
}

test "a kana that's voiced by a combining mark can take another, as its single character can" {
  expect split(each("ガ゜ス", "カ\u{3099}゜ス")) == ["ガ\u{309a}", "ス"]
}

test "a voicing mark with no kana is ignored, or as a character of its own, ends a word" {
  expect split("flood゛warning") == ["flood", "warning"]
  expect split(each("flo\u{3099}od", "floﾞod")) == ["flood"]
  expect split(each("カ ゛ス", "カ \u{3099}ス", "゛カス", "カ\u{ad}\u{3099}ス")) == ["カ", "ス"]
  expect split(each("カ゛゛ス", "ｶﾞﾞｽ")) == ["ガ", "ス"]
}

test "the Chinese zero is a word" { expect split("一九〇〇") == ["一", "九", "〇", "〇"] }

test "the shortcut for ASCII gives the same words" (bytes: List<u8>) {
  var text = ""
  for byte in bytes { text.push_char(Char(byte % 128)) }
  expect split_ascii(text) == split_unicode(text)
}

// Every character with this Unicode property, which is named as in a regular expression.
fn characters(property: Str) -> List<Char> {
  ranges = unicode.property_ranges(property) else panic("Unicode has this property")
  var found = List<Char>()
  for range in ranges.chunks(2) {
    for code in range[0]..=range[1] {
      found.push(Char.of(u32(code)) else panic("it isn't a surrogate"))
    }
  }

  found
}

test "no symbol, punctuation, space or fraction hides the words on either side of it" {
  for c in characters(each("Symbol", "Punctuation", "Separator", "Other_Number")) {
    if "⁰¹²³⁴⁵⁶⁷⁸⁹₀₁₂₃₄₅₆₇₈₉".contains("{c}") { continue }
    words = split("river{c}flood")
    expect words.first() == "river" and words.last() == "flood"
  }
}

test "a letter is part of the word around it, unless it's an emoji or spells out a phrase" {
  emoji = characters("Emoji")
  for c in characters("Letter") {
    spelled = unicode.nfkc("{c}")
    words = split("river{c}flood")
    if emoji.has(c) or split(spelled).size > 1 and spelled.contains(" ") {
      expect words == ["river"] + split(spelled) + ["flood"]
    } else {
      expect words == split("river{spelled}flood")
    }
  }
}

test "every letter or numeral that Chinese or Japanese uses is apart from its neighbors" {
  for c in characters(each("scx=Han", "scx=Hiragana", "scx=Katakana")) {
    // The half-width voicing signs are marks, though Unicode calls them letters.
    if c is '\u{ff9e}' | '\u{ff9f}' { continue }
    if not unicode.is_letter(c) and unicode.category(c) != :letter_number { continue }
    own = unicode.nfkc("{c}").char_list().map(part => "{part}")
    expect split("river{c}flood").join(" ") == "river {own.join(" ")} flood"
  }
}

// Each row has one mark: combining, half-width, and as a character of its own.
const voicing_marks = [["\u{3099}", "\u{ff9e}", "\u{309b}"], ["\u{309a}", "\u{ff9f}", "\u{309c}"]]

fn kana() -> List<Char> {
  (characters("Hiragana") + characters("Katakana")).filter(c => unicode.is_letter(c))
}

test "every kana is a different word with each voicing mark, and the same however that's typed" {
  for c in kana() {
    plain = split("river{c}flood")
    voiced = voicing_marks.map(forms => split("river{c}{forms[0]}flood"))
    expect plain != voiced[0] and plain != voiced[1] and voiced[0] != voiced[1]
    for row, forms in voicing_marks {
      expect voiced[row].size == plain.size and voiced[row].last() == "flood"
      for mark in forms {
        text = "river{c}{mark}flood"
        expect split(text) == voiced[row] and split(unicode.nfd(text)) == voiced[row]
      }
    }
  }
}

test "after any other character, a voicing mark is an accent, or by itself a space" {
  all_kana = Set.of(kana())
  [combining, half_width, own] = voicing_marks[each(0, 1)]
  for c in characters(each("Latin", "Common", "Inherited", "scx=Hiragana", "scx=Katakana")) {
    if all_kana.has(c) { continue }
    expect split("river{c}{combining}flood") == split("river{c}flood")
    expect split("river{c}{half_width}flood") == split("river{c}flood")
    expect split("river{c}{own}flood") == split("river{c} flood")
  }
}

test "every letter is the same word in either case" {
  for c in characters("Cased_Letter") {
    word = split("{c}")
    expect not word.is_empty()
    expect split("{unicode.upper_char(c)}") == word and split("{unicode.lower_char(c)}") == word
  }
}

test "no accent or other mark that alphabets share changes a word" {
  for c in characters("Inherited") {
    if unicode.category(c) != :nonspacing_mark { continue }
    expect split("flo{c}od") == ["flood"] and split("年{c}flood") == ["年", "flood"]
  }
}
