// What claims mean by the words of a text, whether the operator typed it or the audience reads it.
// A word is given as its code points.

pub spec fn words_in(text: [u8]) -> [List<Int>] { words_among(utf8_chars(text)) }

pub spec fn words_among(codes: [Int]) -> [List<Int>] {
  codes.split_where(code => is_gap(code)).filter(word => word.any(code => is_ink(code)))
}

// The words between each two pauses. A pause that divides nothing doesn't count.
pub spec fn passages_in(text: [u8]) -> [List<List<Int>>] {
  text.text_parts("//").map(part => words_in(part)).filter(words => words.size > 0)
}

// Unicode's white space, apart from the no-break spaces.
pub spec fn is_gap(code: Int) -> Bool {
  code is 9..=13 | 0x20 | 0x85 | 0x1680 | 0x2028 | 0x2029 | 0x205f | 0x3000
    or (0x2000 <= code <= 0x200a and code != 0x2007)
}

// Neither a no-break space nor a character that only joins or parts its neighbors can be seen.
pub spec fn is_ink(code: Int) -> Bool {
  not is_gap(code)
    and code is not 0xa0 | 0x2007 | 0x202f
    and code is not 0xad | 0x200b..=0x200d | 0x2060 | 0xfeff
}

spec fn is_word(codes: [Int]) -> Bool {
  codes.any(code => is_ink(code)) and not codes.any(code => is_gap(code))
}

pub spec fn are_words(texts: [Text]) -> Bool {
  every text in texts { is_word(utf8_chars(text)) }
}

pub spec fn decoded(words: [Text]) -> [List<Int>] { words.map(word => utf8_chars(word)) }

pub proof fn has_only_words(codes: [Int]) {
  claim every word in words_among(codes) { is_word(word) }
}

proof fn space_divides(left: [Int], right: [Int]) {
  claim (left + [0x20] + right).split_where(code => is_gap(code))
    == left.split_where(code => is_gap(code)) + right.split_where(code => is_gap(code))
}

// Words that are joined by spaces read back as the same words.
pub proof fn joined_words_read_back(words: [Text]) {
  require words.size > 0, are_words(words)
  claim is_utf8(words.join(" "))
  claim words_in(words.join(" ")) == decoded(words)
  claim utf8_chars(words.join(" ")).size == words.sum(word => word.char_count() + 1) - 1

  earlier = words[..words.size - 1]
  last = words[words.size - 1]
  prove words_in(last) == [utf8_chars(last)]
  if earlier.size > 0 {
    joined_words_read_back(earlier)
    utf8_chars_join(earlier.join(" "), " ")
    prove utf8_chars(words.join(" ")) == utf8_chars(earlier.join(" ")) + [0x20] + utf8_chars(last)
    space_divides(utf8_chars(earlier.join(" ")), utf8_chars(last))
    prove words_in(words.join(" ")) == words_in(earlier.join(" ")) + words_in(last)
  }
}
