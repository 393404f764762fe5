test "case, accents, breathings and punctuation don't count" {
  spelling =
    each("Ὦ ΤΎΜΒΟΣ, τῷ Ἅιδῃ·", "ω τυμβος τω αιδη", "«ώ τύμβος»—τώ Άϊδη;", "ω τυμ\u{ad}βοϲ τω αιδη")
  expect hear_keys(each(spelling, unicode.nfd(spelling))) == ["ω", "τυμβοσ", "τω", "αιδη"]
}

expect hear_keys("Créon’s ﬁnal décret") == ["creon", "s", "final", "decret"]
expect hear_keys("… \u{301} //").is_empty()

test "every way of marking an elision is the same" {
  expect hear_keys("ἀλλ{each("'", "’", "᾽", "ʼ", "᾿", "\u{313}", "")} ἐγώ") == ["αλλ", "εγω"]
}

test "every Greek and accented Latin letter has the key of its bare letter" {
  for (first, last) in [(0xc0, 0x24f), (0x386, 0x3ce), (0x1e00, 0x1fff)] {
    for code in first..=last {
      letter = Char.of(u32(code)) else panic("these are all characters")
      if not unicode.is_letter(letter) { continue }
      bare = unicode.nfd("{letter}").char_list()[0]
      expect hear_keys("κ{letter}ν") == hear_keys("κ{bare}ν")

      // These three hold a dot or an apostrophe, which divides them as it does when it's typed.
      expect hear_keys("κ{letter}ν").size == if letter is 'Ŀ' | 'ŀ' | 'ŉ' { 2 } else { 1 }
    }
  }
}

fn characters(first: Int, last: Int) -> List<Char> {
  List.filled_by(last - first + 1, i => first + i).filter_map(code => Char.of(u32(code)))
}

// Accented letters are tested above. In capitals, an iota subscript becomes a letter of its own.
test "every bare letter of every alphabet has the same key in either case" {
  differing = characters(0, 0x1ffff).filter(c => {
    letter = "{c}"
    unicode.is_letter(c)
      and unicode.nfd(letter) == letter
      and (hear_keys(unicode.upper(letter)) != hear_keys(letter)
        or hear_keys(unicode.lower(letter)) != hear_keys(letter))
  })

  expect differing == []
}

test "every Latin letter of Europe's languages, but for thorn, can be typed in ASCII" {
  untypable = characters(0xc0, 0x17f).filter(c => not hear_keys("{c}").all(key => key.is_ascii()))
  expect untypable == ['Þ', 'þ']
}

test "no accent, breathing or apostrophe that stands beside a word is taken for a letter of it" {
  blocks = characters(0x2b9, 0x2df) + characters(0x2e5, 0x2ff) + characters(0x1fbd, 0x1ffe)
  signs = blocks.filter(c => unicode.upper("{c}") == unicode.lower("{c}")) + ['\u{374}', '\u{384}']
  expect signs.filter(sign => hear_keys("{sign}Ελένη{sign}") != ["ελενη"]) == []
}

test "a modifier letter divides a word for FIND, but not for HEAR" {
  word = "πα{each("ˊ", "ʽ", "\u{374}")}τηρ"
  expect find_keys(word) == ["πα", "τηρ"]
  expect hear_keys(word) == ["πατηρ"]
}
