fn translations(text: Str) -> List<Text> {
  parse_speech(text).map(passage => passage.translation.join("+"))
}

test "a pause divides both languages" {
  expect parse_speech("ἰὼ ἰώ // τί φῶ; | Alas! // What now?") == [
    Passage { original: ["ἰὼ", "ἰώ"], translation: ["Alas!"] },
    Passage { original: ["τί", "φῶ;"], translation: ["What", "now?"] },
  ]
}

test "a pause needs no spaces around it, and one slash isn't a pause" {
  expect translations("α//β|either/or//both") == ["either/or", "both"]
}

test "a pause that divides nothing is ignored" {
  expect translations("// α // // β | a // b //") == ["a", "b"]
}

test "any space but a no-break space ends a word" {
  expect translations("α |  a\tb\u{2003}c\u{a0}! \u{a0} ") == ["a+b+c\u{a0}!"]
}

test "a word of nothing but invisible characters is no word, in either language" {
  blanks = "\u{ad}\u{200b}\u{200c}\u{200d}\u{2060}\u{feff}\u{a0}\u{2007}\u{202f}"
  blank = each(blanks, blanks.repeat(7), "{blanks.char_list()[each(0..9)]}")
  expect parse_speech("{blank} α {blank} | {blank} // a{blank.first_bytes(3)} {blank}")
    == [Passage { original: ["α"], translation: ["a{blank.first_bytes(3)}"] }]
}

test "a speech needs both languages, with the same pauses" {
  expect parse_speech(each("", "α", "α | a | b")) fails :pair
  expect parse_speech(each("|", "α |", "| a", "α | //", "α | \u{a0}")) fails :empty
  expect parse_speech(each("α // β | a b", "α β | a // b")) fails :pauses
}

test "a word that no caption could hold is refused, unless it's in the original" {
  expect translations("{"ὦ".repeat(171)} | {"é".repeat(60)}") == ["é".repeat(60)]
  expect parse_speech("α | a {"é".repeat(61)}") fails :wide
}

type Token = word(u8) | pause

test "every word is read, in order, on its own side of each pause" (tokens: List<Token>) {
  var text = "first", expected: List<Text> = ["first"], is_after_pause = false
  for token in tokens {
    match token {
      :pause => text.add("//")
      :word(n) => {
        text.add(" ὦ{n}")
        if is_after_pause {
          expected.push("ὦ{n}")
        } else {
          expected[expected.size - 1].add("+ὦ{n}")
        }
      }
    }

    is_after_pause = token is :pause
  }

  expect translations("{text}|{text}") == expected
}
