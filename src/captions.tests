fn divided(speech: Str) -> List<Text> {
  divide(script.parse_speech(speech))
    .map(caption => "{caption.original.join(" ")}|{caption.text()}")
}

test "words that would fit in one caption are still divided by a pause" {
  expect divided("ὄλωλα // τέκνον | I am lost, // child.") == ["ὄλωλα|I am lost,", "τέκνον|child."]
}

test "the original is shared among a passage's captions" {
  expect divided(
    "πολλὰ τὰ δεινὰ κοὐδὲν ἀνθρώπου δεινότερον πέλει | Many are the wonders, and none of them is more wonderful than man."
  )
    == [
      "πολλὰ τὰ δεινὰ|Many are the wonders,",
      "κοὐδὲν ἀνθρώπου δεινότερον πέλει|and none of them is more wonderful than man.",
    ]
}

test "an original of one word goes with the first caption" {
  word = "o".repeat(40)
  expect divided("ἰώ | {word} {word}") == ["ἰώ|{word}", "|{word}"]
}

type Padding = Int where 0 <= it <= 54
data Word { padding: Padding, ends_sentence: Bool }

// Each word is different, so that one out of place is noticed.
fn spelled(words: [Word]) -> List<Text> {
  var texts: List<Text> = ["ὦ"]
  for i, word in words {
    texts.push("{i}{"ὦ".repeat(word.padding)}{if word.ends_sentence { "." } else { "" }}")
  }

  texts
}

test "each passage keeps its words in both languages, in captions that fit" (
  pairs: List<(List<Word>, List<Word>)>,
) {
  passages = pairs.map(pair => Passage { original: spelled(pair.0), translation: spelled(pair.1) })
  captions = divide(passages)
  expect captions.all(caption => 1 <= caption.text().char_count() <= 60)
  for number, passage in passages {
    own = captions.filter(caption => caption.passage == number)
    expect own.flat_map(caption => caption.original) == passage.original
    expect own.map(caption => caption.text()).join(" ") == passage.translation.join(" ")
  }
}
