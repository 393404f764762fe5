fn written(captions: [Caption]) -> List<Text> {
  captions.map(caption => "{caption.original.join(" ")}|{caption.text()}")
}

fn divided(speech: Str) -> List<Text> { written(divide(script.parse_speech(speech))) }

test "words that would fit in one caption are still divided by a pause" {
  expect divided("ὄλωλα // τέκνον | I am lost, // child.") == ["ὄλωλα|I am lost,", "τέκνον|child."]
}

test "the original is shared among a passage's captions" {
  expect divided(
    "πολλὰ τὰ δεινὰ κοὐδὲν ἀνθρώπου δεινότερον πέλει | Many are the wonders, and none of them is more wonderful than man."
  )
    == [
      "πολλὰ τὰ δεινὰ|Many are the wonders,",
      "κοὐδὲν ἀνθρώπου δεινότερον πέλει|and none of them is more wonderful than man.",
    ]
}

test "an original of one word goes with the first caption" {
  word = "o".repeat(40)
  expect divided("ἰώ | {word} {word}") == ["ἰώ|{word}", "|{word}"]
}

test "a caption ends with a sentence in German quotation marks" {
  quoted = each("„Begrabt ihn nicht!“", "»Begrabt ihn nicht!«", "‚Begrabt ihn nicht!‘")
  expect divided("α β γ δ | Er sagte: {quoted} Aber ich werde gehen und Erde auf ihn häufen.")
    == ["α β|Er sagte: {quoted}", "γ δ|Aber ich werde gehen und Erde auf ihn häufen."]
}

test "a caption ends with a sentence in Arabic or Hindi" {
  (first, second) = each(
    ("من قتل الملك في هذا الليل؟", "لا أحد في المدينة يعرف اسم القاتل حتى هذا اليوم"),
    ("राजा को किसने मारा था।", "नगर में कोई भी उस हत्यारे का नाम आज तक नहीं जानता है"),
  )
  expect divided("α | {first} {second}") == ["α|{first}", "|{second}"]
}

type Padding = Int where 0 <= it <= 54
data Word { padding: Padding, ends_sentence: Bool }

// Each word is different, so that one out of place is noticed.
fn spelled(words: [Word]) -> List<Text> {
  var texts: List<Text> = ["ὦ"]
  for i, word in words {
    texts.push("{i}{"ὦ".repeat(word.padding)}{if word.ends_sentence { "." } else { "" }}")
  }

  texts
}

test "each passage keeps its words in both languages, in captions that fit" (
  pairs: List<(List<Word>, List<Word>)>,
) {
  passages = pairs.map(pair => Passage { original: spelled(pair.0), translation: spelled(pair.1) })
  captions = divide(passages)
  expect captions.all(caption => 1 <= caption.text().char_count() <= 60)
  for number, passage in passages {
    own = captions.filter(caption => caption.passage == number)
    expect own.flat_map(caption => caption.original) == passage.original
    expect own.map(caption => caption.text()).join(" ") == passage.translation.join(" ")
  }
}

// ## Moving a break

fn with_first_break(speech: Str, count: Int) -> List<Text> {
  var captions = divide(script.parse_speech(speech))
  move_break(edit captions, 0, count)
  written(captions)
}

test "a break at a pause can be named, but not moved" {
  speech = "ὄλωλα // τέκνον | I am lost, // my child."
  expect with_first_break(speech, 3) == divided(speech)
  expect with_first_break(speech, each(0, 2, 4, 5)) fails :break_pause
}

test "either caption may have 60 characters, however many bytes they take, but not 61" {
  long = "ὦ".repeat(58)
  expect with_first_break("α β γ | {long} a {long}", 1) == ["α|{long}", "β γ|a {long}"]
  expect with_first_break("α β γ | {long} a {long}", 2) == ["α β|{long} a", "γ|{long}"]
  expect with_first_break("α β γ | {long} a {long}!", 1) fails :break_wide
  expect with_first_break("α β γ | {long}! a {long}", 2) fails :break_wide
}

test "words that a no-break space holds together count as one" {
  long = "o".repeat(40)
  expect with_first_break("α β γ δ | {long} a\u{a0}b c {long}", 3)
    == ["α β γ|{long} a\u{a0}b c", "δ|{long}"]
}

test "a moved break may leave a caption with none of the original" {
  long = "o".repeat(40)
  expect with_first_break("α β | {long} a b {long}", 3) == ["α β|{long} a b", "|{long}"]
}

// Builds a speech afresh, with this many translated words in each caption. Returns none if a
// caption would be empty, be too wide or run past a pause.
fn divided_by_hand(passages: [Passage], sizes: [Int]) -> List<Caption>? {
  var captions = List<Caption>(), passage = 0, start = 0
  for size in sizes {
    Passage { original, translation } = try passages.get(passage)
    end = start + size
    if size < 1 or end > translation.size { return none }
    if translation[start..end].join(" ").char_count() > 60 { return none }

    // An original word goes with the translated word that's as far through the passage.
    var spoken = List<Text>()
    for i, word in original {
      if start <= i * translation.size / original.size < end { spoken.push(word) }
    }

    captions.push(Caption { passage, original: spoken, translation: translation[start..end] })
    start = end % translation.size
    if start == 0 { passage += 1 }
  }

  captions
}

// These are short, so that most breaks have room to move.
fn short_words(count: u8) -> List<Text> {
  List.filled_by(count % 50 + 1, i => "{i}{"ὦ".repeat(i % 5)}{if i % 6 == 5 { "." } else { "" }}")
}

type Shift = Int where -8 <= it <= 8

test "after any moves, a speech is as if it had been divided that way at first" (
  lengths: List<(u8, u8)>,
  moves: List<(u8, Shift)>,
) {
  passages = (lengths + [(12, 19)]).map(pair => Passage {
    original: short_words(pair.0),
    translation: short_words(pair.1),
  })

  var captions = divide(passages)
  for (choice, shift) in moves {
    at = choice % captions.size
    var sizes = captions.map(caption => Int(caption.translation.size))
    sizes[at] += shift

    var expected: List<Caption>? = none
    if at + 1 < sizes.size {
      sizes[at + 1] -= shift
      expected = divided_by_hand(passages, sizes)
    }

    before = captions
    if expected is some(moved) {
      move_break(edit captions, at, sizes[at])
      expect captions == moved
    } else {
      expect move_break(edit captions, at, sizes[at]) fails _
      expect captions == before
    }
  }
}
