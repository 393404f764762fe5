fn scores(typed: Str, captions: [Str]) -> List<Int> {
  var scanner = Scanner(letters.words(typed))
  captions.map(caption => scanner.score_next(caption))
}

test "a whole phrase beats one with a gap, a wrong ending, a missing word or the wrong order" {
  (caption, score) = each(
    ("Ἔρως ἀνίκατε μάχαν", 100),
    ("Ἔρως ὦ ἀνίκατε μάχαν", 91),
    ("Ἔρως ἀνίκητε μάχαν", 83),
    ("Ἔρως ἀνίκατε", 66),
    ("μάχαν ἀνίκατε Ἔρως", 33),
    ("πολλὰ τὰ δεινά", 0),
  )
  expect scores("ερως ανικατε μαχαν", [caption]) == [score]
}

test "a phrase that spans captions scores where it ends" {
  expect scores("b c", ["a b", "", "c d", "e"]) == [50, 0, 100, 0]
}

test "one word of the play can't match two that were typed" {
  expect scores("ιω ιω", ["ἰώ"]) == [50]
}

test "Arabic's stretching stroke, whose key is empty, doesn't hide a word" {
  expect scores(each("a b", "a-ـ b", "ـ-a b"), [each("a b", "a-ـ b", "a ـ-b")]) == [100]
}

// Only the last two share a stem.
type Cry = io | iou | oimoi | oimot

// Tries every way of pairing typed words with spoken ones, in order, that ends with the last
// spoken.
fn slow_points(typed: [Cry], spoken: [Cry]) -> Int {
  last = spoken.size - 1
  var best = 0
  for i, word in typed {
    is_near = word is :oimoi | :oimot and spoken[last] is :oimoi | :oimot
    if word != spoken[last] and not is_near { continue }
    points = if word == spoken[last] { 4 } else { 2 }
    best = max(best, points)
    for end in 1..=last {
      best = max(best, slow_points(typed[..i], spoken[..end]) - (last - end) + points)
    }
  }

  best
}

type Typed = List<Cry> where 1 <= it.size <= 4
type Spoken = List<Cry> where it.size <= 16

test "the scanner agrees with trying every pairing" (typed: Typed, spoken: Spoken) {
  var scanner = Scanner(letters.words(typed.map(word => word.name).join(" ")))
  for at, word in spoken {
    expect scanner.score_next(word.name) == 25 * slow_points(typed, spoken[..at + 1]) / typed.size
  }
}

// A phrase is written in pieces, each with a space, a dash or a mark after it. Joined pieces often
// spell the same word, or share its stem.
type Piece = o | i | oi | oio | oioi
type Joint = space | dash | mark | other_mark
type Phrase = List<(Piece, Joint)> where 1 <= it.size <= 5

const marks: List<Text> = ["'", "’", "᾽", "ʼ", "-", ",", "[", "⟩", "΄", "´", "`", "ˊ", "ʽ", ".'"]

fn written(phrase: [(Piece, Joint)], mark: Str) -> Text {
  parts = phrase.map(
    ((piece, joint)) => piece.name + match joint {
      :space => " "
      :dash => "—"
      :mark => mark
      :other_mark => "-"
    }
  )

  parts.join("")
}

// Every way to write a phrase without punctuation, with each mark left out or made a space.
fn plain_spellings(phrase: [(Piece, Joint)]) -> List<Text> {
  (piece, joint) = phrase.first() else return [""]
  gaps: List<Text> = if joint is :space | :dash or phrase.size == 1 { [" "] } else { ["", " "] }
  plain_spellings(phrase[1..]).flat_map(rest => gaps.map(gap => "{piece.name}{gap}{rest}"))
}

type Mark = Int where 0 <= it < marks.size

test "each mark, typed or in the play, is nothing or a space, whichever is better for the caption" (
  typed: Phrase,
  first: Phrase,
  second: Phrase,
  mark: Mark,
) {
  var best = [0, 0]
  for spelling in plain_spellings(typed) {
    for earlier in plain_spellings(first) {
      for later in plain_spellings(second) {
        for i, score in scores(spelling, [earlier, later]) { best[i] = max(best[i], score) }
      }
    }
  }

  captions = [written(first, marks[mark]), written(second, marks[mark])]
  expect scores(written(typed, marks[mark]), [captions[0], captions[1]]) == best
}

test "any spelling of a caption's words without their marks scores 100" (spoken: Phrase) {
  caption = written(spoken, marks[each(0..marks.size)])
  for typed in plain_spellings(spoken) { expect scores(typed, [caption]) == [100] }
}

test "typing a mark anywhere inside a word never lowers a score" (mark: Mark) {
  typed =
    each("father-in-laws house", "tomorow", "Œdipe große", "ἀνίκητε", "राजा को", "왕을 죽였나")
  captions: [Str] = [
    "my father-in-law's own house",
    "to-morrow, Oedipe grosse",
    "Ἔρως ἀνίκατε",
    "राजा को किसने",
    "왕을 죽였나요",
  ]

  plain = scores(typed, captions)
  decomposed = unicode.nfd(typed)
  for (at, _) in unicode.char_indices(decomposed) {
    marked = "{decomposed[..at]}{marks[mark]}{decomposed[at..]}"
    for i, score in scores(marked, captions) { expect score >= plain[i] }
  }
}

test "the shortcut for a word with no mark does just what the long way does" (
  typed: Phrase,
  spoken: List<Piece>,
) {
  var short = Scanner(letters.words(written(typed, "-"))), long = copy short
  for piece in spoken {
    expect short.read_key(piece.name) == long.read_pieces([piece.name])
    expect short.carried == long.carried
  }
}
