import unicode

fn broken(text: Str) -> List<Text> {
  var words = List<Text>()
  for word in text.words() { words.push(word) }
  into_runs(words).map(run => run.join(" "))
}

test "60 characters fit, however many bytes they take, and 61 don't" {
  half = "ὦ".repeat(29)
  expect broken("{half}. {half}") == ["{half}. {half}"]
  expect broken("{half}. {half}!") == ["{half}.", "{half}!"]
}

test "a word of the full width gets a caption to itself" {
  word = "o".repeat(60)
  expect broken("a {word} b") == ["a", word, "b"]
}

test "a caption ends with a sentence if it can, even inside quotation marks" {
  expect broken("He said, “Bury no one.” But I will go, and I will heap the earth on him.")
    == ["He said, “Bury no one.”", "But I will go, and I will heap the earth on him."]
}

test "failing that, it ends with a clause" {
  expect broken("Many are the wonders, and none of them is more wonderful than man.")
    == ["Many are the wonders,", "and none of them is more wonderful than man."]
}

test "without punctuation, the captions are about even" {
  expect broken("he crosses the grey sea before the storms of the winter south wind")
    == ["he crosses the grey sea before the", "storms of the winter south wind"]
}

test "a short cry doesn't flash by in a caption of its own" {
  expect broken("Oh! he crosses the grey sea before the storms of the winter wind")[0]
    == "Oh! he crosses the grey sea before"
}

test "nor does a cry at the end" {
  expect broken("he crosses the grey sea before the storms of a winter wind. Oh!")[1]
    == "the storms of a winter wind. Oh!"
}

test "an extra caption is better than a break in the middle of a phrase" {
  expect broken(
    "Last of all shall I pass thither, and far most miserably of all, before the term of my sorry life is wholly spent."
  )
    == [
      "Last of all shall I pass thither,",
      "and far most miserably of all,",
      "before the term of my sorry life is wholly spent.",
    ]
}

// Unicode's own list, in every script and facing either way.
fn quotation_marks() -> List<Text> {
  bounds = unicode.property_ranges("Quotation_Mark") else panic("Unicode has this property")
  var marks = List<Text>()
  for range in bounds.chunks(2) {
    for code in range[0]..=range[1] {
      marks.push("{Char.of(u32(code)) else panic("a mark is a character")}")
    }
  }

  marks
}

// Tells what kind of place a word's ending makes, from whether a caption ends there. A sentence's
// end beats another that's further from the middle, and a clause's beats only the plain words.
fn place_made_by(ending: Str) -> Boundary {
  wins = ["", "."].map(rival => {
    text = "{"aaaa ".repeat(4)}bbb{ending} aaaa aaaa aaaa aaaa{rival} aaaa aaaa aaaa aaaa"
    broken(text)[0].ends_with("bbb{ending}")
  })

  if wins[1] { :sentence } else if wins[0] { :clause } else { :word }
}

test "every mark that ends a sentence or a clause does so before any quotation mark" {
  (marks, place) = each(
    (".!?…;\u{37e}؟؛۔।॥。！？", Boundary.sentence),
    (",:—–·\u{387}،，、", Boundary.clause),
    ("a-", Boundary.word),
  )
  closings = quotation_marks() + ["", ")", "]", "‘“"]
  endings = marks.char_list().flat_map(mark => closings.map(closing => "{mark}{closing}"))
  expect endings.filter(ending => place_made_by(ending) != place) == []
}

test "a full stop ends a sentence before a no-break space, but not before an invisible character" {
  expect place_made_by(".\u{a0}") == :sentence
  expect place_made_by(".{each("\u{ad}", "\u{200b}")}") == :word
}

// ## Marks that stand alone

table Lone    | mark: Str {
  opening     | "«"
  closing     | "»"
  exclamation | "!"
  question    | "?"
  semicolon   | ";"
  colon       | ":"
}

type Letters = Int where 1 <= it <= 59
type Token = short | long(Letters) | sentence(Letters) | lone(Lone)

fn Token.written(self) -> Text {
  match self {
    :short => "mots"
    :long(letters) => "o".repeat(letters)
    :sentence(letters) => "{"o".repeat(letters)}."
    :lone(kind) => kind.mark
  }
}

fn belong_together(left: Token, right: Token) -> Bool {
  left is :lone(:opening) or (right is :lone(kind) and kind != :opening)
}

test "a lone mark is parted from its word only if they can't fit one caption" (
  tokens: List<Token>,
) {
  words = tokens.map(token => token.written())
  var start = 0
  for run in into_runs(words) {
    end = start + run.size
    if end < tokens.size and belong_together(tokens[end - 1], tokens[end]) {
      // Either the two are too wide, or they are with the others that have to stay with them.
      var first = end - 1
      while first > start and belong_together(tokens[first - 1], tokens[first]) { first -= 1 }
      expect words[first..end + 1].join(" ").char_count() > 60
    }

    start = end
  }
}

test "wherever a sentence ends, a lone mark after it goes into the same caption" {
  marks = each("»", "!", "! »", "» »", "\u{a0}»", "\u{37e}")
  first = "{"mots ".repeat(each(4..=9))}fin. {marks}"
  expect broken("{first} {"puis ".repeat(8)}")[0] == first
}

test "a lone » ends a sentence only if the word before it does" {
  expect broken("il a dit « les mots » et puis il est parti sans rien dire à personne")[0]
    == "il a dit « les mots » et puis il"
}

test "a mark that can't fit with its word goes with its other neighbor" {
  word = "o".repeat(59)
  expect broken("dit « {word} » hier") == ["dit «", word, "» hier"]
}
