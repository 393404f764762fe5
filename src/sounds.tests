import unicode

fn spoken(text: Str) -> Text { Text.from_chars(of_text(text)) }

test spoken {
  "οἴμοι."             => "imi"
  "τὸ δ᾽ εὖ νικάτω"    => "totefnikato"
  "το δε ευ νικάτω"    => "totefnikato"
  "to def nikato"      => "totefnikato"
  "εὐαγγέλου φανέντος" => "efankelufanentos"
  "τῶι πάθει"          => "topaθi"
  "ailinon eipe"       => "ailinoneipe"
  "ἀλλὰ ἄξ, ΣΣ"        => "alaks"
  "Ж 1 ϝ 22 þ"         => "ж1ϝ2þ"
  "Łódź, Œdipe"        => "lotsoetipe"
  "… // ?"             => ""
}

test "case, accents, breathings, iota subscripts and diaereses make no sound" {
  spelling = each("τῷ Ἅιδῃ ἀΰτει", "ΤΩ ΑΙΔΗ ΑΥΤΕΙ", "τω αιδη αυτει", "tô édï áfti")
  expect spoken(each(spelling, unicode.nfd(spelling))) == "toetiafti"
}

test "a pair never spans a space or punctuation" {
  mark = each(" ", "\u{a0}", "-", ",", "'", "’", "᾽", "ʼ", "[", "—")
  expect spoken("α{mark}ι t{mark}h γ{mark}γ") == "aithk"
}

test "a pair does span a modifier letter, though FIND takes that for a mark" {
  expect spoken("α{each("ˊ", "ʽ")}ι") == "e"
}

test "a text doesn't repeat the sound before it" {
  expect of_text("ἰὼ ἰώ", 'i') == ['o', 'i', 'o']
  expect of_text("ἢ εἰ", 'i') == []
}

// Each row has a sound or two, and then their spellings.
const rows: List<Text> = [
  "a α a",
  "e ε αι e",
  "i η ι υ ει οι υι i j y",
  "o ο ω ωι o w",
  "u ου u ou",
  "f β φ f v ph",
  "p π p b",
  "t τ δ t d dh",
  "k κ γ k g c q gh",
  "s σ ς ζ s z",
  "θ θ th",
  "h χ h ch kh",
  "l λ l",
  "m μ m",
  "n ν n",
  "r ρ r",
  "af αυ",
  "ef ευ",
  "if ηυ",
  "nk γγ γκ",
  "ks ξ x",
  "ps ψ",
]

fn listed_sounds() -> Map<Text, Text> {
  var listed = Map<Text, Text>()
  for row in rows {
    words = row.words().list()
    for spelling in words[1..] { listed[spelling] = words[0] }
  }

  listed
}

// Reads bare letters and spaces by looking them up in the table.
fn slow_sounds(text: [Char], listed: Map<Text, Text>) -> List<Char> {
  first = text.first() else return []
  if first == ' ' { return slow_sounds(text[1..], listed) }

  size = if text.size >= 2 and listed.has(Text.from_chars(text[..2])) { 2 } else { 1 }
  spelling = Text.from_chars(text[..size])
  var found = (listed.get(spelling) else spelling).char_list() + slow_sounds(text[size..], listed)
  found.dedup()
  found
}

const alphabet = "αβγδεζηθικλμνξοπρσςτυφχψωabcdefghijklmnopqrstuvwxyzж7 "

test "every two letters are read as the table says" {
  listed = listed_sounds()
  for first in alphabet.chars {
    for second in alphabet.chars {
      expect of_text("{first}{second}") == slow_sounds([first, second], listed)
    }
  }
}

test "where pairs overlap, the one on the left is taken" {
  listed = listed_sounds()
  letters = each("αεηιουω ", "γκξσ ", "cghkotu ")
  for first in letters.chars {
    for second in letters.chars {
      for third in letters.chars {
        for fourth in letters.chars {
          text = [first, second, third, fourth]
          expect of_text(Text.from_chars(text)) == slow_sounds(text, listed)
        }
      }
    }
  }
}
