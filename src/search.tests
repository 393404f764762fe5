import ./desk { Desk }
import ./samples { choral_ode }

// The start of a MATCH line.
data Offer { position: Text, score: Text, side: Text }

// Sends a search, which mustn't be refused.
fn offers(edit desk: Desk, search: Str) -> List<Offer> {
  reply = desk.send(search)
  found = reply.lines().filter_map(line => {
    ["MATCH", position, score, side, ..] = line.words().list() else return none
    Offer { position, score, side }
  })

  expect reply.ends_with("OK matches {found.size}")
  found
}

fn found_positions(edit desk: Desk, words: Str) -> Text {
  offers(edit desk, "FIND {words}").map(offer => offer.position).join(" ")
}

fn found_scores(edit desk: Desk, words: Str) -> Text {
  offers(edit desk, "FIND {words}").map(offer => "{offer.position} {offer.score}").join(", ")
}

fn hear(edit desk: Desk, words: Str) -> Text {
  offers(edit desk, "HEAR {words}")
    .map(offer => "{offer.position} {offer.score} {offer.side}")
    .join(", ")
}

// ## By words

const refrain =
  "αἴλινον αἴλινον εἰπέ, τὸ δ᾽ εὖ νικάτω. | Sing sorrow, sorrow, but let the good prevail."

// The refrain is speeches 2, 4 and 6.
fn agamemnon() -> Desk {
  var desk = Desk([
    "κύριός εἰμι θροεῖν // ὅδιον κράτος | I have power to tell // of the omen on the road",
    refrain,
    "κεδνὸς δὲ στρατόμαντις ἰδὼν | The army's wise seer saw",
    refrain,
    "τόσον περ εὔφρων ἁ καλά | So kind is the lovely goddess",
    refrain,
    "Ζεύς, ὅστις ποτ᾽ ἐστίν, εἰπέ | Zeus, whoever he may be",
  ])
  _ = desk.send("START")
  desk
}

test "a search shows each match's score, its side of the place, and both languages" {
  var desk = agamemnon()
  _ = desk.send("GO 4")
  expect desk.send("FIND {each("αιλινον ειπε", "αἴλινον εἰπέ,", "ΑΊΛΙΝΟΝ ΕΙΠΈ")}") == """
    MATCH 6.1 100 ahead {refrain}
    MATCH 4.1 100 here {refrain}
    MATCH 2.1 100 behind {refrain}
    MATCH 7.1 50 ahead Ζεύς, ὅστις ποτ᾽ ἐστίν, εἰπέ | Zeus, whoever he may be
    OK matches 4
    """
}

test "of a chorus's repeats, the nearest ahead wins, and then the nearest behind" {
  var desk = agamemnon()
  expect found_positions(edit desk, "ευ νικατω") == "2.1 4.1 6.1"
  for (place, order) in [
    (1, "2.1 4.1 6.1"),
    (2, "4.1 6.1 2.1"),
    (5, "6.1 4.1 2.1"),
    (7, "6.1 4.1 2.1"),
    (3, "4.1 6.1 2.1"),
  ] {
    _ = desk.send("GO {place}")
    expect found_positions(edit desk, "ευ νικατω") == order
  }

  _ = desk.send("BLANK")
  expect found_positions(edit desk, "ευ νικατω") == "4.1 6.1 2.1"
}

test "words are found across a pause or a speech's end, by their stem, or in translation" {
  var desk = agamemnon()
  expect found_positions(edit desk, "θροειν οδιον") == "1.2 1.1"
  expect found_positions(edit desk, "ιδων αιλινον").starts_with("4.1 ")
  expect found_positions(edit desk, "στρατ") == "3.1"
  expect found_positions(edit desk, "lovely GODDESS") == "5.1"
}

test "a word is found in capitals, or without a stroke or a breathing that's a character of its own" {
  (written, typed) = each(
    ("große", "GROSSE"),
    ("ışık", "IŞIK"),
    ("Łódź", "lodz"),
    ("søster", "soster"),
    ("Œdipe", "oedipe"),
    ("\u{2bd}Ελένη", "ελενη"),
  )
  var desk = Desk(["α | {written}"])
  expect desk.send("FIND {typed}").starts_with("MATCH 1.1 100 ")
}

test "a word is found without the punctuation that's inside it" {
  (written, typed) = each(
    ("I don't know", "i dont know"),
    ("Go—don’t stay", "go dont stay"),
    ("ἀν[δρ]ῶν", "ανδρων"),
    ("ὅ,τι", "οτι"),
    ("to-morrow", "tomorrow"),
  )
  var desk = Desk(["{written} | {written}"])
  expect desk.send("FIND {typed}").starts_with("MATCH 1.1 100 ")
}

fn punctuated_play() -> Desk {
  Desk([
    "ἐν δόμοις πενθεροῦ | In my father-in-law's house.",
    "πατὴρ ἐν οἴκῳ | My father in the house.",
    "ἑάλωκεν | He is o'er-ta'en.",
    "ὅτι αὔριον ἥξει | He comes tomorrow.",
    "τὸ δ᾽ εὖ νικάτω | Let the good prevail.",
  ])
}

test "a word is found with only some of its punctuation" {
  (words, found) = each(
    ("father-in-laws house", "1.1 100, 2.1 68"),
    ("father in laws house", "1.1 100, 2.1 68"),
    ("oer-taen", "3.1 100"),
    ("oer taen", "3.1 100"),
    ("o'ertaen", "3.1 100"),
  )
  var desk = punctuated_play()
  expect found_scores(edit desk, words) == found
}

test "a word is found with punctuation that the play doesn't have, but not with a space or a dash" {
  (words, found) = each(
    ("to-morrow", "4.1 100"),
    ("ό,τι", "4.1 100"),
    ("to-morrow night", "4.1 50"),
    ("πατ΄ηρ", "2.1 100"),
    ("δ'ευ", "5.1 100"),
    ("δ΄ευ νι-κατω", "5.1 100"),
    ("to morrow", ""),
    ("to—morrow", ""),
    ("to–morrow", ""),
  )
  var desk = punctuated_play()
  expect found_scores(edit desk, words) == found
}

test "a no-break space divides two words, and a soft hyphen doesn't" {
  (words, found) = each(
    ("strong men", "1.1 100"),
    ("strongmen", "1.1 50"),
    ("tomorrow", "2.1 100"),
    ("to morrow", ""),
  )
  var desk = Desk(["α | strong\u{a0}men", "β | to\u{ad}morrow"])
  expect found_scores(edit desk, words) == found
}

test "a search needs a few words, and may find nothing" {
  var desk = agamemnon()
  expect desk.send("FIND {"κοαξ ".repeat(20)}") == "OK matches 0"
  expect desk.send("FIND {each("", "?!", "κοαξ ".repeat(21))}") == "ERR words"
}

test "each mark counts as a space toward the 20 words" {
  mark = each("'", "-", "΄", "ˊ")
  var desk = Desk(["{"κο".repeat(20)} | a"])
  expect found_scores(edit desk, "κο{mark}".repeat(20)) == "1.1 100"
  expect desk.send("FIND {"κο{mark}".repeat(21)}") == "ERR words"
}

table Word | accented: Str | bare: Str {
  alas     | "ἰώ"          | "ιω"
  woe      | "Οἴμοι,"      | "οιμοι"
  hades    | "Ἅιδῃ·"       | "αιδη"
}

data Line { original: Word, translation: Word, starts_speech: Bool }

// Adds a caption for each line, and returns their positions.
fn add_lines(edit desk: Desk, lines: [Line], spelling: fn(Word) -> Text) -> List<Text> {
  var speeches = List<List<Line>>(), positions = List<Text>()
  for line in lines {
    if line.starts_speech or speeches.is_empty() { speeches.push([]) }
    speeches[speeches.size - 1].push(line)
    positions.push("{speeches.size}.{speeches[speeches.size - 1].size}")
  }

  for speech in speeches {
    original = speech.map(line => spelling(line.original)).join("//")
    translation = speech.map(line => spelling(line.translation)).join("//")
    expect desk.send("ADD {original}|{translation}").starts_with("CAPTION")
  }

  positions
}

type Lines = List<Line> where 1 <= it.size <= 30

test "from every place, a word's repeats are offered as in a plain list, however it's accented" (
  lines: Lines,
  heard: Word,
  has_accents: Bool,
) {
  var desk = Desk([])
  positions =
    add_lines(edit desk, lines, word => if has_accents { word.accented } else { word.bare })
  repeats = List
    .filled_by(lines.size, i => i)
    .filter(i => lines[i].original == heard or lines[i].translation == heard)
  _ = desk.send("START")
  for shown in 0..=lines.size {
    order = repeats.filter(i => i >= shown) + repeats.filter(i => i < shown).reversed()
    expected = order.first_items(8).map(i => positions[i]).join(" ")
    for typed in [heard.accented, heard.bare] {
      expect found_positions(edit desk, typed) == expected
    }

    _ = desk.send("NEXT")
  }
}

// ## By sound

test "HEAR replies as FIND does, in either alphabet and however the words are divided" {
  var desk = Desk(choral_ode)
  expect desk.send(each("HEAR elinon ipe", "HEAR ΕΛΙΝΟΝ ΙΠΕ", "hear elinonipe")) == """
    MATCH 1.1 100 ahead αἴλινον αἴλινον εἰπέ, | Sing sorrow, sorrow, //
    MATCH 3.1 100 ahead αἴλινον αἴλινον εἰπέ, | Sing sorrow, sorrow, //
    OK matches 2
    """
  expect desk.send("FIND elinon ipe") == "OK matches 0"
}

test "HEAR finds the original by its modern sounds, and doesn't search the translation" {
  (words, found) = each(
    ("evangelou fanendos", "5.1 100 ahead"),
    ("to pathi mathos", "2.1 100 ahead"),
    ("pathi math", "2.1 100 ahead"),
    ("we learn by suffering", ""),
    ("to def nikato", "1.2 100 ahead, 3.2 100 ahead, 2.1 81 ahead"),
    ("το δε ευ νικάτω", "1.2 100 ahead, 3.2 100 ahead, 2.1 81 ahead"),
  )
  var desk = Desk(choral_ode)
  expect hear(edit desk, words) == found
}

test "joining two words changes their sounds if it makes a pair of letters" {
  (words, found) = each(("το υδωρ", "1.1 100 ahead"), ("toidor", "1.1 100 ahead"), ("τουδωρ", ""))
  var desk = Desk(["τὸ ὕδωρ | the water"])
  expect hear(edit desk, words) == found
}

test "HEAR allows for slips, down to a score of 70" {
  (words, found) = each(
    ("pathei mathos", "2.1 90 ahead"),
    ("ailinon eipe", "1.1 72 ahead, 3.1 72 ahead"),
    ("fanendo ara", "5.1 70 ahead"),
    ("fanendo aram", ""),
    ("mathosa", "2.1 83 ahead"),
  )
  var desk = Desk(choral_ode)
  expect hear(edit desk, words) == found
}

test "sounds run on across a pause or a speech's end" {
  var desk = Desk(choral_ode)
  for line in ["START", "GO 5"] { _ = desk.send(line) }
  expect hear(edit desk, "ipe to def") == "3.2 100 behind, 1.2 100 behind"
  expect hear(edit desk, "nikato imi") == "4.1 100 behind"
}

test "HEAR searches the play as it now stands" {
  var desk = Desk(choral_ode)
  expect hear(edit desk, "imi") == "4.1 100 ahead"

  _ = desk.send("REMOVE 2")
  expect hear(edit desk, "imi") == "3.1 100 ahead"
  expect hear(edit desk, "pathi mathos") == ""

  for line in ["REPLACE 3 ἰὼ μοί | Oh!", "INSERT 1 οἴμοι | Alas!"] { _ = desk.send(line) }
  expect hear(edit desk, "imi") == "1.1 100 ahead"
}

test "HEAR takes 1 to 100 sounds, in any number of words" {
  var desk = Desk(choral_ode)
  expect desk.send("HEAR{each("", " ...", " {"la ".repeat(50)}l", " {"ξ".repeat(51)}")}")
    == "ERR words"
  expect desk.send("HEAR {each("la ".repeat(50), "ll aa ".repeat(50), "ξ".repeat(50), "ψ")}")
    == "OK matches 0"
  expect hear(edit desk, "θ") == "2.1 100 ahead"
}

test "one slip in the longest search is enough to score under 100" {
  var desk = Desk(["{"λα".repeat(50)} | a"])
  expect hear(edit desk, "la".repeat(50)) == "1.1 100 ahead"
  expect hear(edit desk, "{"la".repeat(25)}ma{"la".repeat(24)}") == "1.1 99 ahead"
}

test "from every place, HEAR offers the eight nearest of a line's repeats, those ahead first" {
  var desk = Desk(List.filled(12, "οἴμοι τάλας | Alas!"[..]))
  _ = desk.send("START")
  for place in 1..=12 {
    _ = desk.send("NEXT")
    ahead = List.filled_by(12 - place, i => "{place + 1 + i}.1 100 ahead")
    behind = List.filled_by(place - 1, i => "{place - 1 - i}.1 100 behind")
    expected = ahead + ["{place}.1 100 here"] + behind
    expect hear(edit desk, "imi talas") == expected.first_items(8).join(", ")
  }
}
