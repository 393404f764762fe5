fn scores(heard: Str, captions: [Str]) -> List<Int> {
  var listener = Listener(sounds.of_text(heard))
  captions.map(caption => listener.score_next(caption))
}

test "each sound that's added, dropped or changed is a slip, and a score under 70 is no match" {
  (heard, score) = each(
    ("pathi mathos", 100),
    ("thi ma", 100),
    ("pathei mathos", 90),
    ("pathi nathos", 88),
    ("pathi athos", 87),
    ("lathi nathol", 0),
    ("pathi mato lnr", 0),
    ("pathi math lnr", 70),
  )
  expect scores(heard, ["τῶι πάθει μάθος"]) == [score]
}

test "a stretch that spans captions scores where it ends" {
  expect scores("ipe to", ["εἰ", "", "πέ,", "τὸ δ᾽", "εὖ"]) == [0, 0, 0, 100, 0]
}

test "a stretch has to end on a sound that was heard" {
  expect scores("mathosa", ["μάθος", "ἐ"]) == [83, 0]
  expect scores("mathosa", ["μάθος", "ἐά"]) == [83, 83]
}

test "a sound that carries on into later captions belongs to the one where it began" {
  expect scores("imi", ["οἴμοι", "ἢ", "…", "εἰ", "μή"]) == [100, 0, 0, 0, 100]
}

// The fewest slips that turn one list into the other.
fn distance(from: [Char], to: [Char]) -> Int {
  var slips = List.filled_by(from.size + 1, i => List.filled_by(to.size + 1, j => i + j))
  for i, a in from {
    for j, b in to {
      kept = slips[i][j] + if a == b { 0 } else { 1 }
      slips[i + 1][j + 1] = min(kept, min(slips[i][j + 1], slips[i + 1][j]) + 1)
    }
  }

  slips[from.size][to.size]
}

// Tries every stretch, with each heard sound that it could end on. The later ones are dropped.
fn slow_scores(heard: [Char], captions: [List<Char>]) -> List<Int> {
  var played = List<Char>()
  captions.map(caption => {
    var fewest = heard.size
    for sound in caption {
      if played.last() == sound { continue }
      for i, typed in heard {
        if typed != sound { continue }
        for start in 0..=played.size {
          fewest = min(fewest, distance(heard[..i], played[start..]) + heard.size - 1 - i)
        }
      }

      played.push(sound)
    }

    score = 100 * (heard.size - fewest) / heard.size
    if score < 70 { 0 } else { score }
  })
}

// With so few, near matches are common. No two of them are read as a pair.
type Letter = a | l | m

type Heard = List<Letter> where 1 <= it.size <= 24
type Spoken = List<Letter> where it.size <= 8
type Captions = List<Spoken> where it.size <= 6

fn written(letters: [Letter]) -> Text { letters.map(letter => letter.name).join("") }

test "the listener agrees with trying every stretch" (heard: Heard, captions: Captions) {
  var typed = written(heard).char_list()
  typed.dedup()
  texts = captions.map(caption => written(caption))
  expect scores(written(heard), texts.map(text => text[..]))
    == slow_scores(typed, texts.map(text => text.char_list()))
}

type Slip = added(Letter) | dropped | changed(Letter)
type Slips = List<(u8, Slip)> where it.size <= 5

test "it agrees too when a line is misheard, wherever the captions divide it" (
  slips: Slips,
  division: u8,
) {
  line = "elinonelinonipe".char_list()
  var heard = copy line[2..]
  for (place, slip) in slips {
    at = Int(place) % heard.size
    match slip {
      :added(letter) => heard.insert(at, letter.name.char_list()[0])
      :dropped => _ = heard.remove(at)
      :changed(letter) => heard[at] = letter.name.char_list()[0]
    }
  }

  heard.dedup()
  cut = Int(division) % line.size
  captions: List<List<Char>> = [line[..cut], line[cut..], "totef".char_list()]
  texts = captions.map(caption => Text.from_chars(caption))
  expect scores(Text.from_chars(heard), texts.map(text => text[..])) == slow_scores(heard, captions)
}
