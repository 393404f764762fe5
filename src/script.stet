// Reads a speech as the operator writes it: `original | translation`, with `//` at each pause.
import ./blanks { is_blank, is_breaking_space }
import ./breaks { max_width }
import ./rejection { Rejection }
import ./wording { passages_in, decoded, words_in }

pub const pause_mark = "//"

// The words that are spoken between two pauses, in both languages.
pub data Passage { original: List<Text>, translation: List<Text> }
  where every word in translation { word.char_count() <= max_width }

pub fn parse_speech(text: Str) -> List<Passage> {
  // The passages hold just the words that were typed, in order, each on its side of every pause.
  claim if succeeds {
    text.bytes.parts('|') is [said, meant]
      and result.map(passage => decoded(passage.original)) == passages_in(said)
      and result.map(passage => decoded(passage.translation)) == passages_in(meant)
  }

  claim if succeeds {
    every passage in result { wording.are_words(passage.translation) }
  }

  // A speech is accepted if its two languages have the same pauses, and each word can be shown.
  claim succeeds
    == (text.bytes.parts('|') is [said, meant]
      and 0 < passages_in(said).size
      and passages_in(said).size == passages_in(meant).size
      and every passage in passages_in(meant) {
        every word in passage { word.size <= 60 }
      })

  [original, translation] = text.split('|').list() else fail Rejection.pair
  originals = words_between_pauses(original)
  translations = words_between_pauses(translation)
  prove every part in translations {
    every word in part { utf8_chars(word).size == word.char_count() }
  }

  if originals.is_empty() or translations.is_empty() { fail Rejection.empty }
  if originals.size != translations.size { fail Rejection.pauses }
  if translations.any(part => part.any(word => word.char_count() > max_width)) {
    fail Rejection.wide
  }

  List.filled_by(originals.size, i => Passage {
    original: originals[i],
    translation: translations[i],
  })
}

// A mark at either end, or next to another, divides nothing and so doesn't count.
fn words_between_pauses(text: Str) -> List<List<Text>> {
  claim result.map(part => decoded(part)) == passages_in(text)
  claim every part in result { wording.are_words(part) }

  parts = text.split_text(pause_mark).map(part => words(part))
  prove parts.map(part => decoded(part)) == text.bytes.text_parts("//").map(part => words_in(part))
  parts.filter(part => not part.is_empty())
}

fn words(text: Str) -> List<Text> {
  claim decoded(result) == words_in(text)
  claim wording.are_words(result)

  chars = text.char_list()
  parts = chars.split_where(c => is_breaking_space(c))
  proof splits_alike(chars)
  proof wording.has_only_words(utf8_chars(text))
  var found = List<Text>()
  for at, part in parts {
    invariant decoded(found) == parts[..at]
      .map(done => codes_of(done))
      .filter(word => word.any(code => wording.is_ink(code)))

    prove part.any(c => not is_blank(c)) == codes_of(part).any(code => wording.is_ink(code))
    if part.any(c => not is_blank(c)) {
      word = Text.from_chars(part)
      prove utf8_chars(word) == codes_of(part)
      found.push(word)
    }
  }

  found
}

// ## Lemmas

spec fn codes_of(chars: [Char]) -> [Int] { chars.map(c => Int(u32(c))) }

proof fn splits_alike(chars: [Char]) {
  claim chars.split_where(c => is_breaking_space(c)).map(part => codes_of(part))
    == codes_of(chars).split_where(code => wording.is_gap(code))
}

pub proof fn decodes_in_order(passages: [Passage]) {
  claim decoded(passages.flat_map(passage => passage.translation))
    == passages.map(passage => decoded(passage.translation)).flat_map(part => part)

  if passages.last() is some(last) {
    earlier = passages[..passages.size - 1]
    decodes_in_order(earlier)
  }
}
