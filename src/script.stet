// Reads a speech as the operator writes it: `original | translation`, with `//` at each pause.
import unicode
import ./breaks { max_width }
import ./rejection { Rejection }

pub const pause_mark = "//"

// The words that are spoken between two pauses, in both languages.
pub data Passage { original: List<Text>, translation: List<Text> }
  where every word in translation { word.char_count() <= max_width }

pub fn parse_speech(text: Str) -> List<Passage> {
  [original, translation] = text.split('|').list() else fail Rejection.pair
  originals = words_between_pauses(original)
  translations = words_between_pauses(translation)
  if originals.is_empty() or translations.is_empty() { fail Rejection.empty }
  if originals.size != translations.size { fail Rejection.pauses }
  if translations.any(part => part.any(word => word.char_count() > max_width)) {
    fail Rejection.wide
  }

  List.filled_by(originals.size, i => Passage {
    original: originals[i],
    translation: translations[i],
  })
}

// A mark at either end, or next to another, divides nothing and so doesn't count.
fn words_between_pauses(text: Str) -> List<List<Text>> {
  text.split_text(pause_mark).map(part => words(part)).filter(part => not part.is_empty())
}

fn words(text: Str) -> List<Text> {
  var found = List<Text>()
  for word in unicode.split_where(text, is_breaking_space) {
    if not unicode.trim(word).is_empty() { found.push(word) }
  }

  found
}

// A translator writes a no-break space to keep two words in one caption.
fn is_breaking_space(c: Char) -> Bool {
  c.is_space() and c is not '\u{a0}' | '\u{2007}' | '\u{202f}'
}
