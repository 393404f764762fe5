// Says which characters of a speech are spaces or can't be seen. For the claims, wording.stet says
// it again by itself. A search reads characters in its own way, in letters.stet.
import unicode

// These end a word. A translator writes a no-break space to keep two words in one caption.
pub fn is_breaking_space(c: Char) -> Bool { c.is_space() and not is_no_break_space(c) }

fn is_no_break_space(c: Char) -> Bool { c is '\u{a0}' | '\u{2007}' | '\u{202f}' }

// These only say how the characters beside them are joined.
fn is_invisible(c: Char) -> Bool {
  c is '\u{ad}' | '\u{200b}'..='\u{200d}' | '\u{2060}' | '\u{feff}'
}

pub fn is_blank(c: Char) -> Bool { c.is_space() or is_invisible(c) }

// Returns a word without the spaces and the invisible characters at its ends.
pub fn trim(word: Str) -> Str { unicode.trim_where(word, c => is_blank(c)) }
