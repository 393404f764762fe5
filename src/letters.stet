// Reads the letters of a text, for both searches. A *key* is a run of letters in the form that's
// compared, which has no case and no accents. Here an *accent* may also be a breathing or an iota
// subscript, and a *mark* is punctuation or any other sign that's a character of its own.
import text_search
import unicode

// ## For FIND

// A word's keys, which are its pieces between the marks inside it.
pub type Word = List<Text> where it.size > 0

pub fn words(text: Str) -> List<Word> { spaced(text).filter_map(word => Word.of(find_keys(word))) }

// Only a space or a dash is sure to end a word.
pub fn spaced(text: Str) -> List<Str> {
  unicode.split_where(text, c => c.is_space() or c is '—' | '–')
}

// FIND takes a modifier letter for a mark.
pub fn find_keys(text: Str) -> List<Text> { keys_in(bare(text)) }

// ## For HEAR

// HEAR ignores a modifier letter, so a pair of letters can span one.
pub fn hear_keys(text: Str) -> List<Text> {
  var bytes = bare(text).into_bytes()
  bytes.retain(byte => byte != modifier)
  keys_in(bytes.utf8_lossy())  // Nothing is lost, since only tabs were removed.
}

// ## Bare letters

// In a bare text, a space stands for any space or mark, and a tab for any modifier letter. Either
// one ends a key.
const divider: u8 = ' '
const modifier: u8 = '\t'

// `text_search.fold` spells such letters as ł, œ and ß plainly, but wouldn't do without `bare`, as
// it leaves polytonic Greek alone.
fn keys_in(bare_text: Str) -> List<Text> {
  var keys = List<Text>()
  for run in bare_text.words() {
    key = text_search.fold(run)
    if not key.is_empty() { keys.push(key) }  // Arabic's stretching stroke folds to nothing.
  }

  keys
}

// Returns a text without its case and accents, and with only a stand-in for what isn't a letter.
fn bare(text: Str) -> Text {
  claim result == bare_of(without_accents(text))

  decomposed = unicode.nfkd(text)
  var found = ""
  found.reserve(decomposed.size)
  spec var done: List<Char> = []
  for c in decomposed.chars {
    invariant done + _rest.chars.remaining() == decomposed.chars.remaining()
    invariant found == bare_of(done.filter(earlier => not is_accent(earlier)))

    spec done = done + [c]
    match role_of(c) {
      :letter => found.push_char(unicode.fold_char(c))
      :modifier => found.push(modifier)
      :divider => found.push(divider)
      :ignored => {}
    }
  }

  found
}

type Role = letter | modifier | divider | ignored

// Some editions mark an elision with this, which Unicode calls a letter.
const letter_apostrophe: Char = '\u{2bc}'

// Some write a breathing or an accent as one of these, such as ʽ, and many count as letters too.
fn is_modifier_letter(c: Char) -> Bool { c is '\u{2b9}'..='\u{2ff}' }

fn role_of(c: Char) -> Role {
  match unicode.category(c) {
    :nonspacing_mark => :ignored  // It's an accent.
    _ if c == letter_apostrophe => :divider
    _ if is_modifier_letter(c) => :modifier
    :uppercase_letter | :lowercase_letter | :titlecase_letter | :modifier_letter | :other_letter =>
      :letter
    :decimal_number => :letter
    :format | :unassigned if unicode.is_default_ignorable(c) => :ignored
    else => :divider
  }
}

// ## What leaving out accents has to do

// It never changes a text's keys, for either search. This says nothing of where `spaced` ends the
// words of FIND, which goes by the text as it's written.
pub proof fn accents_are_ignored(a: Str, b: Str) {
  claim if without_accents(a) == without_accents(b) { find_keys(a) == find_keys(b) }

  claim if without_accents(a) == without_accents(b) { hear_keys(a) == hear_keys(b) }
}

// Once a text is decomposed, each accent is a character of its own.
spec fn without_accents(text: Str) -> [Char] {
  unicode.nfkd(text).chars.remaining().filter(c => not is_accent(c))
}

spec fn is_accent(c: Char) -> Bool { unicode.category(c) is :nonspacing_mark }

spec fn bare_of(chars: [Char]) -> [u8] {
  c = chars.last() else return []
  before = bare_of(chars[..chars.size - 1])
  match role_of(c) {
    :letter => before + "{unicode.fold_char(c)}"
    :modifier => before + [modifier]
    :divider => before + [divider]
    :ignored => before
  }
}
