// Scores how well the words that the operator heard match a stretch of the play.
import text_search
import unicode

// ## Keys

// Returns the words of a text in the form that's compared: without case, punctuation, accents,
// breathings or iota subscripts. `text_search.fold` spells such letters as ł, œ and ß plainly, but
// wouldn't do by itself, as it leaves polytonic Greek alone.
pub fn keys(text: Str) -> List<Text> { bare_words(text).map(word => text_search.fold(word)) }

fn bare_words(text: Str) -> List<Text> {
  claim result == keys_of(without_marks(unicode.nfkd(text).chars.remaining()))

  decomposed = unicode.nfkd(text)
  var found = List<Text>(), key = ""
  spec var done: List<Char> = []
  for c in decomposed.chars {
    invariant done + _rest.chars.remaining() == decomposed.chars.remaining()
    invariant found == progress(without_marks(done)).found
      and key == progress(without_marks(done)).key

    prove without_marks(done + [c])
      == if unicode.category(c) is :nonspacing_mark {
        without_marks(done)
      } else {
        without_marks(done) + [c]
      }

    spec done = done + [c]
    match role_of(c) {
      :letter => key.push_char(unicode.fold_char(c))
      :ignored => {}
      :separator => if not key.is_empty() { found.push(replace(edit key, "")) }
    }
  }

  if not key.is_empty() { found.push(key) }
  found
}

type Role = letter | ignored | separator

// Some editions mark an elision with this, which Unicode calls a letter.
const letter_apostrophe: Char = '\u{2bc}'

// Some write a breathing or an accent as one of these, such as ʽ, and many count as letters too.
fn is_spacing_modifier(c: Char) -> Bool { c is '\u{2b9}'..='\u{2ff}' }

fn role_of(c: Char) -> Role {
  if unicode.category(c) is :nonspacing_mark { return :ignored }
  if c == letter_apostrophe { return :separator }
  if is_spacing_modifier(c) { return :ignored }
  if unicode.is_letter(c) or unicode.is_digit(c) { return :letter }
  if unicode.is_default_ignorable(c) { :ignored } else { :separator }
}

// Leaving out accents never changes a text's keys, which are all that a search compares.
pub proof fn accents_are_ignored(a: Str, b: Str) {
  claim if without_marks(unicode.nfkd(a).chars.remaining())
      == without_marks(unicode.nfkd(b).chars.remaining()) {
    keys(a) == keys(b)
  }
}

// Once a text is decomposed, each accent, breathing or iota subscript is a mark of its own.
spec fn without_marks(chars: [Char]) -> [Char] {
  chars.filter(c => unicode.category(c) is not :nonspacing_mark)
}

spec data Progress { found: List<List<u8>>, key: List<u8> }

spec fn Progress.finished(self) -> List<List<u8>> {
  if @key.size == 0 { @found } else { @found + [@key] }
}

spec fn keys_of(chars: [Char]) -> List<List<u8>> { progress(chars).finished() }

spec fn progress(chars: [Char]) -> Progress {
  c = chars.last() else return Progress { found: [], key: [] }
  before = progress(chars[..chars.size - 1])
  match role_of(c) {
    :letter => Progress { ..before, key: before.key + "{unicode.fold_char(c)}" }
    :ignored => before
    :separator => Progress { found: before.finished(), key: [] }
  }
}

// ## Scores

const same_word_points = 4
const same_stem_points = 2

// What's lost for each word of the play that comes between two that were heard.
const gap_points = 1

// Words that begin with this many of the same letters nearly match. That allows for an ending that
// was misheard, or that the operator had no time to type.
const stem_letters = 4

data HeardWord { key: Text, stem: Text? }

fn HeardWord.new(key: Str) -> HeardWord {
  HeardWord {
    key,
    stem: if key.char_count() >= stem_letters {
      unicode.first_graphemes(key, stem_letters)
    } else {
      none
    },
  }
}

fn HeardWord.points_for(self, key: Str) -> Int {
  if key == @key { return same_word_points }
  if @stem is some(stem) and key.starts_with(stem) { same_stem_points } else { 0 }
}

// Reads one language of the play from its start, and lines the heard words up with it in order
// (a local alignment, as in Smith-Waterman). A match may run across captions and speeches.
pub type Scanner {
  heard: List<HeardWord>,
  // `carried[i]` is the best that the heard words before number i have scored, less the gap since.
  carried: List<Int>,
} where heard.size > 0 and carried.size == heard.size + 1

pub fn Scanner.new(heard: [Text]) -> Scanner {
  require heard.size > 0

  Scanner { heard: heard.map(key => HeardWord(key)), carried: List.filled(heard.size + 1, 0) }
}

// Reads the next caption, and returns the score of the best match that ends in it. That's 100 if
// all the heard words come in a row, and 0 if the caption has none of them.
pub fn Scanner.score_next(edit self, caption: Str) -> Int {
  var best = 0
  for word in unicode.split_where(caption, c => c.is_space() or c is '—' | '–') {
    best = max(best, @read_word(word))
  }

  100 * best / (same_word_points * @heard.size)
}

// Returns the points of the best match that ends in this word. The operator may leave out the
// punctuation inside one, as in "dont" and "tomorrow", or type a space for it, so both are tried.
fn Scanner.read_word(edit self, word: Str) -> Int {
  pieces = keys(word)
  if pieces.is_empty() { return 0 }
  if pieces is [key] { return read_key(key, @heard, edit @carried) }

  var carried_whole = copy @carried
  var best = read_key(pieces.join(""), @heard, edit carried_whole)
  for piece in pieces { best = max(best, read_key(piece, @heard, edit @carried)) }
  for i, points in carried_whole { @carried[i] = max(@carried[i], points) }

  best
}

// Moves `carried` past one key of the play, and returns the points of the best match that it ends.
fn read_key(key: Str, heard: [HeardWord], edit carried: [Int]) -> Int {
  require carried.size == heard.size + 1

  var best = 0, before_this_key = 0
  for i, word in heard {
    points = word.points_for(key)
    if points > 0 { best = max(best, before_this_key + points) }

    before_this_key = carried[i + 1]
    carried[i + 1] = max(best, before_this_key - gap_points)
  }

  best
}
