// Scores how well the words that the operator typed match a stretch of the play, for FIND.
import unicode
import ./letters { Word }

const same_word_points = 4
const same_stem_points = 2

// What's lost for each word of the play that comes between two that were typed.
const gap_points = 1

// Words that begin with this many of the same letters nearly match. That allows for an ending that
// was misheard, or that the operator had no time to type.
const stem_letters = 4

// ## Reading what was typed

const max_pieces = 20

// What the operator typed. Each mark counts as a space toward the limit.
pub type Words = List<Word> where 1 <= it.sum(word => word.size) <= max_pieces

// A run of typed pieces that's read as one word, from one place to another. Place i is just before
// piece i of all that were typed.
data TypedWord { key: Text, stem: Text?, from: Size, to: Size }

fn TypedWord.new(pieces: [Text], from: Size) -> TypedWord {
  key = pieces.join("")
  stem: Text? = if key.char_count() >= stem_letters {
    unicode.first_graphemes(key, stem_letters)
  } else {
    none
  }

  TypedWord { key, stem, from, to: from + pieces.size }
}

fn TypedWord.points_for(self, key: Str) -> u8 {
  if key == @key { return same_word_points }
  if @stem is some(stem) and key.starts_with(stem) { same_stem_points } else { 0 }
}

// The best points for each number of cuts, which are typed marks that are read as spaces. A cut
// adds a word to share the score among, so more points don't always make the better score.
type Points = [u8; max_pieces]

const no_points: Points = [0; max_pieces]

fn better(take a: Points, b: Points) -> Points {
  for cuts in 0..max_pieces { a[cuts] = max(a[cuts], b[cuts]) }
  a
}

// Item i has the points of the typed pieces before place i, with the cuts between those pieces.
// Most words of the play match nothing, so a tally of new matches stays empty until there is one.
type Tally = List<Points>

fn keep_better(edit tally: Tally, other: Tally) {
  for i, points in other { tally[i] = better(tally[i], points) }
}

fn pass_gap(edit tally: Tally) {
  for edit row in tally {
    for edit points in row { points = max(points, gap_points) - gap_points }
  }
}

// A place before a typed piece, or after the last one.
data Place {
  marks_here: Int,    // 1 inside a word, where it takes a cut to divide the pieces, and else 0
  marks_before: Int,  // at all the earlier places
}

// Every way to read what was typed.
data Readings { words: List<TypedWord>, places: List<Place>, uncut_word_count: Int }

fn Readings.new(typed: Words) -> Readings {
  var words = List<TypedWord>(), places = List<Place>(), marks = 0
  for word in typed {
    for start in 0..word.size {
      for end in start + 1..=word.size { words.push(TypedWord(word[start..end], places.size)) }

      marks_here = if start > 0 { 1 } else { 0 }
      places.push(Place { marks_here, marks_before: marks })
      marks += marks_here
    }
  }

  places.push(Place { marks_here: 0, marks_before: marks })
  Readings { words, places, uncut_word_count: typed.size }
}

fn Readings.new_tally(self) -> Tally { List.filled(@places.size, no_points) }

fn Readings.mark_count(self) -> Int { @places[@places.size - 1].marks_before }

// Makes the matches that come before a typed word into ones that end with it.
fn Readings.pair(self, word: TypedWord, gain: u8, before: Tally, edit ended: Tally) {
  if ended.is_empty() { ended = @new_tally() }
  Place { marks_here, marks_before } = @places[word.from]
  edit after = ended[word.to]
  for cuts, points in before[word.from][..marks_before + 1] {
    after[cuts + marks_here] = max(after[cuts + marks_here], points + gain)
  }
}

// Adds matches that have just ended to a tally, and returns the best one's score. Each may go on
// from any later place, since a typed word may be missing from the play.
fn Readings.carry(self, ended: Tally, edit tally: Tally) -> Int {
  if ended.is_empty() { return 0 }

  var earlier = no_points
  for i, points in ended {
    tally[i] = better(tally[i], better(points, earlier))
    Place { marks_here, marks_before } = @places[i]
    for cuts in 0..=marks_before {
      earlier[cuts + marks_here] = max(earlier[cuts + marks_here], points[cuts])
    }
  }

  var best = 0
  for cuts in 0..=@mark_count() {
    best = max(best, 100 * Int(earlier[cuts]) / (same_word_points * (@uncut_word_count + cuts)))
  }

  best
}

// ## Reading the play

// Reads one language of the play from its start, and lines the typed words up with it in order
// (a local alignment, as in Smith-Waterman). A match may run across captions and speeches. Each
// mark, typed or in the play, is tried both as nothing and as a space.
pub type Scanner {
  readings: Readings,
  carried: Tally,  // the matches so far, less the gap since each
} where readings.words.size > 0 and carried.size == readings.places.size

pub fn Scanner.new(typed: Words) -> Scanner {
  readings = Readings(typed)
  Scanner { carried: readings.new_tally(), readings }
}

// Reads the next caption, and returns the score of the best match that ends in it. That's 100 if
// all the typed words come in a row, and 0 if the caption has none of them.
pub fn Scanner.score_next(edit self, caption: Str) -> Int {
  var best = 0
  for word in letters.spaced(caption) {
    pieces = Word.of(letters.find_keys(word)) else continue
    best = max(best, if pieces is [key] { @read_key(key) } else { @read_pieces(pieces) })
  }

  best
}

// This is `read_pieces` for a word with no mark, and is only here for speed, as most words have
// none. It has to give the same score and leave the same tally.
fn Scanner.read_key(edit self, key: Str) -> Int {
  var ended = Tally()
  for word in @readings.words {
    gain = word.points_for(key)
    if gain > 0 { @readings.pair(word, gain, @carried, edit ended) }
  }

  pass_gap(edit @carried)
  @readings.carry(ended, edit @carried)
}

// Reads a word of the play, and returns the score of the best match that ends in it. Any run of its
// pieces may be a word, so a match can begin at one piece and end at a later one.
fn Scanner.read_pieces(edit self, pieces: Word) -> Int {
  joined = pieces.join("")
  var unfinished = Unfinished { open: @readings.new_tally() }, start = 0, best = 0
  for piece in pieces {
    end = start + piece.size
    @begin_words(joined, start, edit unfinished)
    best = max(best, @end_words(start, end, edit unfinished))
    start = end
  }

  best
}

// The matches whose latest word of the play has begun, and may take in more pieces.
data Unfinished {
  same_word: Pending = [],  // These count only if a piece ends just where the typed word does.
  same_stem: Pending = [],  // These become open once the stem has been read.
  open: Tally,  // These may end with any piece, as their word is a gap or only shares a stem.
}

// Item n has the matches that wait until n bytes of the joined pieces have been read.
type Pending = List<Tally>

// Begins a word of the play at the piece that starts here. It's tried as each typed word, and as a
// gap.
fn Scanner.begin_words(edit self, joined: [u8], start: Int, edit unfinished: Unfinished) {
  rest = joined[start..]
  for word in @readings.words {
    if rest.starts_with(word.key) {
      @put_by(word, same_word_points, start + word.key.size, edit unfinished.same_word)
    }

    if word.stem is some(stem) and rest.starts_with(stem) {
      @put_by(word, same_stem_points, start + stem.size, edit unfinished.same_stem)
    }
  }

  pass_gap(edit @carried)
  keep_better(edit unfinished.open, @carried)
}

// Ends each word that can end with the piece at `start..end`, and returns the best match's score.
fn Scanner.end_words(edit self, start: Int, end: Int, edit unfinished: Unfinished) -> Int {
  var best = 0
  for due in start + 1..=end {
    stems = take_due(edit unfinished.same_stem, due)
    best = max(best, @readings.carry(stems, edit unfinished.open))
  }

  keep_better(edit @carried, unfinished.open)
  max(best, @readings.carry(take_due(edit unfinished.same_word, end), edit @carried))
}

fn Scanner.put_by(self, word: TypedWord, gain: u8, due: Int, edit pending: Pending) {
  pending.grow_to(due + 1, [])
  @readings.pair(word, gain, @carried, edit pending[due])
}

fn take_due(edit pending: Pending, due: Int) -> Tally {
  if due < pending.size { replace(edit pending[due], []) } else { [] }
}
